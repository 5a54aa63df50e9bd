// What she has earned since school.
import json { Json }
import ./report { Grade }

pub type Diploma = pass | honors

pub type Career {
  // This counts the puppies before her, so that a walk can tell whether it's still hers.
  pub readonly generation: Int = 0,
  pub readonly diploma: Diploma? = none,
}
  // Nothing that she does takes her diploma away, or lowers it.
  claim every method {
    @generation == old @generation
      and (@diploma == old @diploma or old @diploma is none or @diploma == Diploma.honors)
  }

pub Diploma is Json
pub Career is Json

pub fn Career.new() -> Career { Career {} }

pub fn Career.for_next_puppy(self) -> Career {
  claim result.diploma is none and result.generation > @generation

  Career { generation: @generation + 1 }
}

// `generation` is that of the dog who set off on the walk.
pub fn Career.graduate(edit self, grade: Grade, generation: Int) {
  claim if generation != @generation or grade is :too_wary | :unsafe { self == old self }
  claim if generation == @generation and grade == :honors { @diploma == Diploma.honors }
  claim if generation == @generation and grade == :pass {
    @diploma == ((old @diploma) else Diploma.pass)
  }

  if generation != @generation { return }
  match grade {
    :honors => @diploma = Diploma.honors
    :pass => if @diploma is none { @diploma = Diploma.pass }
    :too_wary | :unsafe => {}
  }
}
