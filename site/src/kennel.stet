// The dog who's being raised. She's kept in the browser, and only this file can change her.
import json { Json }
import storage
import ./art/dog { Coat }
import ./rules/career { Career }
import ./rules/memory { Erasure, Lesson, Memory }
import ./rules/report { Grade }

data Pupil {
  name: Text = "Juniper",
  coat: Coat = :yellow,
  memory: Memory = Memory(),
  career: Career = Career(),
}

Pupil is Json

live saved = storage.slot("dog", Pupil {})

pub live name = @saved.value.name
pub live coat = @saved.value.coat
pub live learned = @saved.value.memory
pub live career = @saved.value.career
pub live has_gold_harness = @career.has_gold_harness()
pub live is_unreadable = @saved.is_unreadable

// The latest Forget, for as long as it can be undone.
var erasure: Erasure? = none
pub live forgotten = @erasure?.lesson

// Any other change to her lessons ends the offer for good, even if they later change back.
task withdraw_undo {
  run while @erasure is some(erasure) and not @learned.can_undo(erasure)

  @erasure = none
}

pub fn teach(lesson: Lesson) {
  claim Memory.teach(_, lesson) called

  @saved.change(pupil => pupil.memory.teach(lesson))
}

pub fn forget(lesson: Lesson) {
  claim Memory.forget(_, lesson) called

  @erasure = @saved.change(pupil => pupil.memory.forget(lesson))
}

pub fn undo_forget() {
  latest = @erasure.take() else return
  @saved.change(pupil => pupil.memory.undo(latest))
}

// A puppy who has never been saved has nothing to erase, and can't be the one who passed an exam.
fn has_been_saved() -> Bool {
  @saved.read_again()
  @saved.found is not none
}

pub fn graduate(grade: Grade, generation: Int) {
  if has_been_saved() {
    @saved.change(pupil => pupil.career.graduate(grade, generation))
  }
}

// Her lessons and her career as they were just before a day's work.
pub data Departure { memory: Memory = Memory(), career: Career = Career() }

fn Pupil.set_off(edit self) -> Departure? {
  // Working changes nothing but her career.
  claim identical(self, Pupil { ..old self, career: @career })
  claim if result is some(was) { was == Departure { memory: @memory, career: old @career } }

  was = Departure { memory: @memory, career: @career }
  if @career.work(@memory) { was } else { none }
}

// Saves the whole of the next day that no tab has taken. Returns none if she can't go.
pub fn begin_day() -> Departure? {
  was = try @saved.change(pupil => pupil.set_off())
  if not @saved.has_failed { return was }

  // The slot keeps a change that it couldn't save, and a reload would then dodge the day.
  @saved.change(pupil => pupil.career = was.career)
  none
}

pub fn forget_everything() {
  @erasure = none
  if not has_been_saved() { return }
  @saved.change(pupil => {
    pupil.memory = Memory()
    pupil.career = pupil.career.for_next_puppy()
  })
}

pub fn restyle(new_name: Text, new_coat: Coat) {
  @saved.change(pupil => pupil = Pupil { ..pupil, name: new_name, coat: new_coat })
}
