// A walk in progress. At each stop she approaches, makes her choice, waits, and then moves on.
import ./decision { Decision, decide }
import ./memory { Feedback, Lesson, Memory }
import ./scene { Scene }

pub type Phase = approaching | waiting | leaving | finished

pub type Walk {
  pub readonly stops: List<Scene>,
  pub readonly position: Size = 0,
  pub readonly phase: Phase = :approaching,
  pub readonly decisions: List<Decision> = [],
  // This is what she was told at the present stop, if anything.
  pub readonly feedback: Feedback? = none,
}
  claim @position < @stops.size
  // Each stop that she has reached has one decision, so none is skipped or counted twice.
  claim @decisions.size == if @phase == :approaching { @position } else { @position + 1 }
  claim every index in 0..@decisions.size { @decisions[index].scene == @stops[index] }
  claim if @phase == :finished { @decisions.size == @stops.size }

pub fn Walk.new(take stops: List<Scene>) -> Walk {
  require not stops.is_empty()

  Walk { stops }
}

pub fn Walk.scene(self) -> Scene { @stops[@position] }

// Her decision at the present stop, which is none until she gets there.
pub fn Walk.decision(self) -> Decision? { @decisions.get(@position) }

// Moves on to the next phase. It only reads her memory, so walking teaches her nothing.
pub fn Walk.advance(edit self, memory: Memory) {
  claim @stops == old @stops
  claim if old @phase == :approaching {
    @decisions == old @decisions + [decide(memory, @scene())]
  } else {
    @decisions == old @decisions
  }

  match @phase {
    :approaching => {
      @decisions.push(decide(memory, @stops[@position]))
      @phase = :waiting
    }
    :waiting => @phase = :leaving
    :leaving if @position + 1 < @stops.size => {
      @position += 1
      @phase = :approaching
      @feedback = none
    }
    :leaving | :finished => @phase = :finished
  }
}

// Praises or corrects the choice that she's waiting on, and returns the lesson in that. There's at
// most one for each choice.
pub fn Walk.answer(edit self, feedback: Feedback) -> Lesson? {
  claim (result is not none) == (old @phase == :waiting)
  claim @phase != :waiting and @decisions == old @decisions
  claim if result is some(lesson) {
    lesson == Lesson { scene: @scene(), choice: @decisions[@position].choice(), feedback }
  }

  if @phase != :waiting { return none }
  @phase = :leaving
  @feedback = feedback
  Lesson { scene: @scene(), choice: @decisions[@position].choice(), feedback }
}

pub fn Walk.finish(edit self, memory: Memory) {
  claim @phase == :finished

  while @phase != :finished { @advance(memory) }
}
