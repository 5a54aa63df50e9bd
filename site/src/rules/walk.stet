// A walk in progress. At each stop she approaches, makes her choice, waits, and then moves on.
import ./decision { Decision, decide }
import ./memory { Feedback, Lesson, Memory }
import ./scene { Scene }

pub type Phase = approaching | waiting | leaving | finished

pub type Walk {
  pub readonly stops: List<Scene>,
  pub readonly position: Size = 0,
  pub readonly phase: Phase = :approaching,
  pub readonly decisions: List<Decision> = [],
  // This is what she was told at the present stop, if anything.
  pub readonly feedback: Feedback? = none,
}
  claim @position < @stops.size
  // Each stop that she has reached has one decision, so none is skipped or counted twice.
  claim @decisions.size == if @phase == :approaching { @position } else { @position + 1 }
  claim every index in 0..@decisions.size { @decisions[index].scene == @stops[index] }
  claim if @phase == :finished { @decisions.size == @stops.size }
  // Whatever happens next, the route stays the same, and so does each decision that she has made.
  claim every method {
    @stops == old @stops and @decisions.starts_with(old @decisions)
  }

pub fn Walk.new(take stops: List<Scene>) -> Walk {
  require not stops.is_empty()
  claim result.stops == old stops and result.decisions.is_empty()

  Walk { stops }
}

// A walk that's over, made again from the decisions that were kept.
pub fn Walk.recalled(decisions: [Decision]) -> Walk {
  require not decisions.is_empty()
  claim result.decisions == decisions and result.phase == :finished

  Walk {
    stops: decisions.map(made => made.scene),
    position: decisions.size - 1,
    phase: :finished,
    decisions,
  }
}

pub fn Walk.scene(self) -> Scene { @stops[@position] }

// Her decision at the present stop, which is none until she gets there.
pub fn Walk.decision(self) -> Decision? {
  claim (result is none) == (@phase == :approaching)
  claim if result is some(made) { made == @decisions.last() and made.scene == @scene() }

  @decisions.get(@position)
}

// Each stop takes three phases.
spec fn Walk.phases_left(self) -> Int {
  in_later_stops = 3 * (@stops.size - @position - 1)
  match @phase {
    :approaching => in_later_stops + 3
    :waiting => in_later_stops + 2
    :leaving => in_later_stops + 1
    :finished => 0
  }
}

// Moves on to the next phase. It only reads her memory, so walking teaches her nothing.
pub fn Walk.advance(edit self, memory: Memory) {
  // She waits once at each stop, so she can't be answered twice, or pass one with no chance to be.
  claim (@phase == :waiting) == (old @phase == :approaching)
  claim @phases_left() == max((old self).phases_left() - 1, 0)
  claim if old @phase == :approaching {
    @decisions == old @decisions + [decide(memory, @scene())]
  } else {
    @decisions == old @decisions
  }

  match @phase {
    :approaching => {
      @decisions.push(decide(memory, @stops[@position]))
      @phase = :waiting
    }
    :waiting => @phase = :leaving
    :leaving if @position + 1 < @stops.size => {
      @position += 1
      @phase = :approaching
      @feedback = none
    }
    :leaving | :finished => @phase = :finished
  }
}

// Praises or corrects the choice that she's waiting on, and returns the lesson in that. There's at
// most one for each choice.
pub fn Walk.answer(edit self, feedback: Feedback) -> Lesson? {
  claim (result is not none) == (old @phase == :waiting)
  claim @phase != :waiting and @decisions == old @decisions
  claim if result is none {
    identical(self, old self)
  } else {
    @phase == :leaving and @feedback == feedback
  }

  claim if result is some(lesson) {
    lesson == Lesson { scene: @scene(), choice: @decisions[@position].choice(), feedback }
  }

  if @phase != :waiting { return none }
  @phase = :leaving
  @feedback = feedback
  Lesson { scene: @scene(), choice: @decisions[@position].choice(), feedback }
}

// Skips to the end. Each stop that she hasn't reached is decided by `memory`, as on a full walk.
pub fn Walk.finish(edit self, memory: Memory) {
  claim terminates
  claim @phase == :finished
  claim every index in (old @decisions).size..@stops.size {
    @decisions[index] == decide(memory, @stops[index])
  }

  while @phase != :finished {
    decreases @phases_left()

    @advance(memory)
  }
}
