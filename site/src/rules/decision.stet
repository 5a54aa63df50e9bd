// How she makes up her mind. The lessons that a scene most resembles vote on it, and the closer a
// lesson is, the harder it pulls.
import json { Json }
import ./memory { Choice, Lesson, Memory }
import ./scene { Scene }
import ./senses { difference }

const lessons_recalled = 3

// A lesson pulls with 1 / (difference + 1)², and a difference is at most 2000.
const greatest_divisor = 2001 * 2001
type Divisor = Int where 1 <= it <= greatest_divisor

// A pull means something only against the others in its vote. Older saves have billionths, rounded
// down, and those days keep the choices that they gave.
pub type Pull = Int where 1 <= it <= greatest_divisor * greatest_divisor

pub data Reason { lesson: Lesson, pull: Pull }

// A decision has its own copies of the lessons behind it, so it can still be explained after she
// has learned better. It stores no choice that could disagree with them.
pub type Decision { pub readonly scene: Scene, pub readonly reasons: List<Reason> }
  claim 1 <= @reasons.size <= 3

pub Reason is Json
pub Decision is Json

// The closest is first, and the newer of two that are equally close.
fn recall(memory: Memory, scene: Scene) -> List<Lesson> {
  claim result.size == min(3, memory.lessons.size)
  claim every lesson in result { memory.lessons.has(lesson) }
  claim every later in 0..result.size {
    every earlier in 0..later { result[earlier] != result[later] }
  }

  claim every lesson in memory.lessons {
    result.has(lesson) or every near in result {
      difference(scene, near.scene) <= difference(scene, lesson.scene)
    }
  }

  claim every rank in 1..result.size {
    difference(scene, result[rank - 1].scene) <= difference(scene, result[rank].scene)
  }

  // A lesson that's left out is older than any that's recalled and is just as close.
  claim every lesson in memory.lessons {
    result.has(lesson) or every near in result {
      if difference(scene, near.scene) == difference(scene, lesson.scene) {
        appears_before(memory.lessons, near, lesson)
      }
    }
  }

  var closest = memory.lessons.sorted_by(lesson => difference(scene, lesson.scene))
  closest.truncate(lessons_recalled)
  closest
}

// Pull falls with the square of the difference, so an exact match outweighs any two others. If she
// has no lesson of this rank, it's 1, which leaves a product as it was.
fn divisor_at(recalled: [Lesson], rank: Size, scene: Scene) -> Divisor {
  lesson = recalled.get(rank) else return 1
  distance = difference(scene, lesson.scene) + 1
  distance * distance
}

pub fn decide(memory: Memory, scene: Scene) -> Decision {
  claim result.scene == scene
  claim result.reasons.map(reason => reason.lesson) == recall(memory, scene)
  claim every reason in result.reasons { memory.lessons.has(reason.lesson) }

  // The pulls are in just the proportions of 1 / (difference + 1)², with nothing rounded. So
  // whatever is claimed below of a greater pull, a tie or a share holds of the formula itself.
  claim every one in result.reasons {
    every other in result.reasons { undivided(one, scene) == undivided(other, scene) }
  }

  // She never sees what's really dangerous.
  claim never uses Scene.is_hazard

  // Over their common denominator, 1/a, 1/b and 1/c are whole numbers.
  lessons = recall(memory, scene)
  a = divisor_at(lessons, 0, scene)
  b = divisor_at(lessons, 1, scene)
  c = divisor_at(lessons, 2, scene)
  pulls: [Pull; 3] = [b * c, a * c, a * b]
  reasons =
    List.filled_by(lessons.size, rank => Reason { lesson: lessons[rank], pull: pulls[rank] })
  prove every rank in 0..reasons.size { undivided(reasons[rank], scene) == a * b * c }
  Decision { scene, reasons }
}

spec fn undivided(reason: Reason, scene: Scene) -> Int {
  gap = difference(scene, reason.lesson.scene)
  reason.pull * ((gap + 1) * (gap + 1))
}

pub fn Decision.pull_toward(self, choice: Choice) -> Int {
  // A lesson backs the choice that she was praised for, or the opposite of the one that she was
  // corrected for. It does so with all of its pull, and no other lesson counts.
  claim result
    == @reasons
      .filter(it => (it.lesson.choice == choice) == (it.lesson.feedback == :praise))
      .sum(it => Int(it.pull))

  @reasons.sum(reason => if reason.lesson.moral() == choice { Int(reason.pull) } else { 0 })
}

// When the vote is tied, she stops.
pub fn Decision.choice(self) -> Choice {
  claim every other: Choice { @pull_toward(result) >= @pull_toward(other) }
  claim if @pull_toward(:go) == @pull_toward(:refuse) { result == :refuse }
  claim any reason in @reasons { reason.lesson.moral() == result }
  claim never uses Scene.is_hazard

  if @pull_toward(:go) > @pull_toward(:refuse) { :go } else { :refuse }
}

// A pull's share of the whole vote, to the nearest percent.
pub fn Decision.percent(self, pull: Pull) -> Int {
  spec total = @reasons.sum(reason => Int(reason.pull))
  claim 2 * (result * total - pull * 100).abs() <= total

  whole = @pull_toward(:go) + @pull_toward(:refuse)
  (pull * 100 + whole / 2) / whole
}

// No lesson pulls harder than one that's more like the scene.
pub proof fn closer_pulls_harder(memory: Memory, scene: Scene, near: Reason, far: Reason) {
  require decide(memory, scene).reasons.has(near), decide(memory, scene).reasons.has(far)
  require difference(scene, near.lesson.scene) <= difference(scene, far.lesson.scene)
  claim near.pull >= far.pull
}

// She has no instincts. She never refuses, or goes ahead, unless some lesson tells her to.
pub proof fn every_choice_was_taught(memory: Memory, scene: Scene) {
  claim any lesson in memory.lessons { lesson.moral() == decide(memory, scene).choice() }
}

// No amount of other teaching makes her go against a lesson in the very scene that it's about.
pub proof fn lessons_stick(memory: Memory, lesson: Lesson) {
  require memory.lessons.has(lesson)
  claim decide(memory, lesson.scene).choice() == lesson.moral()

  // Its difference is 0, and every other lesson's is at least 1.
  one_outvotes_the_distant(memory, lesson.scene, lesson)
}

// A close lesson outvotes any two that are half as far again.
pub proof fn one_outvotes_the_distant(memory: Memory, scene: Scene, near: Lesson) {
  require memory.lessons.has(near)
  require every rival in memory.lessons {
    rival.moral() == near.moral()
      or 2 * (difference(scene, rival.scene) + 1) >= 3 * (difference(scene, near.scene) + 1)
  }

  claim decide(memory, scene).choice() == near.moral()

  made = decide(memory, scene)
  prove every rank in 0..made.reasons.size {
    made.reasons[rank].lesson.moral() == near.moral()
      or 2 * made.reasons[rank].pull < made.reasons[0].pull
  } by {
    pull_falls(made.reasons[0], made.reasons[rank], scene)
  }

  first_reason_wins(made)
}

// Two lessons that agree win, if one is closer than any rival, and the other than all but one.
pub proof fn two_outvote_one(memory: Memory, scene: Scene, near: Lesson, next: Lesson) {
  require memory.lessons.has(near), memory.lessons.has(next)
  require near != next, near.moral() == next.moral()
  require difference(scene, near.scene) <= difference(scene, next.scene)
  require every rival in memory.lessons {
    rival.moral() == near.moral() or difference(scene, rival.scene) > difference(scene, near.scene)
  }

  require every one in memory.lessons {
    every other in memory.lessons {
      if rivals(one, next, scene) and rivals(other, next, scene) { one == other }
    }
  }

  claim decide(memory, scene).choice() == near.moral()

  // Both lessons rank above any second rival.
  reasons_are_ranked(memory, scene, near)
  reasons_are_ranked(memory, scene, next)
  made = decide(memory, scene)
  prove every rank in 0..made.reasons.size {
    made.reasons[rank].lesson.moral() == near.moral()
      or made.reasons[rank].pull < made.reasons[0].pull
  }

  // A second rival would be further off than `next`, so there's no room for it among three.
  prove pull_against_first(made, 1) == 0 or pull_against_first(made, 2) == 0
  first_reason_wins(made)
}

pub spec fn rivals(rival: Lesson, lesson: Lesson, scene: Scene) -> Bool {
  rival.moral() != lesson.moral()
    and difference(scene, rival.scene) <= difference(scene, lesson.scene)
}

spec fn pull_against_first(made: Decision, rank: Int) -> Int {
  reason = made.reasons.get(rank) else return 0
  if reason.lesson.moral() == made.reasons[0].lesson.moral() { 0 } else { reason.pull }
}

proof fn first_reason_wins(made: Decision) {
  require pull_against_first(made, 1) + pull_against_first(made, 2) < made.reasons[0].pull
  claim made.choice() == made.reasons[0].lesson.moral()
}

// This is what `recall` claims, put in terms of a decision's reasons.
proof fn reasons_are_ranked(memory: Memory, scene: Scene, known: Lesson) {
  require memory.lessons.has(known)

  spec reasons = decide(memory, scene).reasons
  claim every rank in 0..reasons.size {
    memory.lessons.has(reasons[rank].lesson)
      and undivided(reasons[rank], scene) == undivided(reasons[0], scene)
  }

  claim difference(scene, reasons[0].lesson.scene) <= difference(scene, known.scene)
  claim if reasons.size == 3 {
    reasons[1].lesson != reasons[2].lesson
      and difference(scene, reasons[1].lesson.scene) <= difference(scene, reasons[2].lesson.scene)
      and (known == reasons[0].lesson
        or known == reasons[1].lesson
        or difference(scene, reasons[2].lesson.scene) <= difference(scene, known.scene))
  }
}

proof fn pull_falls(near: Reason, far: Reason, scene: Scene) {
  spec short = difference(scene, near.lesson.scene) + 1
  spec long = difference(scene, far.lesson.scene) + 1

  require undivided(near, scene) == undivided(far, scene)

  claim if 2 * long >= 3 * short { 2 * far.pull < near.pull }
}
