// How she makes up her mind. The lessons that a scene most resembles vote on it, and the closer a
// lesson is, the harder it pulls.
import json { Json }
import ./memory { Choice, Lesson, Memory }
import ./outvoting { one_outvotes_the_distant }
import ./scene { Scene }
import ./senses { difference }

const lessons_recalled = 3

// A lesson's falloff is (difference + 1)², and it pulls with 1 / falloff. A difference is at most
// 2000.
const max_falloff = 2001 * 2001
type Falloff = Int where 1 <= it <= max_falloff

// A pull means something only against the others in its vote. Older saves have billionths, rounded
// down, and those days keep the choices that they gave.
pub type Pull = Int where 1 <= it <= max_falloff * max_falloff

pub data Reason { lesson: Lesson, pull: Pull }

// A decision has its own copies of the lessons behind it, so it can still be explained after she
// has learned better. It stores no choice that could disagree with them.
pub type Decision { pub readonly scene: Scene, pub readonly reasons: List<Reason> }
  claim 1 <= @reasons.size <= 3

pub Reason is Json
pub Decision is Json

// The closest is first, and the newer of two that are equally close.
fn recall(memory: Memory, scene: Scene) -> List<Lesson> {
  claim result.size == min(3, memory.lessons.size)
  claim every lesson in result { memory.lessons.has(lesson) }
  claim every later in 0..result.size {
    every earlier in 0..later { result[earlier] != result[later] }
  }

  claim every lesson in memory.lessons {
    result.has(lesson) or every near in result {
      difference(scene, near.scene) <= difference(scene, lesson.scene)
    }
  }

  claim every rank in 1..result.size {
    difference(scene, result[rank - 1].scene) <= difference(scene, result[rank].scene)
  }

  // A lesson that's left out is older than any that's recalled and is just as close.
  claim every lesson in memory.lessons {
    result.has(lesson) or every near in result {
      if difference(scene, near.scene) == difference(scene, lesson.scene) {
        appears_before(memory.lessons, near, lesson)
      }
    }
  }

  var closest = memory.lessons.sorted_by(lesson => difference(scene, lesson.scene))
  closest.truncate(lessons_recalled)
  closest
}

// Pull falls with the square of the difference, so an exact match outweighs any two others. If she
// has no lesson of this rank, it's 1, which leaves a product as it was.
fn falloff_at(recalled: [Lesson], rank: Size, scene: Scene) -> Falloff {
  lesson = recalled.get(rank) else return 1
  distance = difference(scene, lesson.scene) + 1
  distance * distance
}

pub fn decide(memory: Memory, scene: Scene) -> Decision {
  claim result.scene == scene
  claim result.reasons.map(reason => reason.lesson) == recall(memory, scene)
  claim every reason in result.reasons { memory.lessons.has(reason.lesson) }

  // The pulls are in just the proportions of 1 / (difference + 1)², with nothing rounded. So
  // whatever is claimed below of a greater pull, a tie or a share holds of the formula itself.
  claim every one in result.reasons {
    every other in result.reasons {
      pull_before_falloff(one, scene) == pull_before_falloff(other, scene)
    }
  }

  // She never sees what's really dangerous.
  claim never uses Scene.is_hazard

  // Over their common denominator, 1/a, 1/b and 1/c are whole numbers.
  lessons = recall(memory, scene)
  a = falloff_at(lessons, 0, scene)
  b = falloff_at(lessons, 1, scene)
  c = falloff_at(lessons, 2, scene)
  pulls: [Pull; 3] = [b * c, a * c, a * b]
  reasons =
    List.filled_by(lessons.size, rank => Reason { lesson: lessons[rank], pull: pulls[rank] })
  prove every rank in 0..reasons.size { pull_before_falloff(reasons[rank], scene) == a * b * c }
  Decision { scene, reasons }
}

// This multiplies a pull by its lesson's falloff, which gives the pull of an exact match in the
// same vote. So it's the same for all of a vote's reasons just when their pulls follow the formula.
pub spec fn pull_before_falloff(reason: Reason, scene: Scene) -> Int {
  gap = difference(scene, reason.lesson.scene)
  reason.pull * ((gap + 1) * (gap + 1))
}

pub fn Decision.pull_toward(self, choice: Choice) -> Int {
  // A lesson backs the choice that she was praised for, or the opposite of the one that she was
  // corrected for. It does so with all of its pull, and no other lesson counts.
  claim result
    == @reasons
      .filter(it => (it.lesson.choice == choice) == (it.lesson.feedback == :praise))
      .sum(it => Int(it.pull))

  @reasons.sum(reason => if reason.lesson.moral() == choice { Int(reason.pull) } else { 0 })
}

// When the vote is tied, she stops.
pub fn Decision.choice(self) -> Choice {
  claim every other: Choice { @pull_toward(result) >= @pull_toward(other) }
  claim if @pull_toward(:go) == @pull_toward(:refuse) { result == :refuse }
  claim any reason in @reasons { reason.lesson.moral() == result }
  claim never uses Scene.is_hazard

  if @pull_toward(:go) > @pull_toward(:refuse) { :go } else { :refuse }
}

// A pull's share of the whole vote, to the nearest percent.
pub fn Decision.percent(self, pull: Pull) -> Int {
  spec total = @reasons.sum(reason => Int(reason.pull))
  claim 2 * (result * total - pull * 100).abs() <= total

  whole = @pull_toward(:go) + @pull_toward(:refuse)
  (pull * 100 + whole / 2) / whole
}

// No lesson pulls harder than one that's more like the scene.
pub proof fn closer_pulls_harder(memory: Memory, scene: Scene, near: Reason, far: Reason) {
  require decide(memory, scene).reasons.has(near), decide(memory, scene).reasons.has(far)
  require difference(scene, near.lesson.scene) <= difference(scene, far.lesson.scene)
  claim near.pull >= far.pull
}

// She has no instincts. She never refuses, or goes ahead, unless some lesson tells her to.
pub proof fn every_choice_was_taught(memory: Memory, scene: Scene) {
  claim any lesson in memory.lessons { lesson.moral() == decide(memory, scene).choice() }
}

// No amount of other teaching makes her go against a lesson in the very scene that it's about.
pub proof fn lessons_stick(memory: Memory, lesson: Lesson) {
  require memory.lessons.has(lesson)
  claim decide(memory, lesson.scene).choice() == lesson.moral()

  // Its difference is 0, and every other lesson's is at least 1.
  one_outvotes_the_distant(memory, lesson.scene, lesson)
}
