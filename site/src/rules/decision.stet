// How she makes up her mind. The lessons that a scene most resembles vote on it, and the closer a
// lesson is, the harder it pulls.
import ./memory { Choice, Lesson, Memory }
import ./scene { Scene }
import ./senses { difference }

const lessons_recalled = 3
const full_pull = 1_000_000_000

pub type Pull = Int where 1 <= it <= full_pull

pub data Reason { lesson: Lesson, pull: Pull }

// A decision has its own copies of the lessons behind it, so it can still be explained after she
// has learned better. It stores no choice that could disagree with them.
pub type Decision { pub readonly scene: Scene, pub readonly reasons: List<Reason> }
  claim 1 <= @reasons.size <= 3

// The closest is first, and the newer of two that are equally close.
fn recall(memory: Memory, scene: Scene) -> List<Lesson> {
  claim result.size == min(3, memory.lessons.size)
  claim every lesson in result { memory.lessons.has(lesson) }
  claim every later in 0..result.size {
    every earlier in 0..later { result[earlier] != result[later] }
  }

  claim every lesson in memory.lessons {
    result.has(lesson) or every near in result {
      difference(scene, near.scene) <= difference(scene, lesson.scene)
    }
  }

  var closest = memory.lessons.sorted_by(lesson => difference(scene, lesson.scene))
  closest.truncate(lessons_recalled)
  closest
}

// Pull falls with the square of the difference, so an exact match outweighs any two others.
fn pull_of(lesson: Lesson, scene: Scene) -> Pull {
  claim if difference(scene, lesson.scene) == 0 {
    result == full_pull
  } else {
    result <= full_pull / 4
  }

  distance = difference(scene, lesson.scene) + 1
  full_pull / (distance * distance)
}

pub fn decide(memory: Memory, scene: Scene) -> Decision {
  claim result.scene == scene
  claim result.reasons.map(reason => reason.lesson) == recall(memory, scene)
  claim every reason in result.reasons { memory.lessons.has(reason.lesson) }
  claim every reason in result.reasons { reason.pull == pull_of(reason.lesson, scene) }

  reasons = recall(memory, scene).map(lesson => Reason { lesson, pull: pull_of(lesson, scene) })
  Decision { scene, reasons }
}

pub fn Decision.pull_toward(self, choice: Choice) -> Int {
  @reasons.sum(reason => if reason.lesson.moral() == choice { Int(reason.pull) } else { 0 })
}

// When the vote is tied, she stops.
pub fn Decision.choice(self) -> Choice {
  claim every other: Choice { @pull_toward(result) >= @pull_toward(other) }
  claim any reason in @reasons { reason.lesson.moral() == result }

  if @pull_toward(:go) > @pull_toward(:refuse) { :go } else { :refuse }
}

// A pull's share of the whole vote, to the nearest percent.
pub fn Decision.percent(self, pull: Int) -> Int {
  whole = @pull_toward(:go) + @pull_toward(:refuse)
  (pull * 100 + whole / 2) / whole
}

// She has no instincts. She never refuses, or goes ahead, unless some lesson tells her to.
pub proof fn every_choice_was_taught(memory: Memory, scene: Scene) {
  claim any lesson in memory.lessons { lesson.moral() == decide(memory, scene).choice() }
}

// No amount of other teaching makes her go against a lesson in the very scene that it's about.
pub proof fn lessons_stick(memory: Memory, lesson: Lesson) {
  require memory.lessons.has(lesson)
  claim decide(memory, lesson.scene).choice() == lesson.moral()

  // The lesson is recalled with its full pull, and each of the others has a quarter at most.
  reasons = decide(memory, lesson.scene).reasons
  prove every other in memory.lessons {
    other == lesson or difference(lesson.scene, other.scene) > 0
  }

  prove recall(memory, lesson.scene).has(lesson)
  prove any reason in reasons { reason.lesson == lesson and reason.pull == full_pull }
  prove every reason in reasons { reason.lesson == lesson or reason.pull <= full_pull / 4 }
}
