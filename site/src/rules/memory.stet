// The lessons that she has stored, which are all that she knows.
import json { Json }
import ./scene { Scene }
import ./senses { difference }

pub type Choice = go | refuse
pub type Feedback = praise | correct

// In this scene she made this choice, and was praised or corrected for it.
pub data Lesson { scene: Scene, choice: Choice, feedback: Feedback }

pub Choice is Json
pub Feedback is Json
pub Lesson is Json

// What a lesson tells her to do the next time.
pub fn Lesson.moral(self) -> Choice {
  claim (result == @choice) == (@feedback == :praise)

  match (@choice, @feedback) {
    (:go, :praise) | (:refuse, :correct) => :go
    (:refuse, :praise) | (:go, :correct) => :refuse
  }
}

// She arrives knowing one thing, which is that "Forward" means forward.
pub const puppy_school = Lesson { scene: Scene { kind: :path }, choice: :go, feedback: :praise }

// The newest lesson is first.
pub type Memory { pub readonly lessons: List<Lesson> }
  // She always has something to go by.
  claim @lessons.size > 0
  // No two lessons are about scenes that she can't tell apart.
  // allow(slow-guard): Practice has only about a hundred different scenes.
  claim every later in 0..@lessons.size {
    every earlier in 0..later {
      difference(@lessons[earlier].scene, @lessons[later].scene) > 0
    }
  }

pub Memory is Json

pub fn Memory.new() -> Memory {
  claim result.lessons == [puppy_school]

  Memory { lessons: [puppy_school] }
}

// A lesson replaces any earlier one about the same scene, so a slip can always be put right.
pub fn Memory.teach(edit self, lesson: Lesson) {
  claim @lessons[0] == lesson
  claim @lessons[1..] == (old @lessons).filter(known => difference(lesson.scene, known.scene) > 0)

  @lessons = [lesson] + @lessons.filter(known => difference(lesson.scene, known.scene) > 0)
}

// One lesson's removal, with all that she knew on either side of it. Only `forget` makes one.
pub type Erasure { pub readonly lesson: Lesson, before: Memory, after: Memory }
  claim @before.lessons.has(@lesson)
  claim @after.lessons == @before.lessons.filter(known => known != @lesson)

// She keeps her last lesson, whatever it is. Returns none if nothing was erased.
pub fn Memory.forget(edit self, lesson: Lesson) -> Erasure? {
  claim every known in old @lessons { known == lesson or @lessons.has(known) }
  claim every known in @lessons { (old @lessons).has(known) }
  claim if old @lessons.size > 1 { not @lessons.has(lesson) }

  // The rest keep their order, which settles ties.
  claim if old @lessons.size > 1 { @lessons == (old @lessons).filter(known => known != lesson) }

  claim (result is none) == (self == old self)
  claim if result is some(erasure) { erasure == Erasure { lesson, before: old self, after: self } }

  others = @lessons.filter(known => known != lesson)
  if others.is_empty() or not @lessons.has(lesson) { return none }
  before = self
  @lessons = others
  Erasure { lesson, before, after: self }
}

// An erasure can be undone only while her lessons are just as it left them.
pub fn Memory.can_undo(self, erasure: Erasure) -> Bool { self == erasure.after }

pub fn Memory.undo(edit self, erasure: Erasure) {
  claim @lessons == if old self == erasure.after { erasure.before.lessons } else { old @lessons }

  // Whatever has happened since, no lesson is lost, and none but the erased one is gained.
  claim every known in old @lessons { @lessons.has(known) }
  claim every known in @lessons { known == erasure.lesson or (old @lessons).has(known) }

  if @can_undo(erasure) { @lessons = erasure.before.lessons }
}
