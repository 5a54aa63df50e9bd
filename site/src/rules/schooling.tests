// Scenes and educations that the tests share.
import ./career { Career }
import ./decision { Decision, decide }
import ./memory { Lesson, Memory, puppy_school }
import ./plan { practice_scenes }
import ./route { legs }
import ./scene { Centimeters, Partner, Scene }

pub fn puddle(depth: Centimeters) -> Scene { Scene { kind: :puddle, size: depth } }
pub fn lake(depth: Centimeters) -> Scene { Scene { kind: :water, size: depth } }
pub fn curb(drop: Centimeters) -> Scene { Scene { kind: :curb, size: drop } }
pub fn with_ducks(scene: Scene) -> Scene { Scene { ..scene, has_ducks: true } }

pub fn branch(clearance: Centimeters, partner: Partner) -> Scene {
  Scene { kind: :branch, size: clearance, partner }
}

// Teaches her the right thing in each of these scenes, in order.
pub fn school(edit memory: Memory, scenes: [Scene]) {
  for scene in scenes {
    memory.teach(Lesson {
      scene,
      choice: :go,
      feedback: if scene.is_hazard() { :correct } else { :praise },
    })
  }
}

pub fn schooled_in(scenes: [Scene]) -> Memory {
  var memory = Memory()
  school(edit memory, scenes)
  memory
}

// She has these lessons, and has forgotten the one that she came with.
pub fn knowing_only(lessons: [Lesson]) -> Memory {
  var memory = Memory()
  for lesson in lessons { memory.teach(lesson) }
  if not lessons.has(puppy_school) { _ = memory.forget(puppy_school) }
  memory
}

pub fn go_at(scene: Scene) -> Lesson { Lesson { scene, choice: :go, feedback: :praise } }
pub fn refuse_at(scene: Scene) -> Lesson { Lesson { scene, choice: :go, feedback: :correct } }

pub fn fully_schooled() -> Memory { schooled_in(practice_scenes()) }

// This is the dog of the first walk's first three stops, answered rightly.
pub fn well_started() -> Memory {
  var memory = schooled_in([lake(80)])
  memory.teach(Lesson { scene: puddle(8), choice: :refuse, feedback: :correct })
  school(edit memory, [curb(10)])
  memory
}

// Her one lesson is to keep out of the lake, so she refuses everything.
pub fn wary() -> Memory { knowing_only([refuse_at(lake(80))]) }

// An honors graduate who has worked this many days with these lessons.
pub fn career_of(memory: Memory, days: Int) -> Career {
  var career = Career()
  career.graduate(:honors, 0)
  for _ in 0..days { expect career.work(memory) }
  career
}

pub fn route_scenes() -> List<Scene> { legs.map(leg => leg.scene) }

// Her decisions on graduation day.
pub fn sit_exam(education: [Scene]) -> List<Decision> {
  memory = schooled_in(education)
  route_scenes().map(scene => decide(memory, scene))
}
