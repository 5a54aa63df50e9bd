// Scenes and educations that the tests share.
import ./memory { Lesson, Memory }
import ./scene { Centimeters, Partner, Scene }

pub fn puddle(depth: Centimeters) -> Scene { Scene { kind: :puddle, size: depth } }
pub fn lake(depth: Centimeters) -> Scene { Scene { kind: :water, size: depth } }
pub fn curb(drop: Centimeters) -> Scene { Scene { kind: :curb, size: drop } }
pub fn with_ducks(scene: Scene) -> Scene { Scene { ..scene, has_ducks: true } }

pub fn branch(clearance: Centimeters, partner: Partner) -> Scene {
  Scene { kind: :branch, size: clearance, partner }
}

// Teaches her the right thing in each of these scenes, in order.
pub fn school(edit memory: Memory, scenes: [Scene]) {
  for scene in scenes {
    memory.teach(Lesson {
      scene,
      choice: :go,
      feedback: if scene.is_hazard() { :correct } else { :praise },
    })
  }
}

pub fn schooled_in(scenes: [Scene]) -> Memory {
  var memory = Memory()
  school(edit memory, scenes)
  memory
}
