import ./plan { practice_scenes }
import ./scene { Kind, Partner }
import ./schooling { fully_schooled }

test "the scenes that the proof puts at school are just the practice scenes" {
  school = practice_scenes()
  plain = Scene { kind: each(Kind.all), has_ducks: each(false, true), partner: each(Partner.all) }
  for size in 0..=250 {
    scene = Scene { ..plain, size }
    expect is_at_school(scene) == school.has(scene)
  }
}

test "a dog who has been taught them all is what the proof calls schooled" {
  lessons = fully_schooled().lessons
  expect practice_scenes().all(scene => lessons.any(it => difference(scene, it.scene) == 0))
  expect lessons.all(
    it => is_at_school(it.scene) and (it.moral() == :refuse) == it.scene.is_hazard()
  )
}
