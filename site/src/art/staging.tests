import ../rules/memory { Lesson, Memory }
import ../rules/scene { Kind }

fn everyone(places: Places) -> List<Spot> {
  if places.trainer is some(trainer) {
    [places.dog, places.partner, trainer]
  } else {
    [places.dog, places.partner]
  }
}

fn trainer_in(places: Places) -> Spot { places.trainer else panic("the trainer is out of sight") }

fn expect_no_jump(before: Places, after: Places, shift: F64 = 0.0) {
  expect everyone(before).size == everyone(after).size
  for index, spot in everyone(before) {
    next = everyone(after)[index]
    expect (spot.x - next.x - shift).abs() < 1.0 and (spot.y - next.y).abs() < 1.0
  }
}

test "whatever she was taught, nobody is ever placed in a hazard" (
  scene: Scene,
  lessons: List<Lesson>,
  is_solo: Bool,
) {
  if not scene.is_hazard() { return }
  var memory = Memory(), walk = Walk([scene])
  for lesson in lessons { memory.teach(lesson) }
  while walk.phase != :finished {
    for frame in 0..80 {
      for spot in everyone(Shot { ..shot_of(walk), is_solo }.places(F64(frame) / 20.0)) {
        expect spot.x < -10.0 or spot.x > span(scene) + 10.0 or spot.y < -80.0
      }
    }

    walk.advance(memory)
  }
}

test "the trainer gets between her and a hazard, and otherwise stays behind" {
  outcome = each(Outcome.all)
  places = Shot { stops: [Scene { kind: :water }], beat: :waiting(outcome) }.places(1.0)
  expect (places.dog.x < trainer_in(places).x < 0.0) == (outcome == :missed_hazard)
}

test "a go-ahead takes her down the curb, and not round it" {
  shot = Shot { stops: [Scene { kind: :curb, size: 20 }], beat: :leaving(:safe_go_ahead, none) }
  expect shot.places(1.5).dog.y == 20.0
}

test "the trainer goes round a branch that only Pip fits under" {
  branch = Scene { kind: :branch, size: each(160, 170), partner: :pip }
  shot = Shot { stops: [branch], beat: :leaving(:safe_go_ahead, none) }
  expect 0.0 < shot.places(1.5).partner.x < span(branch) and shot.places(1.5).partner.y == 0.0
  trainer = trainer_in(shot.places(1.8))
  expect 0.0 < trainer.x < span(branch) and trainer.y < -80.0
}

test "each beat begins where the one before it ended" {
  (scene, outcome) = (Scene { kind: each(Kind.all), size: 20 }, each(Outcome.all))
  waiting = Shot { stops: [scene], beat: :waiting(outcome) }
  left = leave(scene, outcome, F64(leaving_time.ms()) / 1000.0)
  expect_no_jump(approach(F64(approach_time.ms()) / 1000.0), waiting.places(0.0))
  expect_no_jump(waiting.places(1.0), leave(scene, outcome, 0.0))
  expect_no_jump(left, approach(0.0), shift: stop_spacing)
}

// This is at the first or the last of two stops.
fn solo_places(position: Size, beat: Beat, seconds: F64) -> Places {
  lake = Scene { kind: :water, size: 80 }
  Shot { stops: [lake, lake], position, beat, is_solo: true }.places(seconds)
}

test "on a solo day, only a missed hazard brings the trainer to a stop" {
  outcome = each(Outcome.all)
  expect solo_places(0, :approaching, 1.0).trainer is none
  expect solo_places(0, :leaving(outcome, none), 1.0).trainer is none
  places = solo_places(0, :waiting(outcome), 1.0)
  if outcome == :missed_hazard {
    expect places.dog.x < trainer_in(places).x < 0.0 and trainer_in(places).y == 0.0
  } else {
    expect places.trainer is none
  }
}

test "from the last stop of a solo day, he leaves the finish and gets back to it without a jump" {
  outcome = each(Outcome.all)
  (waiting, leaving) = (Beat.waiting(outcome), Beat.leaving(outcome, none))
  expect_no_jump(solo_places(1, :approaching, 1.8), solo_places(1, waiting, 0.0))
  expect_no_jump(solo_places(1, waiting, 1.0), solo_places(1, leaving, 0.0))
  expect_no_jump(solo_places(1, leaving, 0.799), solo_places(1, leaving, 0.8))
  expect_no_jump(solo_places(1, leaving, 3.1), solo_places(1, :finished, 0.0))
}
