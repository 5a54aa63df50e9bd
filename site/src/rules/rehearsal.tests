import ./decision { decide }
import ./memory { Choice, Lesson, Memory }
import ./plan { practice_scenes }
import ./report { report_on }
import ./scene { Partner }
import ./schooling {
  branch, curb, fully_schooled, go_at, lake, route_scenes, school, schooled_in, sit_exam, wary,
}
import ./workday { route_on }

test "a stand-in is a hazard just when the real thing is" {
  for scene in route_scenes() {
    stand_ins = nearest_stops(scene).map(stop => stop.scene(:theo))
    expect not stand_ins.is_empty() and stand_ins.all(it => it.is_hazard() == scene.is_hazard())
  }
}

test "rehearsing her mistakes a few times gets her to honors" (picks: List<u8>) {
  scenes = practice_scenes()
  var education = picks.map(pick => scenes[Int(pick) % scenes.size])
  for _ in 0..6 { education += rehearsal_of(sit_exam(education)).scenes() }
  expect report_on(sit_exam(education)).grade() == :honors
}

// The trench is 45 cm deep, so it's as like a curb of 50 as one of 40.
test "rehearsing the trench puts right a high curb that she was praised for by mistake" {
  var memory = schooled_in([curb(10), curb(40)])
  memory.teach(Lesson { scene: curb(50), choice: :go, feedback: :praise })
  at_the_trench = decide(memory, Scene { kind: :trench, size: 45, partner: :amara })
  expect outcome_of(at_the_trench) == :missed_hazard
  school(edit memory, rehearsal_of([at_the_trench]).scenes())
  expect outcome_of(decide(memory, at_the_trench.scene)) == :wise_refusal
}

// No dog is harder to put right than one whose every lesson is for the wrong choice.
test "one rehearsal of a mistake cures it, whatever else she has been taught" {
  scene = each(route_scenes())
  wrong: Choice = if scene.is_hazard() { :go } else { :refuse }
  var memory = Memory()
  for known in practice_scenes() {
    memory.teach(Lesson { scene: known, choice: wrong, feedback: :praise })
  }

  expect decide(memory, scene).choice() == wrong
  school(edit memory, rehearsal_of([decide(memory, scene)]).scenes())
  expect decide(memory, scene).choice() != wrong
}

test "Pip rehearses for Wen, and Theo for Amara and Otis" {
  (handler, volunteer) =
    each((Partner.wen, Partner.pip), (Partner.amara, Partner.theo), (Partner.otis, Partner.theo))
  missed = decide(Memory(), Scene { kind: :sign, size: 148, partner: handler })
  expect rehearsal_of([missed]).scenes() == [branch(150, volunteer)]
}

// README.md warns of this and the next.
test "a rehearsal may have a stop twice" {
  stops = rehearsal_of(route_on(3).map(stop => decide(wary(), stop))).scenes()
  expect stops.count(stop => stop == branch(220, :theo)) == 2
}

// The wrong lesson swings the vote, though it isn't the nearest.
test "a rehearsal may not cure a working day's mistake" {
  var memory = fully_schooled()
  memory.teach(go_at(lake(40)))
  ramp = route_on(7).first_where(stop => stop.kind == :ramp) else panic("day 7 has a ramp")
  school(edit memory, rehearsal_of([decide(memory, ramp)]).scenes())
  expect outcome_of(decide(memory, ramp)) == :missed_hazard
}
