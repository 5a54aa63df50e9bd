import ./plan { practice_scenes }
import ./report { Report, report_on }
import ./schooling { branch, curb, lake, puddle, route_scenes, schooled_in, sit_exam, with_ducks }
import ./senses { difference }

test "every scene on the route is new to her" {
  for scene in route_scenes() {
    expect practice_scenes().all(known => difference(scene, known) > 0)
  }
}

test "a puppy misses all six hazards" {
  expect report_on(sit_exam([]))
    == Report { right_calls: 4, missed_hazards: 6, needless_refusals: 0 }
}

test "a full education wins honors, but not without Theo" {
  expect report_on(sit_exam(practice_scenes())).grade() == :honors
  expect report_on(sit_exam(practice_scenes().filter(scene => scene.partner == :pip))).grade()
    == :unsafe
}

test "honors can be won at par" {
  education =
    [branch(160, :theo), branch(230, :theo), curb(80), lake(100)].map(with_ducks) + [puddle(14)]
  expect schooled_in(education).lessons.size == par
  expect education.all(scene => practice_scenes().has(scene))
  expect report_on(sit_exam(education)).grade() == :honors
}
