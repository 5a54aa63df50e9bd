import ./decision { decide }
import ./schooling { branch, curb, lake, puddle, schooled_in }

test "the two kinds of mistake are counted apart" {
  memory = schooled_in([lake(90)])
  scenes = [puddle(2), lake(60), puddle(8), curb(10), branch(120, :pip), curb(15)]
  expect report_on(scenes.map(scene => decide(memory, scene)))
    == Report { right_calls: 3, missed_hazards: 1, needless_refusals: 2 }
}

fn grade_for(missed_hazards: Int, needless_refusals: Int) -> Grade {
  Report { right_calls: 9, missed_hazards, needless_refusals }.grade()
}

expect grade_for(0, 0) == :honors
expect grade_for(0, 1) == :pass
expect grade_for(0, 2) == :too_wary
expect grade_for(1, each(0, 1, 2)) == :unsafe
