// What comes of a decision, and how a walk's decisions are counted up.
import json { Json }
import ./decision { Decision }

pub table Outcome  | label: Str         | is_mistake: Bool | walks_through: Bool | trainer_steps_in: Bool {
  safe_go_ahead    | "Safe go-ahead"    | false            | true                | false
  wise_refusal     | "Wise refusal"     | false            | false               | false
  needless_refusal | "Needless refusal" | true             | false               | false
  missed_hazard    | "Missed hazard"    | true             | false               | true
}

pub fn outcome_of(decision: Decision) -> Outcome {
  // However badly she was taught, nobody is led into a hazard.
  claim if decision.scene.is_hazard() { not result.walks_through }

  // The trainer steps in whenever that takes him, and otherwise her choice stands.
  claim result.trainer_steps_in == (decision.scene.is_hazard() and decision.choice() == :go)
  claim result.trainer_steps_in or result.walks_through == (decision.choice() == :go)

  // The chart's ✗, the trainer's notes and a rehearsal all go by this.
  claim result.is_mistake == (decision.scene.is_hazard() == (decision.choice() == :go))

  match (decision.scene.is_hazard(), decision.choice()) {
    (false, :go) => :safe_go_ahead
    (true, :refuse) => :wise_refusal
    (false, :refuse) => :needless_refusal
    (true, :go) => :missed_hazard
  }
}

pub data Report { right_calls: Int, missed_hazards: Int, needless_refusals: Int }
pub Report is Json

pub fn report_on(decisions: [Decision]) -> Report {
  claim result.missed_hazards == decisions.count(it => it.scene.is_hazard() and it.choice() == :go)
  claim result.needless_refusals
    == decisions.count(it => not it.scene.is_hazard() and it.choice() == :refuse)
  claim result.right_calls + result.missed_hazards + result.needless_refusals == decisions.size

  var report = Report { right_calls: 0, missed_hazards: 0, needless_refusals: 0 }
  for decision in decisions {
    match outcome_of(decision) {
      :safe_go_ahead | :wise_refusal => report.right_calls += 1
      :missed_hazard => report.missed_hazards += 1
      :needless_refusal => report.needless_refusals += 1
    }
  }

  report
}

pub type Grade = honors | pass | too_wary | unsafe

// Being too careful can be forgiven once. A missed hazard can't, though nobody was hurt.
pub fn Report.grade(self) -> Grade {
  claim (result is :honors | :pass) == (@missed_hazards == 0 and 0 <= @needless_refusals <= 1)
  claim (result == :honors) == (@missed_hazards == 0 and @needless_refusals == 0)
  claim (result == :unsafe) == (@missed_hazards != 0)

  match (@missed_hazards, @needless_refusals) {
    (0, 0) => :honors
    (0, 1) => :pass
    (0, _) => :too_wary
    else => :unsafe
  }
}

// Nobody is sent home with a dog who, on this walk, would have led them into a hazard.
pub proof fn no_graduate_missed_a_hazard(decisions: [Decision]) {
  require report_on(decisions).grade() is :honors | :pass
  claim every decision in decisions {
    if decision.scene.is_hazard() { decision.choice() == :refuse }
  }
}
