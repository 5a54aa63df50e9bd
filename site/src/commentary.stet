// Says what's happening on a walk, whether at practice, at Graduation or at work.
import ./kennel
import ./rules/decision { Decision }
import ./rules/report { Outcome, outcome_of }
import ./rules/walk { Walk }
import ./words

pub view OutcomeTag(outcome: Outcome) {
  <span class="tag outcome-{outcome.name}">{outcome.label}</span>
}

pub view StopHeading(outing: Walk) {
  <h2 tabindex="-1" autofocus>
    "Stop {outing.position + 1} of {outing.stops.size}: {words.scene_name(outing.scene())}"
  </h2>
}

// The decision is none while she's still on her way to the stop.
pub view Commentary(decision: Decision?) {
  <div class="commentary" role="status">
    if decision is some(made) {
      outcome = outcome_of(made)
      <p class="headline">{words.headline(kennel.name, outcome)}</p>
      <p><OutcomeTag outcome={outcome}/>" {words.truth_about(made.scene)}"</p>
    } else {
      <p class="headline">"“{kennel.name}, forward!”"</p>
      <p class="muted">"She's having a look."</p>
    }
  </div>
}
