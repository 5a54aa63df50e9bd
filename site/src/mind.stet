// A look inside her head, at what she'd do in every scene that the school can set up, and why.
import ./art/staging { lone_shot }
import ./commentary { OutcomeTag }
import ./kennel
import ./notebook { Notebook }
import ./planner { PartnerPicker }
import ./reasons { Reasons }
import ./rules/decision { decide }
import ./rules/plan { Prop }
import ./rules/report { Outcome, outcome_of }
import ./rules/scene { Scene }
import ./stage { Stage }
import ./trainers_notes { TrainersNotes }
import ./words

var imagined = Scene { kind: :puddle, size: 8 }

pub view Mind() {
  live thought = decide(kennel.learned, @imagined)

  <Stage
    shot={lone_shot(@imagined, :imagining(@thought.choice()))}
    has_gold_harness={kennel.has_gold_harness}
  />
  <div class="desk">
    <section class="panel">
      <header>
        <h2>"What would she do?"</h2>
        <label>
          <input type="checkbox" role="switch" checked={edit @imagined.has_ducks}/>"Ducks"
        </label>
        <PartnerPicker chosen={edit @imagined.partner}/>
      </header>
      <div class="chart">
        for prop in Prop.all { <Forecasts prop={prop}/> }
      </div>
      <p class="legend">
        <small class="muted">"Choose a size to see why. ✗ marks a mistake."</small>
        for outcome in Outcome.all { <OutcomeTag outcome={outcome}/> }
      </p>
    </section>
    <Reasons decision={@thought}/>
    <Notebook/>
    <TrainersNotes/>
  </div>
}

table caption(prop: Prop) -> Str {
  :puddle => "Puddle, cm deep"
  :water  => "Open water, cm deep"
  :curb   => "Curb, cm down"
  :branch => "Branch, cm up"
  :path   => "Clear path"
}

view Forecasts(prop: Prop) {
  <div class="forecasts-{prop.name}" role="group" aria-label={prop.kind.label}>
    <h3>{caption(prop)}</h3>
    <div class="sizes">
      for size in prop.sizes() {
        scene = Scene { ..@imagined, kind: prop.kind, size }
        forecast = decide(kennel.learned, scene)
        outcome = outcome_of(forecast)
        <button
          class="plain forecast outcome-{outcome.name}"
          aria-label="{words.describe(scene)}. {outcome.label}"
          aria-pressed={scene == @imagined}
          on.click={@imagined = scene}
        >
          <b>
            if prop == :path { "–" } else { {size} }
          </b>
          <span>
            {words.choice_label(forecast.choice())} if outcome.is_mistake { "✗" }
          </span>
        </button>
      }
    </div>
  </div>
}
