// The report at the end of a walk, from which any of its decisions can be looked at again.
import ./art/staging { Shot, shot_of }
import ./commentary { OutcomeTag }
import ./reasons { Reasons }
import ./rules/report { Report, outcome_of, report_on }
import ./rules/walk { Walk }
import ./thumbnail { Thumbnail }
import ./words

// The picture goes back to the stop that's being inspected, if there is one.
pub fn shot_for(outing: Walk, inspected: Size?) -> Shot {
  claim if inspected is some(stop) {
    result.scene() == outing.decisions[stop].scene
      and result.beat == :waiting(outcome_of(outing.decisions[stop]))
  } else {
    result == shot_of(outing)
  }

  position = inspected else return shot_of(outing)
  Shot { stops: outing.stops, position, beat: :waiting(outcome_of(outing.decisions[position])) }
}

// `children` fills the narrow panel until a stop is chosen.
pub view ReportCard(
  title: Str,
  outing: Walk,
  edit inspected: Size?,
  buttons: view(),
  children: view(),
) {
  <div class="desk">
    <section class="panel">
      <header><h2 tabindex="-1" autofocus>{title}</h2> buttons()</header>
      <Tally counts={report_on(outing.decisions)}/>
      <div class="calls">
        for position, decision in outing.decisions key position {
          outcome = outcome_of(decision)
          <button
            class="plain call"
            aria-label="Stop {position + 1}: {words.scene_name(decision.scene)}. {outcome.label}"
            aria-pressed={@inspected == position}
            on.click={@inspected = if @inspected == position { none } else { position }}
          >
            <Thumbnail scene={decision.scene}/>
            <OutcomeTag outcome={outcome}/>
          </button>
        }
      </div>
      <small class="muted">
        if @inspected is none {
          "Choose a stop to see which lessons decided it."
        } else {
          "Choose the same stop again to close it."
        }
      </small>
    </section>
    if @inspected is some(position) {
      <Reasons decision={copy outing.decisions.get(position)}/>
    } else {
      children()
    }
  </div>
}

pub view Tally(counts: Report) {
  <dl class="tally">
    <Count noun="Right call" count={counts.right_calls} class="right"/>
    <Count noun="Missed hazard" count={counts.missed_hazards} class="missed"/>
    <Count noun="Needless refusal" count={counts.needless_refusals} class="needless"/>
  </dl>
}

view Count(noun: Str, count: Int, ...div) {
  <div class.zero={count == 0} ...>
    <dt>
      if count == 1 { "{noun}" } else { "{noun}s" }
    </dt>
    <dd>{count}</dd>
  </div>
}
