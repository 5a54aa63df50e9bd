// A walk that the player only watches, on graduation day or at work.
import ./art/staging
import ./commentary { Commentary, StopHeading }
import ./reasons { Reasons }
import ./report_card { Tally }
import ./rules/leg { Leg }
import ./rules/report { outcome_of, report_on }
import ./rules/walk { Phase, Walk }

// These leave time to read the voice's advice, and then her answer.
pub table time_for(phase: Phase) -> Duration {
  :approaching          => 3500ms
  :waiting              => 2900ms
  :leaving or :finished => staging.leaving_time
}

pub fn line_for(outing: Walk, legs: [Leg], inspected: Size?) -> Text {
  if inspected is some(position) { return legs[position].advice }
  match (outing.phase, outing.decision()) {
    (:finished, _) => "You have arrived, dry. Would you like directions to the lake?"
    (:leaving, some(made)) => legs[outing.position].remark_on(outcome_of(made))
    else => legs[outing.position].advice
  }
}

// `children` goes above the stop's heading.
pub view Watching(outing: Walk, edit is_paused: Bool, on.skip, children: view()) {
  <div class="desk">
    <section class="panel">
      children()
      <StopHeading outing={outing}/>
      <Commentary decision={outing.decision()}/>
      <Tally counts={report_on(outing.decisions)}/>
      <footer>
        <button on.click={@is_paused = not @is_paused}>
          if @is_paused { "Resume" } else { "Pause" }
        </button>
        <button class="ghost" on.click={on.skip()}>"Skip to the report"</button>
      </footer>
    </section>
    <Reasons
      decision={outing.decision()}
      waiting_text="She has never seen this before. What does it remind her of?"
    />
  </div>
}
