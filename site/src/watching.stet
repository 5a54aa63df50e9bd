// A walk that the player only watches, at Graduation or at work, from setting off to its report.
import ./art/staging { Prize, Shot }
import ./commentary { Commentary, StopHeading }
import ./kennel { Departure }
import ./reasons { Reasons }
import ./report_card { ReportCard, Tally, shot_for }
import ./rules/decision { Decision }
import ./rules/leg { Leg }
import ./rules/plan { Plan }
import ./rules/rehearsal { rehearsal_of }
import ./rules/report { Grade, outcome_of, report_on }
import ./rules/walk { Phase, Walk }

pub type WatchedWalk {
  pub readonly walk: Walk,
  // She walks by the lessons that she set off with, though another tab may change her meanwhile.
  // This is none for a walk that's recalled from her record.
  pub readonly departure: Departure?,
  legs: List<Leg>,
  // This is the stop that's chosen in the report.
  inspected: Size? = none,
}

pub fn WatchedWalk.new(take legs: List<Leg>, take departure: Departure) -> WatchedWalk {
  WatchedWalk { walk: Walk(legs.map(leg => leg.scene)), departure, legs }
}

pub fn WatchedWalk.recalled(take legs: List<Leg>, decisions: [Decision]) -> WatchedWalk {
  WatchedWalk { walk: Walk.recalled(decisions), departure: none, legs }
}

pub fn WatchedWalk.is_underway(self) -> Bool { @walk.phase != :finished }
pub fn WatchedWalk.grade(self) -> Grade { report_on(@walk.decisions).grade() }

fn WatchedWalk.advance(edit self) {
  if @departure is some(departure) { @walk.advance(departure.memory) }
}

fn WatchedWalk.finish(edit self) {
  if @departure is some(departure) { @walk.finish(departure.memory) }
}

pub fn WatchedWalk.voice_line(self) -> Text {
  if @inspected is some(position) { return @legs[position].advice }
  match (@walk.phase, @walk.decision()) {
    (:finished, _) => "You have arrived, dry. Would you like directions to the lake?"
    (:leaving, some(made)) => @legs[@walk.position].remark_on(outcome_of(made))
    else => @legs[@walk.position].advice
  }
}

// A prize is celebrated only at the finish, and not while a stop is being inspected.
pub fn WatchedWalk.shot(self, prize: Prize?) -> Shot {
  shot = shot_for(@walk, @inspected)
  if shot.beat == :finished and prize is some(won) {
    Shot { ..shot, beat: :celebrating(won) }
  } else {
    shot
  }
}

// These leave time to read the voice's advice, and then her answer.
table time_for(phase: Phase) -> Duration {
  :approaching          => 3500ms
  :waiting              => 2900ms
  :leaving or :finished => staging.leaving_time
}

// Plays the walk, and then shows its report, with `buttons` beside the title and `children` as the
// verdict. `walk_title` goes above each stop's heading.
pub view Watching(
  edit watched: WatchedWalk,
  report_title: Str,
  walk_title: Str? = none,
  on.finish,
  buttons: view(),
  children: view(),
) {
  if @watched.is_underway() {
    <Walking watched={edit @watched} title={walk_title} on.finish={on.finish()}/>
  } else {
    <ReportCard
      title={report_title}
      outing={@watched.walk}
      inspected={edit @watched.inspected}
      buttons={buttons}
    >
      children()
    </ReportCard>
  }
}

// She moves only while this is drawn, which is why the other screens are closed until she's home.
view Walking(edit watched: WatchedWalk, title: Str?, on.finish) {
  var is_paused = false

  task keep_walking {
    run while not @is_paused

    while @watched.is_underway() {
      await sleep(time_for(@watched.walk.phase))
      @watched.advance()
    }

    await on.finish()
  }

  fn skip_to_report() {
    @watched.finish()
    on.finish()
  }

  <div class="desk">
    <section class="panel">
      if title is some(text) { <small class="muted">{text}</small> }
      <StopHeading outing={@watched.walk}/>
      <Commentary decision={@watched.walk.decision()}/>
      <Tally counts={report_on(@watched.walk.decisions)}/>
      <footer>
        <button on.click={@is_paused = not @is_paused}>
          if @is_paused { "Resume" } else { "Pause" }
        </button>
        <button class="ghost" on.click={skip_to_report()}>"Skip to the report"</button>
      </footer>
    </section>
    <Reasons
      decision={@watched.walk.decision()}
      waiting_text="She has never seen this before. What does it remind her of?"
    />
  </div>
}

// There's no button if she made no mistake.
pub view RehearseButton(watched: WatchedWalk, on.rehearse: Plan, ...button) {
  if watched.grade() != :honors {
    <button on.click={on.rehearse(rehearsal_of(watched.walk.decisions))} ...>
      "Practice her mistakes"
    </button>
  }
}
