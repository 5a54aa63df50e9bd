// Her working life. The player only watches, and nothing here teaches her.
import icons { Icon }
import ./art/staging { Shot, lone_shot }
import ./kennel { Departure }
import ./record { Record }
import ./report_card { ReportCard, shot_for }
import ./rules/advice { legs_on }
import ./rules/career { Career, Diploma, DogId }
import ./rules/plan { Plan }
import ./rules/rehearsal { rehearsal_of }
import ./rules/report { Grade, report_on }
import ./rules/scene { Scene }
import ./rules/walk { Walk }
import ./rules/workday { DayNumber, handler_on, route_on }
import ./stage { Stage }
import ./trainers_notes { TrainersNotes }
import ./voice { Voice }
import ./watching { Watching, line_for, time_for }

// This is the day that she's walking, or whose report is open.
var outing: Walk? = none
var day: DayNumber = 1

// This is kept with the walk, which outlasts her record if another tab starts over.
var is_solo = false
var inspected: Size? = none
var is_paused = false

// This is the dog and the day that last couldn't be saved.
var failed_start: (DogId?, DayNumber)? = none

// She walks by the lessons that decided the saved day, though another tab may change her meanwhile.
var departure = Departure {}

pub live is_underway = @outing is some(outing) and outing.phase != :finished
live next_day = kennel.career.next_day()
live is_next_solo = kennel.career.is_solo(@next_day)
live can_work = kennel.career.diploma is not none
live is_kept_home = @can_work and @failed_start == (kennel.dog_id, @next_day)

// The day is saved already, so until she's home this tab shows her career without it.
live career_so_far = if @is_underway and @departure.career.dog_id == kennel.dog_id {
  @departure.career
} else {
  kennel.career
}

// A walk that another tab has erased may share its number with the new puppy's gold day.
live is_gold_day =
  @career_so_far.gold_day() == @day and @career_so_far.decisions_on(@day) == @outing?.decisions

fn set_off() {
  begun = kennel.begin_day()
  if begun is none and @can_work { @failed_start = (kennel.dog_id, @next_day) }
  @departure = begun else return
  today = @departure.career.next_day()
  show(@departure.career, today, Walk(route_on(today)))
}

fn reopen(number: DayNumber) {
  if kennel.career.decisions_on(number) is some(made) {
    show(kennel.career, number, Walk.recalled(made))
  }
}

fn show(history: Career, number: DayNumber, take shown: Walk) {
  @day = number
  @is_solo = history.is_solo(number)
  @outing = shown
  @inspected = none
  @is_paused = false
}

fn close_report() {
  if not @is_underway { @outing = none }
}

fn skip_to_report() {
  if edit @outing is some(outing) { outing.finish(@departure.memory) }
}

task keep_walking {
  run while @is_underway and not @is_paused

  loop {
    await sleep(time_for(@outing?.phase else return))
    if edit @outing is some(outing) { outing.advance(@departure.memory) }
  }
}

// An open report goes along with the record when she's replaced, whichever tab does it.
task drop_erased_report {
  restart on kennel.dog_id

  close_report()
}

fn voice_line() -> Text {
  current =
    @outing else return "Good morning, {handler_on(@next_day).label}. The lake is open all day."
  line_for(current, legs_on(@day, current.stops), @inspected)
}

fn present_shot() -> Shot {
  current = @outing else {
    doorstep = Scene { kind: :path, partner: handler_on(@next_day) }
    return Shot { ..lone_shot(doorstep, :posing), is_solo: @is_next_solo }
  }

  shot = Shot { ..shot_for(current, @inspected), is_solo: @is_solo }
  if shot.beat == :finished and @is_gold_day {
    Shot { ..shot, beat: :celebrating(:gold_harness) }
  } else {
    shot
  }
}

fn title_of(number: DayNumber, goes_solo: Bool) -> Text {
  title = "Day {number} with {handler_on(number).label}"
  if goes_solo { "{title}, solo" } else { title }
}

pub view Work(on.rehearse: Plan) {
  <Stage shot={present_shot()} hides_gold={not @career_so_far.has_gold_harness()}>
    if @can_work or @outing is not none { <Voice line={voice_line()}/> }
  </Stage>
  if @is_kept_home {
    <p class="alert warning" role="alert">"The day couldn't be saved, so she hasn't set off."</p>
  }
  match @outing {
    some(outing) if outing.phase == :finished => <Results
      key={@day}
      outing={outing}
      on.rehearse={on.rehearse(value)}
    />
    some(outing) => <Watching
      outing={outing}
      is_paused={edit @is_paused}
      on.skip={skip_to_report()}
    >
      <small class="muted">{title_of(@day, @is_solo)}</small>
    </Watching>
    none => <div class="desk">
      if @can_work { <Briefing/> } else { <NotYet/> }
      <TrainersNotes ahead="A working day"/>
    </div>
  }
  if @career_so_far.diploma is some(diploma) {
    <div class="desk">
      <Record history={@career_so_far} is_disabled={@is_underway} on.reopen={reopen(value)}/>
      <Certificate diploma={diploma}/>
    </div>
  }
}

view Briefing() {
  handler = handler_on(@next_day)

  <section class="panel">
    <header><h2>{title_of(@next_day, @is_next_solo)}</h2><SetOffButton/></header>
    <p>
      "{handler.label} is {handler.height} cm tall, and is relying on {kennel.name} at eight stops. "
      if @is_next_solo {
        "You can only watch, and the trainer will meet them at the finish."
      } else {
        "You can only watch, and the trainer will be right behind them."
      }
    </p>
    <p>"A day is walked only once, and goes in her record as she sets off."</p>
  </section>
}

view SetOffButton() {
  <button class="primary" on.click={set_off()}>
    <Icon name={icons.paw_print}/>"Set off on day {@next_day}"
  </button>
}

view Results(outing: Walk, on.rehearse: Plan) {
  live grade = report_on(outing.decisions).grade()

  fn rehearse() {
    on.rehearse(rehearsal_of(outing.decisions))
    close_report()
  }

  <ReportCard title={title_of(@day, @is_solo)} outing={outing} inspected={edit @inspected}>
    view buttons() {
      <button class="ghost" on.click={close_report()}>"Close the report"</button>
      if @grade != :honors {
        <button on.click={rehearse()}>"Practice her mistakes"</button>
      }
      if @can_work { <SetOffButton/> }
    }
    if @is_gold_day { <Celebration/> } else { <Verdict grade={@grade}/> }
  </ReportCard>
}

view Verdict(grade: Grade) {
  handler = handler_on(@day).label
  (title, remark) = match grade {
    :honors => ("A good day", "She got {handler} home without a single mistake.")
    :pass => ("A good day", "She kept {handler} safe, with just one detour.")
    :too_wary => ("Safe, but very late", "{handler} needs a dog who sometimes says yes.")
    :unsafe => ("A close shave", "{handler} is fine, but only thanks to the trainer.")
  }

  <section class="panel verdict">
    <h2 class="headline">{title}</h2>
    <p>{remark}</p>
  </section>
}

view Celebration() {
  <section class="panel verdict celebration">
    <h2 class="headline">"{kennel.name} earns the gold harness"</h2>
    <p>"That's three good days in a row, and it's hers to keep."</p>
  </section>
}

view NotYet() {
  <section class="panel">
    <h2>"{kennel.name} must graduate first"</h2>
    <p>
      "Amara, Wen and Otis are waiting for a dog with a diploma. A pass at Graduation earns one."
    </p>
  </section>
}

view Certificate(diploma: Diploma) {
  <section class="panel verdict diploma">
    <small>"The School of Intelligent Disobedience"</small>
    <h2 class="headline">
      if diploma == :honors { "Diploma with honors" } else { "Diploma" }
    </h2>
    <p>"Awarded to {kennel.name}, who knows when to say no."</p>
  </section>
}
