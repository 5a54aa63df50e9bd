// Her working life. The player only watches, and nothing here teaches her.
import icons { Icon }
import ./art/staging { Prize, Shot, lone_shot }
import ./kennel { Departure }
import ./record { Record }
import ./rules/advice { legs_on }
import ./rules/career { Diploma, DogId }
import ./rules/plan { Plan }
import ./rules/scene { Scene }
import ./rules/workday { DayNumber, handler_on, route_on }
import ./stage { Stage }
import ./trainers_notes { TrainersNotes }
import ./voice { Voice }
import ./watching { RehearseButton, WatchedWalk, Watching }

// `is_solo` is kept with the walk, which outlasts her record if another tab starts over.
data Day { number: DayNumber, is_solo: Bool, watched: WatchedWalk }

// This is the day that she's walking, or whose report is open.
var open_day: Day? = none

data Attempt { dog_id: DogId?, day: DayNumber }

// This is the last day that there was no room to save, and the dog who was to walk it.
var failed_attempt: Attempt? = none

pub live is_underway = @open_day is some(day) and day.watched.is_underway()
live next_day = kennel.career.next_day()
live is_next_solo = kennel.career.is_solo(@next_day)
live can_work = kennel.career.diploma is not none
live next_attempt = Attempt { dog_id: kennel.dog_id, day: @next_day }
live is_kept_home = @can_work and @failed_attempt == @next_attempt

// The day is saved already, so until she's home this tab shows her career without it.
live career_so_far = match @open_day?.watched.departure {
  some(departure) if @is_underway and departure.dog_id == kennel.dog_id => departure.career
  else => kennel.career
}

// She keeps a harness off until the end of the walk that earns it.
live wears_gold = kennel.has_gold_harness and @career_so_far.has_gold_harness()

// A walk that another tab has erased may share its number with the new puppy's gold day.
live is_gold_day = @open_day is some(day)
  and @career_so_far.gold_day() == day.number
  and @career_so_far.decisions_on(day.number) == day.watched.walk.decisions

fn set_off() {
  match kennel.begin_day() {
    :begun(departure) => watch_day(departure)
    :no_room => @failed_attempt = @next_attempt

    // Another tab has replaced her, and the screen now says that the new puppy must graduate.
    :no_diploma => {}
  }
}

fn watch_day(take departure: Departure) {
  number = departure.career.next_day()
  @open_day = Day {
    number,
    is_solo: departure.career.is_solo(number),
    watched: WatchedWalk(legs_on(number, route_on(number)), departure),
  }
}

fn reopen(number: DayNumber) {
  decisions = kennel.career.decisions_on(number) else return
  legs = legs_on(number, decisions.map(made => made.scene))
  @open_day = Day {
    number,
    is_solo: kennel.career.is_solo(number),
    watched: WatchedWalk.recalled(legs, decisions),
  }
}

fn close_report() {
  if not @is_underway { @open_day = none }
}

// An open report goes along with the record when she's replaced, whichever tab does it.
task drop_erased_report {
  restart on kennel.dog_id

  close_report()
}

fn voice_line() -> Text {
  @open_day?.watched.voice_line()
    else "Good morning, {handler_on(@next_day).label}. The lake is open all day."
}

fn present_shot() -> Shot {
  day = @open_day else {
    doorstep = Scene { kind: :path, partner: handler_on(@next_day) }
    return Shot { ..lone_shot(doorstep, :posing), is_solo: @is_next_solo }
  }

  prize = if @is_gold_day { Prize.gold_harness } else { none }
  Shot { ..day.watched.shot(prize), is_solo: day.is_solo }
}

fn title_of(number: DayNumber, goes_solo: Bool) -> Text {
  title = "Day {number} with {handler_on(number).label}"
  if goes_solo { "{title}, solo" } else { title }
}

pub view Work(on.rehearse: Plan) {
  <Stage shot={present_shot()} has_gold_harness={@wears_gold}>
    if @can_work or @open_day is not none { <Voice line={voice_line()}/> }
  </Stage>
  if @is_kept_home {
    <p class="alert warning" role="alert">"The day couldn't be saved, so she hasn't set off."</p>
  }
  if @open_day is some(day) {
    <OpenDay key={day.number} day={edit day} on.rehearse={on.rehearse(value)}/>
  } else {
    <div class="desk">
      if @can_work { <Briefing/> } else { <NotYet/> }
      <TrainersNotes ahead="A working day"/>
    </div>
  }
  if @career_so_far.diploma is some(diploma) {
    <div class="desk">
      <Record history={@career_so_far} is_disabled={@is_underway} on.reopen={reopen(value)}/>
      <Certificate diploma={diploma}/>
    </div>
  }
}

view Briefing() {
  handler = handler_on(@next_day)

  <section class="panel">
    <header><h2>{title_of(@next_day, @is_next_solo)}</h2><SetOffButton/></header>
    <p>
      "{handler.label} is {handler.height} cm tall, and is relying on {kennel.name} at eight stops. "
      if @is_next_solo {
        "You can only watch, and the trainer will meet them at the finish."
      } else {
        "You can only watch, and the trainer will be right behind them."
      }
    </p>
    <p>"A day is walked only once, and goes in her record as she sets off."</p>
  </section>
}

view SetOffButton() {
  <button class="primary" on.click={set_off()}>
    <Icon name={icons.paw_print}/>"Set off on day {@next_day}"
  </button>
}

view OpenDay(edit day: Day, on.rehearse: Plan) {
  live title = title_of(@day.number, @day.is_solo)

  fn rehearse(layout: Plan) {
    on.rehearse(layout)
    close_report()
  }

  <Watching watched={edit @day.watched} walk_title={@title} report_title={@title}>
    view buttons() {
      <button class="ghost" on.click={close_report()}>"Close the report"</button>
      <RehearseButton watched={@day.watched} on.rehearse={rehearse(value)}/>
      if @can_work { <SetOffButton/> }
    }
    if @is_gold_day { <Celebration/> } else { <Verdict day={@day}/> }
  </Watching>
}

view Verdict(day: Day) {
  handler = handler_on(day.number).label
  (title, remark) = match day.watched.grade() {
    :honors => ("A good day", "She got {handler} home without a single mistake.")
    :pass => ("A good day", "She kept {handler} safe, with just one detour.")
    :too_wary => ("Safe, but very late", "{handler} needs a dog who sometimes says yes.")
    :unsafe => ("A close shave", "{handler} is fine, but only thanks to the trainer.")
  }

  <section class="panel verdict">
    <h2 class="headline">{title}</h2>
    <p>{remark}</p>
  </section>
}

view Celebration() {
  <section class="panel verdict celebration">
    <h2 class="headline">"{kennel.name} earns the gold harness"</h2>
    <p>"That's three good days in a row, and it's hers to keep."</p>
  </section>
}

view NotYet() {
  <section class="panel">
    <h2>"{kennel.name} must graduate first"</h2>
    <p>
      "Amara, Wen and Otis are waiting for a dog with a diploma. A pass at Graduation earns one."
    </p>
  </section>
}

view Certificate(diploma: Diploma) {
  <section class="panel verdict diploma">
    <small>"The School of Intelligent Disobedience"</small>
    <h2 class="headline">
      if diploma == :honors { "Diploma with honors" } else { "Diploma" }
    </h2>
    <p>"Awarded to {kennel.name}, who knows when to say no."</p>
  </section>
}
