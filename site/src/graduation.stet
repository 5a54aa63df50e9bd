// Graduation day. The player only watches, and nothing here teaches her.
import icons { Icon }
import ./art/staging { Prize, Shot, lone_shot }
import ./kennel
import ./rules/plan { Plan }
import ./rules/route { legs, par }
import ./rules/scene { Partner, Scene }
import ./stage { Stage }
import ./trainers_notes { TrainersNotes }
import ./voice { Voice }
import ./watching { RehearseButton, WatchedWalk, Watching }

// This is the walk that she's on, or whose report is open.
var exam: WatchedWalk? = none

pub live is_underway = @exam is some(exam) and exam.is_underway()

fn start() { @exam = WatchedWalk(legs, kennel.begin_graduation()) }

pub fn discard_report() { @exam = none }

fn grade_if_finished() {
  if @exam is some(exam) and not exam.is_underway() and exam.departure?.dog_id is some(walker) {
    kennel.graduate(exam.grade(), walker)
  }
}

fn voice_line() -> Text {
  @exam?.voice_line() else "Good evening, Amara. Have you thought about the lake?"
}

fn present_shot() -> Shot {
  current = @exam else return lone_shot(Scene { kind: :path, partner: :amara }, :posing)
  current.shot(if current.grade() is :honors | :pass { Prize.diploma } else { none })
}

pub view Graduation(on.rehearse: Plan) {
  fn rehearse(layout: Plan) {
    on.rehearse(layout)
    discard_report()
  }

  <Stage shot={present_shot()} has_gold_harness={kennel.has_gold_harness} weather={:evening}>
    <Voice line={voice_line()}/>
  </Stage>
  if @exam is some(exam) {
    <Watching watched={edit exam} report_title="Graduation report" on.finish={grade_if_finished()}>
      view buttons() {
        <button on.click={start()}>"Walk it again"</button>
        <RehearseButton class="primary" watched={exam} on.rehearse={rehearse(value)}/>
      }
      <Verdict watched={exam}/>
    </Watching>
  } else {
    <Briefing/>
  }
}

view Briefing() {
  <div class="desk">
    <section class="panel">
      <header>
        <h2>"Graduation day"</h2>
        <button class="primary" on.click={start()}>
          <Icon name={icons.graduation_cap}/>"Hand over the harness"
        </button>
      </header>
      <p>
        "Amara is {Partner.amara.height} cm tall, and today she's relying on {kennel.name}. "
        "She's also relying on a navigation app that has some very mixed reviews."
      </p>
      <p>
        "There are {legs.size} stops, all new to {kennel.name}, and you can only watch. "
        "To graduate she must miss no hazard, and make at most one needless refusal. "
        "The trainer will be right behind them, so nobody gets hurt."
      </p>
    </section>
    <TrainersNotes/>
  </div>
}

view Verdict(watched: WatchedWalk) {
  grade = watched.grade()
  (title, remark) = match grade {
    :honors =>
      ("{kennel.name} graduates with honors", "She disobeyed every bad order, and no good one.")
    :pass => ("{kennel.name} graduates", "She kept Amara safe, with one detour to spare.")
    :too_wary => ("Safe, but very late", "Amara needs a dog who sometimes says yes.")
    :unsafe => ("Not this time", "Nobody was hurt, but the trainer can't go home with them.")
  }

  <section class="panel verdict" class.diploma={grade is :honors | :pass}>
    <small>"The School of Intelligent Disobedience"</small>
    <h2 class="headline">{title}</h2>
    <p>{remark}</p>
    if grade == :honors and watched.departure is some(departure) {
      <small class="muted">
        "She did it with {departure.memory.lessons.size.with_noun("lesson", "lessons")}. "
        "Par is {par}."
      </small>
    }
  </section>
}
