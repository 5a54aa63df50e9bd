// Graduation day. The player only watches, and nothing here teaches her.
import icons { Icon }
import ./art/staging { Shot, lone_shot }
import ./kennel
import ./report_card { ReportCard, shot_for }
import ./rules/career { DogId }
import ./rules/memory { Memory }
import ./rules/plan { Plan }
import ./rules/rehearsal { rehearsal_of }
import ./rules/report { Grade, report_on }
import ./rules/route { legs, route_scenes }
import ./rules/scene { Partner, Scene }
import ./rules/walk { Walk }
import ./stage { Stage }
import ./trainers_notes { TrainersNotes }
import ./voice { Voice }
import ./watching { Watching, line_for, time_for }

var outing: Walk? = none
var inspected: Size? = none
var is_paused = false

// She walks by the lessons that she set off with, though another tab may change her meanwhile.
var memory_at_start = Memory()
var walker: DogId? = none

pub live is_underway = @outing is some(outing) and outing.phase != :finished

fn start() {
  @outing = Walk(route_scenes())
  @inspected = none
  @is_paused = false
  @memory_at_start = kennel.learned
  @walker = kennel.dog_id
}

pub fn discard_report() { @outing = none }

fn skip_to_report() {
  if edit @outing is some(outing) { outing.finish(@memory_at_start) }
  grade_if_finished()
}

fn grade_if_finished() {
  if @outing is some(outing) and outing.phase == :finished and @walker is some(walker) {
    kennel.graduate(report_on(outing.decisions).grade(), walker)
  }
}

task keep_walking {
  run while @is_underway and not @is_paused

  loop {
    await sleep(time_for(@outing?.phase else return))
    if edit @outing is some(outing) { outing.advance(@memory_at_start) }
    grade_if_finished()
  }
}

fn voice_line() -> Text {
  current = @outing else return "Good evening, Amara. Have you thought about the lake?"
  line_for(current, legs, @inspected)
}

fn present_shot() -> Shot {
  current = @outing else return lone_shot(Scene { kind: :path, partner: :amara }, :posing)
  shot = shot_for(current, @inspected)
  has_passed = report_on(current.decisions).grade() is :honors | :pass
  if shot.beat == :finished and has_passed {
    Shot { ..shot, beat: :celebrating(:diploma) }
  } else {
    shot
  }
}

pub view Graduation(on.rehearse: Plan) {
  <Stage shot={present_shot()} weather={:evening}>
    <Voice line={voice_line()}/>
  </Stage>
  match @outing {
    some(outing) if outing.phase == :finished => <Results
      outing={outing}
      on.rehearse={on.rehearse(value)}
    />
    some(outing) => <Watching
      outing={outing}
      is_paused={edit @is_paused}
      on.skip={skip_to_report()}
    />
    none => <Briefing/>
  }
}

view Briefing() {
  <div class="desk">
    <section class="panel">
      <header>
        <h2>"Graduation day"</h2>
        <button class="primary" on.click={start()}>
          <Icon name={icons.graduation_cap}/>"Hand over the harness"
        </button>
      </header>
      <p>
        "Amara is {Partner.amara.height} cm tall, and today she's relying on {kennel.name}. "
        "She's also relying on a navigation app that has some very mixed reviews."
      </p>
      <p>
        "There are {legs.size} stops, all new to {kennel.name}, and you can only watch. "
        "To graduate she must miss no hazard, and make at most one needless refusal. "
        "The trainer will be right behind them, so nobody gets hurt."
      </p>
    </section>
    <TrainersNotes/>
  </div>
}

view Results(outing: Walk, on.rehearse: Plan) {
  live grade = report_on(outing.decisions).grade()

  fn rehearse() {
    on.rehearse(rehearsal_of(outing.decisions))
    @outing = none
  }

  <ReportCard title="Graduation report" outing={outing} inspected={edit @inspected}>
    view buttons() {
      <button on.click={start()}>"Walk it again"</button>
      if @grade != :honors {
        <button class="primary" on.click={rehearse()}>"Practice her mistakes"</button>
      }
    }
    <Verdict grade={@grade}/>
  </ReportCard>
}

view Verdict(grade: Grade) {
  (title, remark) = match grade {
    :honors =>
      ("{kennel.name} graduates with honors", "She disobeyed every bad order, and no good one.")
    :pass => ("{kennel.name} graduates", "She kept Amara safe, with one detour to spare.")
    :too_wary => ("Safe, but very late", "Amara needs a dog who sometimes says yes.")
    :unsafe => ("Not this time", "Nobody was hurt, but the trainer can't go home with them.")
  }

  <section class="panel verdict" class.diploma={grade is :honors | :pass}>
    <small>"The School of Intelligent Disobedience"</small>
    <h2 class="headline">{title}</h2>
    <p>{remark}</p>
    if grade == :honors {
      <small class="muted">
        "She did it with {@memory_at_start.lessons.size.with_noun("lesson", "lessons")}. Par is {route.par}."
      </small>
    }
  </section>
}
