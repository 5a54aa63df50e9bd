// Practice walks, which are the only place where she's taught anything.
import icons { Icon }
import widgets/shortcuts { Command }
import ./art/staging { Shot, lone_shot }
import ./commentary { Commentary, StopHeading }
import ./kennel
import ./planner { Planner }
import ./reasons { Reasons }
import ./report_card { ReportCard, shot_for }
import ./rules/memory { Feedback, Lesson, Memory, puppy_school }
import ./rules/plan { Plan, first_plan }
import ./rules/scene { Scene }
import ./rules/walk { Walk }
import ./stage { Stage }
import ./trainers_notes { TrainersNotes }
import ./words

pub table Reply | label: Str    | feedback: Feedback? | keys: shortcuts.Keys {
  praise        | "Praise"      | Feedback.praise     | "p"
  correct       | "Correct"     | Feedback.correct    | "c"
  silence       | "Say nothing" | none                | "n"
}

var layout = first_plan()
var outing: Walk? = none
var inspected: Size? = none

// While a walk is being laid out, the party poses at the selected stop.
live preview = match @layout.selected_position() {
  some(position) => Shot { stops: @layout.scenes(), position, beat: :posing }
  none => lone_shot(Scene { kind: :path, partner: @layout.partner }, :posing)
}

pub fn commands() -> List<Command<Reply>> {
  Reply.all.map(reply => Command { id: reply, label: reply.label, keys: reply.keys })
}

// Replaces the layout, and ends any walk that was using the old one.
pub fn lay_out(take next: Plan) {
  @layout = next
  @outing = none
}

fn start() {
  if @layout.stops.is_empty() { return }
  @outing = Walk(@layout.scenes())
  @inspected = none
}

fn advance() {
  memory = kennel.learned
  if edit @outing is some(outing) { outing.advance(memory) }
}

spec fn is_lesson_of(lesson: Lesson, walk: Walk, reply: Reply) -> Bool {
  walk.decision() is some(made)
    and (lesson.scene, lesson.choice) == (made.scene, made.choice())
    and (lesson.feedback == :praise) == (reply == :praise)
}

pub fn give(reply: Reply) {
  // Praise and correction both teach her, about the very choice that she's waiting on.
  claim if old @outing is some(walk) and walk.phase == :waiting and reply != :silence {
    any Memory.teach(_, lesson) returned _ { is_lesson_of(lesson, walk, reply) }
  }

  if @outing?.phase != :waiting { return }
  feedback = reply.feedback else return advance()
  if edit @outing is some(outing) and outing.answer(feedback) is some(lesson) {
    kennel.teach(lesson)
  }
}

pub view Practice() {
  <Stage
    shot={@outing.map(outing => shot_for(outing, @inspected)) else @preview}
    has_gold_harness={kennel.has_gold_harness}
  >
    if @outing is none and kennel.learned.lessons == [puppy_school] { <Welcome/> }
  </Stage>
  match @outing {
    some(outing) if outing.phase == :finished => <Debrief outing={outing}/>
    some(outing) => <Walking outing={outing}/>
    none => <Planner layout={edit @layout} on.start={start()}/>
  }
}

view Welcome() {
  <div class="caption">
    <strong>"This is {kennel.name}. She'll do anything she's told, which is the problem."</strong>
    <p>
      "A guide dog has to know when to disobey. "
      "Start the walk, and praise or correct each choice that she makes."
    </p>
  </div>
}

view Debrief(outing: Walk) {
  <ReportCard title="How the walk went" outing={outing} inspected={edit @inspected}>
    view buttons() {
      <button on.click={start()}>"Walk it again"</button>
      <button class="primary" on.click={@outing = none}>"Lay out another"</button>
    }
    <TrainersNotes/>
  </ReportCard>
}

view Walking(outing: Walk) {
  // She walks by herself, but waits at each choice for as long as the player likes.
  task keep_walking {
    run while outing.phase is :approaching | :leaving
    restart on outing.phase

    await sleep(if outing.phase == :leaving { staging.leaving_time } else { staging.approach_time })
    advance()
  }

  <div class="desk">
    <section class="panel">
      <StopHeading outing={outing}/>
      <Commentary decision={outing.decision()}/>
      <div class="replies">
        for reply in Reply.all { <ReplyButton reply={reply} outing={outing}/> }
      </div>
      <footer><button class="small ghost" on.click={@outing = none}>"End the walk"</button></footer>
    </section>
    <Reasons
      decision={outing.decision()}
      waiting_text="When she makes up her mind, the lessons that decided it will show here."
    />
  </div>
}

// It's never truly disabled, so that it keeps the focus from one stop to the next.
view ReplyButton(reply: Reply, outing: Walk) {
  was_given = outing.phase == :leaving and outing.feedback == reply.feedback

  <button
    class="plain reply reply-{reply.name}"
    class.given={was_given}
    aria-label={reply.label}
    aria-disabled={outing.phase != :waiting}
    on.click={give(reply)}
  >
    <strong>
      <Icon
        name={match reply {
          :praise => icons.heart
          :correct => icons.hand
          :silence => icons.footprints
        }}
      />
      {reply.label}
      <shortcuts.KeyCaps keys={reply.keys}/>
    </strong>
    <small>
      if outing.decision() is some(made) {
        if reply.feedback is some(feedback) {
          lesson = Lesson { scene: made.scene, choice: made.choice(), feedback }
          "She learns to {words.advice(lesson.moral())} here."
        } else {
          "She learns nothing."
        }
      }
    </small>
  </button>
}
