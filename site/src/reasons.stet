// Shows which lessons made a decision, and how much each one counted.
import ./rules/decision { Decision }
import ./rules/memory { Choice }
import ./thumbnail { Thumbnail }
import ./words

pub view ChoiceTag(choice: Choice) {
  <span class="tag says-{choice.name}">{words.choice_label(choice)}</span>
}

// `waiting_text` stands in while there's no decision to explain.
pub view Reasons(decision: Decision?, waiting_text: Str = "") {
  <section class="panel" id="reasons" aria-label="Her reasons">
    if decision is some(made) {
      <Vote decision={made}/>
    } else {
      <h2>"What's she thinking?"</h2>
      <p class="muted">{waiting_text}</p>
    }
  </section>
}

view Vote(decision: Decision) {
  choice = decision.choice()

  <header>
    <h2>
      if choice == :go { "Why she says OK" } else { "Why she says no" }
    </h2>
    <small class="muted">"Looking teaches her nothing"</small>
  </header>
  <ol>
    for rank, reason in decision.reasons key rank {
      lesson = reason.lesson
      percent = decision.percent(reason.pull)
      <li class="reason" class.outvoted={lesson.moral() != choice}>
        <Thumbnail scene={lesson.scene}/>
        <div class="lesson">
          <strong>{words.scene_name(lesson.scene)}</strong>
          <small>{words.particulars(lesson.scene)}</small>
          <small class="muted">{words.story_of(lesson)}</small>
        </div>
        <div class="pull">
          <ChoiceTag choice={lesson.moral()}/>
          <b>
            if percent == 0 { "<1%" } else { "{percent}%" }
          </b>
          <div class="bar">
            <div class="toward-{lesson.moral().name}" style.width="{percent}%"></div>
          </div>
        </div>
      </li>
    }
  </ol>
  <small class="muted">
    if decision.reasons.size == 1 {
      "That was her only lesson, so everything reminded her of it."
    } else if decision.pull_toward(:go) == decision.pull_toward(:refuse) {
      "The vote is tied, and when in doubt she stops."
    } else {
      "Her closest lessons vote. The closer, the louder."
    }
  </small>
}
