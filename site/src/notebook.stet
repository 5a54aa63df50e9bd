// The table of every lesson that she has.
import fields
import icons { Icon }
import extra/data_table
import ./kennel
import ./reasons { ChoiceTag }
import ./rules/memory { Choice, Lesson }
import ./thumbnail { Thumbnail }
import ./words

data Entry { lesson: Lesson, scene: Text, story: Text, moral: Choice }
Entry is fields.Fields

fn entry_for(lesson: Lesson) -> Entry {
  Entry {
    lesson,
    scene: words.describe(lesson.scene),
    story: words.story_of(lesson),
    moral: lesson.moral(),
  }
}

pub view Notebook() {
  live entries = kennel.learned.lessons.map(entry_for)
  live columns = [
    data_table.column("scene", "Scene", cell_class: "wrap"),
    data_table.column("story", "She was"),
    data_table.column("moral", "So she says"),
    data_table.actions_column("Forget"),
  ]
  live lessons = data_table.table(@entries, entry => entry.scene, @columns, is_paged: false)

  <section class="panel notebook">
    <header>
      <h2>"{kennel.name} has {@entries.size.with_noun("lesson", "lessons")}"</h2>
      <UndoOffer/>
    </header>
    <data_table.Table table={@lessons} label="Her lessons" style.max-height="26rem">
      view cell(entry, field) {
        match field {
          "scene" => <div class="scene"><Thumbnail scene={entry.lesson.scene}/>{entry.scene}</div>
          "story" => "{entry.story}"
          "moral" => <ChoiceTag choice={entry.moral}/>
          else => <ForgetButton entry={entry} is_last={@entries.size == 1}/>
        }
      }
    </data_table.Table>
  </section>
}

view ForgetButton(entry: Entry, is_last: Bool) {
  fn forget() {
    kennel.forget(entry.lesson)
    Window.scroll_into_view("undo-offer")
  }

  <button
    class="small ghost icon"
    title="Forget this lesson"
    aria-label="Forget {entry.scene}"
    disabled={is_last}
    on.click={forget()}
  >
    <Icon name={icons.eraser}/>
  </button>
}

// This stays when it's empty, so that a screen reader hears the offer come, and keeps its place
// when the button goes.
view UndoOffer() {
  <div id="undo-offer" class="offer" role="status" tabindex="-1">
    if kennel.forgotten is some(lesson) {
      <p>"Forgotten: " <strong>{words.describe(lesson.scene)}</strong></p>
      <button class="small" on.click={kennel.undo_forget()}>
        <Icon name={icons.undo_2}/>"Undo"
      </button>
    }
  </div>
}
