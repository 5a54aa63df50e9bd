import widgets/dialog
import widgets/shortcuts
import widgets/tabs
import ./graduation { Graduation }
import ./kennel
import ./mind { Mind }
import ./name_tag { NameTag }
import ./notebook
import ./practice { Practice }
import ./rules/career { Career }
import ./rules/memory { Memory }
import ./rules/plan { Plan, first_plan }
import ./rules/walk { Walk }
import ./speech { BrowserSpeech, Speech }
import ./voice
import ./work { Work }

with Speech = BrowserSpeech {}

// Inspecting a decision never teaches her anything. On every screen, the only lesson that can be
// saved is the one that came of praising or correcting her on a walk.
claim before kennel.teach(lesson) { Walk.answer returned some(lesson) }
claim before Memory.teach(_, lesson) { Walk.answer returned some(lesson) }

// Only the three buttons under a walk, and their keys, can answer her.
claim never uses Walk.answer except [practice.give]
claim never uses practice.give except [practice.ReplyButton, press]

// Nor does inspecting erase anything. Only a lesson's own button in the notebook erases it.
claim never uses Memory.forget except [kennel.forget]
claim never uses kennel.forget except [notebook.ForgetButton]

// Only the notebook's Undo button brings a lesson back, and only to the dog who forgot it.
claim never uses Memory.undo except [kennel.Pupil.undo]
claim never uses kennel.Pupil.undo except [kennel.undo_forget]
claim never uses kennel.undo_forget except [notebook.UndoOffer]

claim never uses Storage.set except [
  kennel.teach,
  kennel.forget,
  kennel.undo_forget,
  kennel.start_over,
  kennel.restyle,
  kennel.graduate,
  kennel.begin_day,
]

claim before kennel.start_over() { dialog.confirm returned true }

// Only the end of Graduation gives her a diploma, and only starting over takes it away. The
// kennel also makes a puppy when it finds no dog.
claim never uses Career.graduate except [graduation.grade_if_finished]
claim never uses Career.for_puppy except [kennel.start_over, kennel.dog_to_change]

// Only setting off adds a day to her record.
claim never uses Career.work except [work.SetOffButton]

// Nothing speaks but the view that has the button to silence it.
claim never uses Speech.say except [voice.Voice]

table Screen | label: Str {
  practice   | "Practice"
  mind       | "Her mind"
  graduation | "Graduation"
  work       | "At work"
}

var screen = Screen.practice
var listener = shortcuts.Listener()

// Nobody can slip off to change her lessons in the middle of Graduation or a day's work.
live is_watching = graduation.is_underway or work.is_underway

live closed_screens =
  Screen.all.filter(other => @is_watching and other != @screen).map(other => Int(other))

fn press(key: KeyEvent) {
  // A walk may be waiting behind another screen, where a stray key mustn't answer it.
  if @screen != :practice { return }

  // A key that's held down would answer each choice before the player had seen it.
  if key.repeat { return }
  if @listener.press(key, practice.commands()) is some(reply) { practice.give(reply) }
}

fn rehearse(layout: Plan) {
  practice.lay_out(layout)
  @screen = :practice
}

action start_over() {
  skip if running

  is_sure = await dialog.confirm(
    "Erase her lessons?",
    detail: "She'll know only that forward means forward. "
      + "Your layout, any walk and any report will go too. "
      + "So will her diploma and her working days.",
    accept: "Erase them",
    decline: "Keep them",
    is_destructive: true,
  )
  if not is_sure { return }
  kennel.start_over()
  graduation.discard_report()
  practice.lay_out(first_plan())
}

view Page() {
  <main class="light" on.keydown={press(event)}>
    <header class="masthead">
      <h1>"The Dog Who Says " <em>"No"</em></h1>
      <tabs.Tabs
        id="screens"
        aria-label="Screens"
        items={Screen.all}
        disabled={@closed_screens}
        selected={@screen}
        on.select={@screen = value}
      >
        view label(item) { {item.label} }
      </tabs.Tabs>
      <NameTag is_disabled={@is_watching} on.start_over={start_over()}/>
    </header>
    if kennel.is_unreadable {
      <p class="alert warning unreadable" role="alert">
        "Your saved dog couldn't be read, so this is a new puppy."
      </p>
    }
    <tabs.Panel id="screens">
      match @screen {
        :practice => <Practice/>
        :mind => <Mind/>
        :graduation => <Graduation on.rehearse={rehearse(value)}/>
        :work => <Work on.rehearse={rehearse(value)}/>
      }
    </tabs.Panel>
    if kennel.warns_of_unsaved {
      <div class="alert warning unsaved" role="alert">
        <p>"Your changes couldn't be saved on this device."</p>
        <button class="link" on.click={kennel.dismiss_warning()}>"Dismiss"</button>
      </div>
    }
    <dialog.ConfirmDialog/>
  </main>
}
