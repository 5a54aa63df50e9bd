import test_tabs { BrowserTab, css, wait }
import ./playing {
  another_tab, open_on, open_with, rename_in, saved_dog, saved_lessons, start_graduation,
  start_over_in, unsaved, walk_graduation,
}
import ./rules/schooling { fully_schooled, lake, schooled_in }

with test_tabs

const notice = "Your saved dog couldn't be read, so this is a new puppy."

fn correct_her_once(tab: BrowserTab) {
  tab.click("Start the walk")
  wait(2s)
  tab.click("Correct")
}

test "every screen says that a save couldn't be read, until the new puppy is saved" {
  unreadable = each("woof", "", `{"memory":{"lessons":[]}}`)
  tab = open_on(unreadable)
  for screen in ["Her mind", "Graduation", "At work", "Practice"] {
    tab.click(screen)
    expect tab.is_visible(notice)
  }

  correct_her_once(tab)
  expect not tab.is_visible(notice)
  tab.reload()
  expect not tab.is_visible(notice) and tab.stored(:local, "dog.unread") == unreadable
}

test "her form saves the new puppy once it changes her, which ends the notice in every tab" {
  (tab, other) = (open_on("woof"), another_tab())
  for step in ["Your dog, Juniper", "Save"] { tab.click(step) }
  expect other.is_visible(notice) and saved_dog(tab) == "woof"
  rename_in(tab, "Nope")
  expect not tab.is_visible(notice) and not other.is_visible(notice)
  expect tab.stored(:local, "dog.unread") == "woof"
}

test "the notice stays while there's no room to save the new puppy" {
  tab = open_on("woof")
  tab.set_storage_full(true)
  correct_her_once(tab)
  expect tab.is_visible(notice) and saved_dog(tab) == "woof"
}

test "neither failing Graduation nor starting over writes over a save that can't be read" {
  tab = open_on("woof")
  walk_graduation(tab)
  start_over_in(tab)
  expect tab.is_visible(notice) and saved_dog(tab) == "woof"
}

test "starting over erases even a lesson that there was no room to save" {
  tab = open_on(none)
  tab.set_storage_full(true)
  correct_her_once(tab)
  tab.click("Her mind")
  expect tab.is_visible("Juniper has 2 lessons")
  walk_graduation(tab)
  tab.click("Her mind")
  expect tab.is_visible("Juniper has 2 lessons")
  start_over_in(tab)
  expect tab.is_visible("Juniper has 1 lesson")
}

fn answer_next_stop(tab: BrowserTab, reply: Str) {
  wait(5s)
  tab.click(reply)
}

// The lake's lesson is saved, the puddle's isn't, and the storage is still full.
fn after_a_failed_lesson() -> BrowserTab {
  tab = open_on(none)
  correct_her_once(tab)
  tab.set_storage_full(true)
  answer_next_stop(tab, "Correct")
  expect tab.is_visible(unsaved)
  tab.click("Dismiss")
  expect not tab.is_visible(unsaved)
  tab
}

test "once there's room, her later lessons are saved, on top of what another tab has saved" {
  set_time_limit(120s)
  (is_renamed, tag, kinds) = each(
    (true, "Bo 4 lessons", "branch curb water path"),
    (false, "Juniper 5 lessons", "branch curb puddle water path"),
  )
  tab = after_a_failed_lesson()
  tab.set_storage_full(false)
  if is_renamed { rename_in(another_tab(), "Bo") }
  for reply in ["Praise", "Correct"] { answer_next_stop(tab, reply) }
  expect tab.texts(css(".name-tag")) == [tag] and not tab.is_visible(unsaved)
  tab.reload()
  expect tab.texts(css(".name-tag")) == [tag]
  expect saved_lessons(tab).map(lesson => lesson.scene.kind.name).join(" ") == kinds
}

test "a second lesson that can't be saved brings back a warning that was dismissed" {
  tab = after_a_failed_lesson()
  answer_next_stop(tab, "Praise")
  expect tab.is_visible(unsaved)
}

test "a puppy who comes of cleared storage doesn't get the diploma of the dog who was walking" {
  tab = open_with(fully_schooled())
  start_graduation(tab)
  correct_her_once(open_on(none))
  tab.click("Skip to the report")
  tab.reload()
  tab.click("At work")
  expect tab.texts(css(".name-tag")) == ["Juniper 2 lessons"]
  expect tab.is_visible("Juniper must graduate first")
}

// Without the lake, she has just the lesson that a new puppy has.
fn without_the_lake() -> BrowserTab {
  tab = open_with(schooled_in([lake(80)]))
  for step in ["Her mind", "Forget Open water, 80 cm deep"] { tab.click(step) }
  expect tab.is_visible("Undo")
  tab
}

test "starting over in another tab ends the offer of Undo" {
  tab = without_the_lake()
  start_over_in(another_tab())
  expect not tab.is_visible("Undo") and tab.is_visible("Juniper has 1 lesson")
}

test "Undo gives nothing to a new puppy that its tab hadn't heard of" {
  tab = without_the_lake()
  puppy = each(none, "woof", `{"career":{"generation":1}}`)
  tab.store(:local, "dog", puppy, is_heard: false)
  tab.click("Undo")
  expect tab.is_visible("Juniper has 1 lesson") and tab.stored(:local, "dog") == puppy
}

test "a first visit has no notice" {
  tab = open_on(none)
  expect tab.is_visible("Your dog, Juniper") and not tab.is_visible(notice)
}

// The page wrote this before it had an undo or a notice.
const earlier_save = `{"name":"Nope","coat":"black","memory":{"lessons":[`
  + `{"scene":{"kind":"water","size":80,"has_ducks":false,"partner":"pip"},`
  + `"choice":"go","feedback":"correct"},`
  + `{"scene":{"kind":"path","size":0,"has_ducks":false,"partner":"pip"},`
  + `"choice":"go","feedback":"praise"}]}}`

test "a dog who was saved earlier opens unchanged, with no notice" {
  tab = open_on(earlier_save)
  tab.click("Her mind")
  expect tab.is_visible("Nope has 2 lessons") and tab.is_visible("Why she says no")
  tab.click("At work")
  expect tab.is_visible("Nope must graduate first")
  expect not tab.is_visible(notice) and saved_dog(tab) == earlier_save
  tab.click("Your dog, Nope")
  expect tab.value("Coat") == "black"
}
