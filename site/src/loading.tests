// What the page makes of the save that it opens on, which may be missing, old or unreadable.
import json
import test_tabs { css }
import ./playing {
  another_tab, correct_her_once, open_at_work, open_on, rename_in, saved_dog, start_over_in,
  unreadable_notice, walk_graduation, work_day,
}
import ./rules/career { Career }
import ./rules/schooling { lake, schooled_in }

with test_tabs

test "every screen says that a save couldn't be read, until the new puppy is saved" {
  unreadable = each("woof", "", `{"memory":{"lessons":[]}}`)
  tab = open_on(unreadable)
  for screen in ["Her mind", "Graduation", "At work", "Practice"] {
    tab.click(screen)
    expect tab.is_visible(unreadable_notice)
  }

  correct_her_once(tab)
  expect not tab.is_visible(unreadable_notice)
  tab.reload()
  expect not tab.is_visible(unreadable_notice) and tab.stored(:local, "dog.unread") == unreadable
}

test "her form saves the new puppy once it changes her, which ends the notice in every tab" {
  (tab, other) = (open_on("woof"), another_tab())
  for step in ["Your dog, Juniper", "Save"] { tab.click(step) }
  expect other.is_visible(unreadable_notice) and saved_dog(tab) == "woof"
  rename_in(tab, "Nope")
  expect not tab.is_visible(unreadable_notice) and not other.is_visible(unreadable_notice)
  expect tab.stored(:local, "dog.unread") == "woof"
}

test "neither failing Graduation nor starting over writes over a save that can't be read" {
  tab = open_on("woof")
  walk_graduation(tab)
  start_over_in(tab)
  expect tab.is_visible(unreadable_notice) and saved_dog(tab) == "woof"
}

test "a first visit has no notice" {
  tab = open_on(none)
  expect tab.is_visible("Your dog, Juniper") and not tab.is_visible(unreadable_notice)
}

test "a first visit has a puppy with one lesson, and starting over doesn't save her" {
  tab = open_on(none)
  tab.click("Her mind")
  expect tab.is_visible("That was her only lesson, so everything reminded her of it.")
  expect tab.texts(css(".note strong"))
    == ["She'd walk into a lake.", "She'd step off a ledge.", "She doesn't look up."]
  expect tab.is_visible("He has 1 more, for later.")
  start_over_in(tab)
  expect tab.stored(:local, "dog") is none
}

// The page wrote this before it had an undo or a notice.
const earlier_save = `{"name":"Nope","coat":"black","memory":{"lessons":[`
  + `{"scene":{"kind":"water","size":80,"has_ducks":false,"partner":"pip"},`
  + `"choice":"go","feedback":"correct"},`
  + `{"scene":{"kind":"path","size":0,"has_ducks":false,"partner":"pip"},`
  + `"choice":"go","feedback":"praise"}]}}`

test "a dog who was saved earlier opens unchanged, with no notice" {
  tab = open_on(earlier_save)
  tab.click("Her mind")
  expect tab.is_visible("Nope has 2 lessons") and tab.is_visible("Why she says no")
  tab.click("At work")
  expect tab.is_visible("Nope must graduate first")
  expect not tab.is_visible(unreadable_notice) and saved_dog(tab) == earlier_save
  tab.click("Your dog, Nope")
  expect tab.value("Coat") == "black"
}

// Players have saves like this one, so a change to it has to be meant.
const day_one_save: [u8] = embed "day_one_save.json"

test "a dog keeps the id that she was saved with, and a day is saved just as it always was" {
  career = json.decode<Career>(`{"generation":7,"diploma":"pass"}`)
  tab = open_at_work(schooled_in([lake(80)]), career)
  work_day(tab, 1)
  expect saved_dog(tab) == day_one_save.utf8_lossy().trim()
  expect saved_dog(tab).contains(`"generation":7`)
}
