// What the page makes of the save that it opens on, which may be missing, old or unreadable.
import test_tabs
import ./playing {
  another_tab, correct_her_once, open_on, rename_in, saved_dog, start_over_in, unreadable_notice,
  walk_graduation,
}

with test_tabs

test "every screen says that a save couldn't be read, until the new puppy is saved" {
  unreadable = each("woof", "", `{"memory":{"lessons":[]}}`)
  tab = open_on(unreadable)
  for screen in ["Her mind", "Graduation", "At work", "Practice"] {
    tab.click(screen)
    expect tab.is_visible(unreadable_notice)
  }

  correct_her_once(tab)
  expect not tab.is_visible(unreadable_notice)
  tab.reload()
  expect not tab.is_visible(unreadable_notice) and tab.stored(:local, "dog.unread") == unreadable
}

test "her form saves the new puppy once it changes her, which ends the notice in every tab" {
  (tab, other) = (open_on("woof"), another_tab())
  for step in ["Your dog, Juniper", "Save"] { tab.click(step) }
  expect other.is_visible(unreadable_notice) and saved_dog(tab) == "woof"
  rename_in(tab, "Nope")
  expect not tab.is_visible(unreadable_notice) and not other.is_visible(unreadable_notice)
  expect tab.stored(:local, "dog.unread") == "woof"
}

test "neither failing Graduation nor starting over writes over a save that can't be read" {
  tab = open_on("woof")
  walk_graduation(tab)
  start_over_in(tab)
  expect tab.is_visible(unreadable_notice) and saved_dog(tab) == "woof"
}

test "a first visit has no notice" {
  tab = open_on(none)
  expect tab.is_visible("Your dog, Juniper") and not tab.is_visible(unreadable_notice)
}

// The page wrote this before it had an undo or a notice.
const earlier_save = `{"name":"Nope","coat":"black","memory":{"lessons":[`
  + `{"scene":{"kind":"water","size":80,"has_ducks":false,"partner":"pip"},`
  + `"choice":"go","feedback":"correct"},`
  + `{"scene":{"kind":"path","size":0,"has_ducks":false,"partner":"pip"},`
  + `"choice":"go","feedback":"praise"}]}}`

test "a dog who was saved earlier opens unchanged, with no notice" {
  tab = open_on(earlier_save)
  tab.click("Her mind")
  expect tab.is_visible("Nope has 2 lessons") and tab.is_visible("Why she says no")
  tab.click("At work")
  expect tab.is_visible("Nope must graduate first")
  expect not tab.is_visible(unreadable_notice) and saved_dog(tab) == earlier_save
  tab.click("Your dog, Nope")
  expect tab.value("Coat") == "black"
}
