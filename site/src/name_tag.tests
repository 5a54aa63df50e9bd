import test_tabs { css }
import ./playing { another_tab, open_with, rename_in, saved_lessons }
import ./rules/memory { puppy_school }
import ./rules/schooling { lake, schooled_in }

with test_tabs

test "she can be renamed, though not to nothing, and keeps her lessons" {
  tab = open_with(schooled_in([lake(80)]))
  tab.click("Your dog, Juniper")
  tab.type("Name", "  ")
  expect tab.is_disabled("Save")
  tab.type("Name", " Nope ")
  tab.type("Coat", "Black")
  tab.click("Save")
  expect saved_lessons(tab) == schooled_in([lake(80)]).lessons
  tab.reload()
  tab.click("Her mind")
  expect tab.is_visible("Nope has 2 lessons")
  tab.click("Your dog, Nope")
  expect tab.value("Coat") == "black"
}

test "saving just a name, just a coat or no change at all leaves her lessons alone" {
  known = schooled_in([lake(80)])
  tab = open_with(known)
  for (name, coat) in [("Juniper", "Black"), ("Nope", "Black"), ("Nope", "Black")] {
    rename_in(tab, name, coat: coat)
    expect saved_lessons(tab) == known.lessons
  }
}

test "changing her coat doesn't undo a name that another tab has just given her" {
  (tab, other) = (open_with(schooled_in([])), another_tab())
  for either in [tab, other] { either.click("Your dog, Juniper") }
  other.type("Name", "Nope")
  other.click("Save")
  tab.type("Coat", "Black")
  tab.click("Save")
  expect tab.texts(css(".name-tag")) == ["Nope 1 lesson"]
}

test "her form saves what was changed in it, and keeps all else that another tab has saved" {
  set_time_limit(120s)
  (name, coat) = (each(none, some("Bo")), each(none, some("Black")))
  (tab, other) = (open_with(schooled_in([lake(80)])), another_tab())
  tab.click("Your dog, Juniper")
  if name is some(typed) { tab.type("Name", typed) }
  if coat is some(chosen) { tab.type("Coat", chosen) }
  for step in ["Her mind", "Forget Open water, 80 cm deep"] { other.click(step) }
  rename_in(other, "Nope", coat: "Chocolate")
  tab.click("Save")

  other.click(css(".name-tag"))
  expect other.value("Name") == (name else "Nope")
  expect other.value("Coat") == (coat else "Chocolate").lower_ascii()
  expect saved_lessons(other) == [puppy_school]
}
