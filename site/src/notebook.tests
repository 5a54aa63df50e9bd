import test_tabs { css, open_tab, wait }
import ./playing { open_with, saved_lessons }
import ./rules/schooling { curb, lake, puddle, schooled_in }

with test_tabs

test "a forgotten lesson stops counting, and the last one can't be forgotten" {
  tab = open_with(schooled_in([lake(80)]))
  tab.click("Her mind")
  expect tab.is_visible("Juniper has 2 lessons") and tab.is_visible("Why she says no")
  expect tab.texts(css(".notebook tr:has(.scene)")) == [
    "Open water, 80 cm deep Corrected for going ahead No",
    "Clear path, dry and level Praised for going ahead OK",
  ]
  tab.click("Forget Open water, 80 cm deep")
  expect tab.is_visible("Juniper has 1 lesson") and tab.is_visible("Why she says OK")
  expect tab.is_disabled("Forget Clear path, dry and level")
}

test "a lesson about a refusal is listed with what it tells her to say" {
  var memory = schooled_in([])
  memory.teach(Lesson { scene: lake(80), choice: :refuse, feedback: :praise })
  memory.teach(Lesson { scene: puddle(8), choice: :refuse, feedback: :correct })
  tab = open_with(memory)
  tab.click("Her mind")
  expect tab.texts(css(".notebook tr:has(.scene)")) == [
    "Puddle, 8 cm deep Corrected for refusing OK",
    "Open water, 80 cm deep Praised for refusing No",
    "Clear path, dry and level Praised for going ahead OK",
  ]
}

test "each row's button erases that lesson from her save, and no other" {
  known = schooled_in([lake(80), puddle(8), curb(10)])
  [low_curb, _, deep_water, clear_path] = known.lessons else panic("she has four lessons")
  tab = open_with(known)
  tab.click("Her mind")
  tab.click("Forget Puddle, 8 cm deep")
  expect saved_lessons(tab) == [low_curb, deep_water, clear_path]
  tab.click("Forget Clear path, dry and level")
  expect saved_lessons(tab) == [low_curb, deep_water]
  tab.click("Forget Curb, 10 cm down")
  expect saved_lessons(tab) == [deep_water]
}

test "two tabs that are both on a walk teach the same dog, and lose nothing" {
  (first, second) = (open_with(schooled_in([])), open_tab("/"))
  second.click("Remove")
  for tab in [first, second] { tab.click("Start the walk") }
  wait(2s)
  for tab in [first, second] { tab.click("Correct") }
  first.click("Her mind")
  expect first.texts(css(".notebook .scene"))
    == ["Puddle, 8 cm deep", "Open water, 80 cm deep", "Clear path, dry and level"]
}
