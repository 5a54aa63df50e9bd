import test_tabs { BrowserTab, css, wait }
import ./playing { another_tab, open_with, rename_in, save_of, saved_lessons }
import ./rules/memory { Memory }
import ./rules/plan { practice_scenes }
import ./rules/schooling { curb, lake, puddle, schooled_in, well_started }

with test_tabs

test "a forgotten lesson stops counting, and the last one can't be forgotten" {
  tab = open_with(schooled_in([lake(80)]))
  tab.click("Her mind")
  expect tab.is_visible("Juniper has 2 lessons") and tab.is_visible("Why she says no")
  expect tab.texts(css(".notebook tr:has(.scene)")) == [
    "Open water, 80 cm deep Corrected for going ahead No",
    "Clear path, dry and level Praised for going ahead OK",
  ]
  tab.click("Forget Open water, 80 cm deep")
  expect tab.is_visible("Juniper has 1 lesson") and tab.is_visible("Why she says OK")
  expect tab.is_disabled("Forget Clear path, dry and level")
}

test "a lesson about a refusal is listed with what it tells her to say" {
  var memory = schooled_in([])
  memory.teach(Lesson { scene: lake(80), choice: :refuse, feedback: :praise })
  memory.teach(Lesson { scene: puddle(8), choice: :refuse, feedback: :correct })
  tab = open_with(memory)
  tab.click("Her mind")
  expect tab.texts(css(".notebook tr:has(.scene)")) == [
    "Puddle, 8 cm deep Corrected for refusing OK",
    "Open water, 80 cm deep Praised for refusing No",
    "Clear path, dry and level Praised for going ahead OK",
  ]
}

test "each row's button erases that lesson from her save, and no other" {
  known = schooled_in([lake(80), puddle(8), curb(10)])
  [low_curb, _, deep_water, clear_path] = known.lessons else panic("she has four lessons")
  tab = open_with(known)
  tab.click("Her mind")
  tab.click("Forget Puddle, 8 cm deep")
  expect saved_lessons(tab) == [low_curb, deep_water, clear_path]
  tab.click("Forget Clear path, dry and level")
  expect saved_lessons(tab) == [low_curb, deep_water]
  tab.click("Forget Curb, 10 cm down")
  expect saved_lessons(tab) == [deep_water]
}

test "two tabs that are both on a walk teach the same dog, and lose nothing" {
  (first, second) = (open_with(schooled_in([])), another_tab())
  second.click("Remove")
  for tab in [first, second] { tab.click("Start the walk") }
  wait(2s)
  for tab in [first, second] { tab.click("Correct") }
  first.click("Her mind")
  expect first.texts(css(".notebook .scene"))
    == ["Puddle, 8 cm deep", "Open water, 80 cm deep", "Clear path, dry and level"]
}

fn without_the_puddle() -> BrowserTab {
  tab = open_with(well_started())
  for step in ["Her mind", "Forget Puddle, 8 cm deep"] { tab.click(step) }
  expect tab.is_visible("Undo")
  tab
}

fn listed(tab: BrowserTab) -> List<Text> { tab.texts(css(".notebook .scene")) }

test "Forget names the lesson that it erased, and Undo saves it in its old place" {
  tab = open_with(Memory())
  tab.click("Start the walk")
  for reply in ["Correct", "Correct", "Praise"] {
    wait(6s)
    tab.click(reply)
  }

  tab.click("Her mind")
  expect saved_lessons(tab) == well_started().lessons and not tab.is_visible("Undo")
  tab.click("Forget Puddle, 8 cm deep")
  expect tab.texts(css(".notebook .offer")) == ["Forgotten: Puddle, 8 cm deep Undo"]
  expect tab.is_visible("Juniper has 3 lessons") and tab.is_visible("Why she says no")
  expect tab.texts(css(".pull b")) == ["76%", "16%", "8%"]
  tab.click("Undo")
  expect tab.is_visible("Why she says OK") and not tab.is_visible("Undo")
  tab.reload()
  tab.click("Her mind")
  expect listed(tab) == [
    "Curb, 10 cm down",
    "Puddle, 8 cm deep",
    "Open water, 80 cm deep",
    "Clear path, dry and level",
  ]
  expect saved_lessons(tab) == well_started().lessons
}

test "a lesson that's brought back is no newer than it was, so it wins no more ties" {
  var memory = schooled_in([curb(20), curb(80), curb(40)])
  memory.teach(Lesson { scene: curb(60), choice: :refuse, feedback: :praise })
  tab = open_with(memory)
  for step in ["Her mind", "Curb, 50 cm down. Wise refusal"] { tab.click(step) }
  reasons = css(".reason strong + small, .pull b")
  expected: List<Text> = ["60 cm down", "47%", "40 cm down", "47%", "80 cm down", "6%"]
  expect tab.texts(reasons) == expected
  for step in ["Forget Curb, 20 cm down", "Undo"] { tab.click(step) }
  expect tab.texts(reasons) == expected and tab.is_visible("Juniper has 5 lessons")
}

test "only the latest Forget is undone, once, and its offer outlasts looking and renaming" {
  tab = without_the_puddle()
  for step in [
    "Forget Curb, 10 cm down",
    "Puddle, 2 cm deep. Needless refusal",
    "Open water, 40 cm deep. Wise refusal",
    "Curb, 30 cm down. Missed hazard",
    "Graduation",
  ] {
    tab.click(step)
  }

  rename_in(tab, "Nope", coat: "Black")
  tab.click("Her mind")
  tab.hover("Undo")
  tab.focus("Undo")
  tab.right_click("Undo")
  tab.press("tab")
  expect tab.is_visible("Nope has 2 lessons") and saved_lessons(tab).size == 2
  tab.click("Undo")
  expect listed(tab) == ["Curb, 10 cm down", "Open water, 80 cm deep", "Clear path, dry and level"]
  expect tab.is_visible("Nope has 3 lessons") and not tab.is_visible("Undo")
  tab.click("Your dog, Nope")
  expect tab.value("Coat") == "black"
}

test "a lesson ends the offer, whichever tab teaches it" {
  tab = without_the_puddle()
  teacher = if each(true, false) { tab } else { another_tab() }
  for step in ["Practice", "Remove", "Start the walk"] { teacher.click(step) }
  wait(2s)
  teacher.click("Praise")
  tab.click("Her mind")
  expect not tab.is_visible("Undo")
  expect tab.texts(css(".notebook tr:has(.scene)", showing: "Puddle"))
    == ["Puddle, 8 cm deep Praised for refusing No"]
}

test "a reload ends the offer" {
  tab = without_the_puddle()
  tab.reload()
  tab.click("Her mind")
  expect tab.is_visible("Juniper has 3 lessons") and not tab.is_visible("Undo")
}

test "the offer outlasts another tab's renaming her, and Undo keeps that name" {
  (tab, other) = (without_the_puddle(), another_tab())
  rename_in(other, "Nope")
  tab.click("Undo")
  expect other.texts(css(".name-tag")) == ["Nope 4 lessons"]
}

test "an offer that another tab has ended stays ended, though that tab undoes its change" {
  (tab, other) = (without_the_puddle(), another_tab())
  tab.click("Practice")
  for step in ["Her mind", "Forget Curb, 10 cm down", "Undo"] { other.click(step) }
  tab.click("Her mind")
  expect tab.is_visible("Juniper has 3 lessons") and not tab.is_visible("Undo")
}

// A tab that the browser has frozen misses what the others save.
test "Undo never overwrites lessons that its tab hadn't heard of" {
  tab = without_the_puddle()
  newer = schooled_in([curb(60)])
  tab.store(:local, "dog", save_of(newer), is_heard: false)
  tab.click("Undo")
  expect saved_lessons(tab) == newer.lessons and not tab.is_visible("Undo")
}

test "Undo keeps a lesson that its tab first heard of by way of that Forget" {
  tab = open_with(schooled_in([lake(80)]))
  tab.click("Her mind")
  tab.store(:local, "dog", save_of(well_started()), is_heard: false)
  for step in ["Forget Open water, 80 cm deep", "Undo"] { tab.click(step) }
  expect saved_lessons(tab) == well_started().lessons
}

test "a double click on Forget or on Undo acts once" {
  tab = open_with(well_started())
  tab.click("Her mind")
  tab.double_click(each("Forget Puddle, 8 cm deep", "Forget Clear path, dry and level"))
  expect saved_lessons(tab).size == 3
  wait(1s)
  tab.double_click("Undo")
  expect saved_lessons(tab) == well_started().lessons
}

test "the offer comes into view and covers no lesson, however far down the erased one was" {
  tab = open_with(schooled_in(practice_scenes()))
  (width, height) = each((1280, 800), (320, 640))
  tab.resize(width, height)
  tab.click("Her mind")

  // The first turns of the wheel reach the end of her lessons, and the rest scroll the page.
  for _ in 0..4 {
    tab.scroll_by(css(".notebook > :last-child"), 0.0, 20000.0)
    wait(1s)
  }

  tab.click("Forget Puddle, 2 cm deep")
  wait(1s)
  offer = tab.bounding_box(css(".offer"))
  expect 0.0 <= offer.y and offer.y + offer.height <= F64(height)
  expect not offer.overlaps(tab.bounding_box(css(".stage")))
  expect not offer.overlaps(tab.bounding_box(css(".notebook > :last-child")))
  tab.click("Undo")
  expect saved_lessons(tab) == schooled_in(practice_scenes()).lessons
}
