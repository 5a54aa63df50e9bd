import test_tabs { css, open_tab, wait }
import ./playing {
  after_good_days, another_tab, another_tab_at_work, diploma_in, expect_reasons, expect_tally,
  nearly_ready, on_her_first_day, open_with, save_of, saved_dog, saved_lessons, start_graduation,
  walk_graduation, walk_tally, work_day,
}
import ./rules/decision { decide }
import ./rules/memory { Memory }
import ./rules/plan { practice_scenes }
import ./rules/report { outcome_of }
import ./rules/schooling {
  branch, career_of, curb, fully_schooled, lake, refuse_at, schooled_in, wary,
}
import ./words

with test_tabs

test "without a diploma she must graduate first, however much she knows" {
  tab = if each(true, false) { open_tab("/") } else { open_with(schooled_in(practice_scenes())) }
  expect diploma_in(tab) is none and tab.count(css(".unreadable")) == 0
  expect tab.count(css(".panel button")) == 0
}

test "the diploma comes at the end of Graduation, and outlasts a reload" {
  set_time_limit(120s)
  tab = open_with(schooled_in(practice_scenes()))
  start_graduation(tab)
  expect tab.is_disabled("At work")
  tab.reload()
  tab.set_frame_rate(1)
  expect diploma_in(tab) is none
  start_graduation(tab)
  if each(true, false) { tab.click("Skip to the report") } else { wait(100s) }
  tab.reload()
  expect diploma_in(tab) == "Diploma with honors" and tab.is_enabled("Set off on day 1")
}

test "a pass rises to honors, and no later walk lowers it" {
  tab = open_with(schooled_in(nearly_ready + [branch(220, :theo)]))
  high_branch = "Forget Branch, 220 cm up, guiding Theo (190 cm)"
  for (change, verdict, diploma) in [
    (high_branch, "Juniper graduates", "Diploma"),
    ("Undo", "Juniper graduates with honors", "Diploma with honors"),
    (high_branch, "Juniper graduates", "Diploma with honors"),
    ("Forget Curb, 40 cm down", "Not this time", "Diploma with honors"),
  ] {
    for step in ["Her mind", change] { tab.click(step) }
    walk_graduation(tab)
    expect tab.is_visible(verdict) and diploma_in(tab) == diploma
  }
}

test "a walk that she fails earns nothing" {
  tab = open_with(schooled_in(nearly_ready.filter(scene => scene != curb(10))))
  walk_graduation(tab)
  expect tab.is_visible("Safe, but very late") and diploma_in(tab) is none
}

test "a day plays out by itself, with each stop's advice and reasons, and teaches her nothing" {
  set_time_limit(120s)
  lessons = schooled_in([lake(80)])
  decisions = route_on(1).map(stop => decide(lessons, stop))
  tab = on_her_first_day(lessons)
  tab.double_click("Set off on day 1")
  saved = saved_dog(tab)
  wait(1s)
  for position, leg in legs_on(1, route_on(1)) {
    expect tab.name_of(css(".stage canvas")) == words.describe(leg.scene)
    expect tab.is_visible(leg.advice) and tab.count(css(".reason")) == 0
    expect_tally(tab, decisions[..position])
    wait(4s)
    expect_reasons(tab, decisions[position])
    expect_tally(tab, decisions[..position + 1])
    tab.press("c")
    wait(3s)
    expect tab.is_visible(leg.remark_on(outcome_of(decisions[position])))
    wait(2500ms)
  }

  // She refuses all three waters, of which one is a puddle, and nothing else.
  expect walk_tally(tab) == ["5", "2", "1"] and tab.is_visible("A close shave")
  expect saved_dog(tab) == saved and saved_lessons(tab) == lessons.lessons
}

test "each grade of day has its own verdict" {
  var fussy = fully_schooled()
  fussy.teach(refuse_at(curb(20)))
  (lessons, tally, title, remark) = each(
    (fully_schooled(), "8, 0, 0", "A good day", "She got Amara home without a single mistake."),
    (fussy, "7, 0, 1", "A good day", "She kept Amara safe, with just one detour."),
    (wary(), "4, 0, 4", "Safe, but very late", "Amara needs a dog who sometimes says yes."),
    (Memory(), "4, 4, 0", "A close shave", "Amara is fine, but only thanks to the trainer."),
  )
  tab = on_her_first_day(lessons)
  work_day(tab, 1)
  expect walk_tally(tab).join(", ") == tally
  expect tab.texts(css(".verdict:not(.diploma) > *")) == [title, remark]
}

test "a hazard that her handler would just get under says how little room there is" {
  (number, truth) = each(
    (5, "That leaves Wen only 1 cm of room, and it takes 5 to be safe."),
    (7, "That leaves Amara only 3 cm of room, and it takes 5 to be safe."),
  )
  tab = after_good_days(number - 1)
  tab.click("Set off on day {number}")
  wait(5s)
  expect tab.texts(css(".commentary p")) == ["Juniper says no.", "Wise refusal {truth}"]
}

test "a pause holds the day, and the other screens are closed until it ends" {
  tab = on_her_first_day(Memory())
  others: List<Text> = ["Practice", "Her mind", "Graduation", "Your dog, Juniper"]
  tab.click("Set off on day 1")
  wait(4s)
  tab.click("Pause")
  wait(20s)
  expect tab.is_visible("Stop 1 of 8: Open water") and tab.is_visible("Day 1 with Amara")
  expect tab.is_visible("Juniper says OK, and the trainer steps in.")
  expect others.all(other => tab.is_disabled(other))
  tab.click("Resume")
  wait(7s)
  expect tab.is_visible("Stop 2 of 8: Curb")
  for step in ["Pause", "Skip to the report"] { tab.click(step) }
  expect others.all(other => tab.is_enabled(other))
  tab.click("Set off on day 2")
  expect tab.is_visible("Pause") and tab.is_visible("Day 2 with Wen")
}

test "two tabs walk different days at once, each by the lessons that she set off with" {
  (first, second) = (on_her_first_day(schooled_in([lake(80)])), another_tab_at_work())
  expect second.is_visible("Set off on day 1")
  first.click("Set off on day 1")
  for step in ["Her mind", "Forget Open water, 80 cm deep", "At work", "Set off on day 2"] {
    second.click(step)
  }

  for tab in [second, first] { tab.click("Skip to the report") }
  expect first.is_visible("Day 1 with Amara") and walk_tally(first) == ["5", "2", "1"]
  expect second.is_visible("Day 2 with Wen") and walk_tally(second) == ["4", "4", "0"]
  expect first.is_visible("Set off on day 3") and second.is_visible("Set off on day 3")
}

test "a day that's watched to its end goes by the lessons that she set off with" {
  set_time_limit(120s)
  (tab, other) = (on_her_first_day(schooled_in([lake(80)])), another_tab())
  tab.click("Set off on day 1")
  for step in ["Her mind", "Forget Open water, 80 cm deep"] { other.click(step) }
  other.close()
  expect tab.texts(css(".name-tag")) == ["Juniper 1 lesson"] and walk_tally(tab) == ["0", "0", "0"]
  wait(77s)
  expect tab.is_visible("Close the report") and walk_tally(tab) == ["5", "2", "1"]
  expect tab.texts(css(".record .tally dd")) == ["5", "2", "1"]
}

test "a tab that hasn't heard that its day was taken gets the next one" {
  tab = on_her_first_day(Memory())
  tab.store(:local, "dog", save_of(fully_schooled(), career_of(Memory(), 1)), is_heard: false)
  work_day(tab, 1)
  expect tab.is_visible("Day 2 with Wen") and walk_tally(tab) == ["8", "0", "0"]
  expect tab.is_visible("A good day") and not tab.is_visible("Practice her mistakes")
}
