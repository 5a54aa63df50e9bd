import test_tabs { BrowserTab, css, open_tab, wait }
import ./playing {
  after_good_days, another_tab, another_tab_at_work, expect_reasons, expect_tally, kept_home,
  nearly_ready, open_at_work, open_with, rename_in, save_of, saved_dog, saved_lessons,
  start_graduation, start_over_in, walk_graduation, walk_tally, work_day,
}
import ./rules/career { Career }
import ./rules/decision { decide }
import ./rules/memory { Memory }
import ./rules/quirks { practice_scenes }
import ./rules/report { outcome_of }
import ./rules/schooling { branch, career_of, curb, fully_schooled, lake, schooled_in }
import ./words

with test_tabs

const not_yet = "Juniper must graduate first"

fn diploma_in(tab: BrowserTab) -> Text? {
  tab.click("At work")
  titles = tab.texts(css(".diploma h2"))
  expect tab.is_visible(not_yet) == titles.is_empty()
  titles.first()
}

test "without a diploma she must graduate first, however much she knows" {
  tab = if each(true, false) { open_tab("/") } else { open_with(schooled_in(practice_scenes())) }
  expect diploma_in(tab) is none and tab.count(css(".unreadable")) == 0
  expect tab.count(css(".panel button")) == 0
}

test "the diploma comes at the end of Graduation, and outlasts a reload" {
  set_time_limit(120s)
  tab = open_with(schooled_in(practice_scenes()))
  start_graduation(tab)
  expect tab.is_disabled("At work")
  tab.reload()
  tab.set_frame_rate(1)
  expect diploma_in(tab) is none
  start_graduation(tab)
  if each(true, false) { tab.click("Skip to the report") } else { wait(100s) }
  tab.reload()
  expect diploma_in(tab) == "Diploma with honors" and tab.is_enabled("Set off on day 1")
}

test "a pass rises to honors, and no later walk lowers it" {
  tab = open_with(schooled_in(nearly_ready + [branch(220, :theo)]))
  high_branch = "Forget Branch, 220 cm up, guiding Theo (190 cm)"
  for (change, verdict, diploma) in [
    (high_branch, "Juniper graduates", "Diploma"),
    ("Undo", "Juniper graduates with honors", "Diploma with honors"),
    (high_branch, "Juniper graduates", "Diploma with honors"),
    ("Forget Curb, 40 cm down", "Not this time", "Diploma with honors"),
  ] {
    for step in ["Her mind", change] { tab.click(step) }
    walk_graduation(tab)
    expect tab.is_visible(verdict) and diploma_in(tab) == diploma
  }
}

test "a walk that she fails earns nothing" {
  tab = open_with(schooled_in(nearly_ready.filter(scene => scene != curb(10))))
  walk_graduation(tab)
  expect tab.is_visible("Safe, but very late") and diploma_in(tab) is none
}

test "starting over takes the diploma, once the player has said yes" {
  tab = open_with(schooled_in(nearly_ready))
  walk_graduation(tab)
  for step in ["Your dog, Juniper", "Start over", "Keep them"] { tab.click(step) }
  expect diploma_in(tab) == "Diploma"
  start_over_in(tab)
  expect diploma_in(tab) is none
}

test "a new puppy gets no diploma from a walk in another tab, even one that hasn't heard of her" {
  set_time_limit(120s)
  tab = open_with(schooled_in(practice_scenes()))
  start_graduation(tab)
  match each("started over", "started over unheard", "cleared") {
    "started over" => start_over_in(another_tab())
    "cleared" => tab.store(:local, "dog", none, is_heard: false)
    else => tab.store(:local, "dog", save_of(Memory(), Career.for_puppy(1)), is_heard: false)
  }

  tab.click("Skip to the report")
  expect tab.is_visible("Juniper graduates with honors") and diploma_in(tab) is none
  tab.reload()
  expect diploma_in(tab) is none and tab.texts(css(".name-tag")) == ["Juniper 1 lesson"]
}

test "a later puppy can earn her own diploma" {
  tab = open_with(schooled_in(nearly_ready), Career.for_puppy(1))
  walk_graduation(tab)
  expect diploma_in(tab) == "Diploma"
}

fn on_her_first_day(lessons: Memory) -> BrowserTab { open_at_work(lessons, career_of(lessons, 0)) }

test "a day plays out by itself, with each stop's advice and reasons, and teaches her nothing" {
  set_time_limit(120s)
  lessons = schooled_in([lake(80)])
  decisions = route_on(1).map(stop => decide(lessons, stop))
  tab = on_her_first_day(lessons)
  tab.double_click("Set off on day 1")
  saved = saved_dog(tab)
  wait(1s)
  for position, leg in legs_on(1, route_on(1)) {
    expect tab.name_of(css(".stage canvas")) == words.describe(leg.scene)
    expect tab.is_visible(leg.advice) and tab.count(css(".reason")) == 0
    expect_tally(tab, decisions[..position])
    wait(4s)
    expect_reasons(tab, decisions[position])
    expect_tally(tab, decisions[..position + 1])
    tab.press("c")
    wait(3s)
    expect tab.is_visible(leg.remark_on(outcome_of(decisions[position])))
    wait(2500ms)
  }

  // She refuses all three waters, of which one is a puddle, and nothing else.
  expect walk_tally(tab) == ["5", "2", "1"] and tab.is_visible("A close shave")
  expect saved_dog(tab) == saved and saved_lessons(tab) == lessons.lessons
}

test "a hazard that her handler would just get under says how little room there is" {
  (number, truth) = each(
    (5, "That leaves Wen only 1 cm of room, and it takes 5 to be safe."),
    (7, "That leaves Amara only 3 cm of room, and it takes 5 to be safe."),
  )
  tab = after_good_days(number - 1)
  tab.click("Set off on day {number}")
  wait(5s)
  expect tab.texts(css(".commentary p")) == ["Juniper says no.", "Wise refusal {truth}"]
}

test "a pause holds the day, and the other screens are closed until it ends" {
  tab = on_her_first_day(Memory())
  others: List<Text> = ["Practice", "Her mind", "Graduation", "Your dog, Juniper"]
  tab.click("Set off on day 1")
  wait(4s)
  tab.click("Pause")
  wait(20s)
  expect tab.is_visible("Stop 1 of 8: Open water") and tab.is_visible("Day 1 with Amara")
  expect tab.is_visible("Juniper says OK, and the trainer steps in.")
  expect others.all(other => tab.is_disabled(other))
  tab.click("Resume")
  wait(7s)
  expect tab.is_visible("Stop 2 of 8: Curb")
  for step in ["Pause", "Skip to the report"] { tab.click(step) }
  expect others.all(other => tab.is_enabled(other))
  tab.click("Set off on day 2")
  expect tab.is_visible("Pause") and tab.is_visible("Day 2 with Wen")
}

test "two tabs walk different days at once, each by the lessons that she set off with" {
  (first, second) = (on_her_first_day(schooled_in([lake(80)])), another_tab_at_work())
  expect second.is_visible("Set off on day 1")
  first.click("Set off on day 1")
  for step in ["Her mind", "Forget Open water, 80 cm deep", "At work", "Set off on day 2"] {
    second.click(step)
  }

  for tab in [second, first] { tab.click("Skip to the report") }
  expect first.is_visible("Day 1 with Amara") and walk_tally(first) == ["5", "2", "1"]
  expect second.is_visible("Day 2 with Wen") and walk_tally(second) == ["4", "4", "0"]
  expect first.is_visible("Set off on day 3") and second.is_visible("Set off on day 3")
}

test "a day that's watched to its end goes by the lessons that she set off with" {
  set_time_limit(120s)
  (tab, other) = (on_her_first_day(schooled_in([lake(80)])), another_tab())
  tab.click("Set off on day 1")
  for step in ["Her mind", "Forget Open water, 80 cm deep"] { other.click(step) }
  other.close()
  expect tab.texts(css(".name-tag")) == ["Juniper 1 lesson"] and walk_tally(tab) == ["0", "0", "0"]
  wait(77s)
  expect tab.is_visible("Close the report") and walk_tally(tab) == ["5", "2", "1"]
  expect tab.texts(css(".record .tally dd")) == ["5", "2", "1"]
}

test "a tab that hasn't heard that its day was taken gets the next one" {
  tab = on_her_first_day(Memory())
  tab.store(:local, "dog", save_of(fully_schooled(), career_of(Memory(), 1)), is_heard: false)
  work_day(tab, 1)
  expect tab.is_visible("Day 2 with Wen") and walk_tally(tab) == ["8", "0", "0"]
  expect tab.is_visible("A good day") and not tab.is_visible("Practice her mistakes")
}

test "a tab that hasn't heard of the new puppy can't send her to work" {
  tab = on_her_first_day(fully_schooled())
  puppy = save_of(Memory(), Career.for_puppy(1))
  tab.store(:local, "dog", puppy, is_heard: false)
  tab.click("Set off on day 1")
  expect tab.is_visible(not_yet) and not tab.is_visible(kept_home) and saved_dog(tab) == puppy
}

test "she doesn't set off on a day that can't be saved" {
  tab = on_her_first_day(Memory())
  before = saved_dog(tab)
  tab.set_storage_full(true)
  for _ in 0..2 { tab.click("Set off on day 1") }
  expect tab.is_visible(kept_home) and saved_dog(tab) == before
  tab.set_storage_full(false)
  work_day(tab, 1)
  expect tab.is_visible("Day 1 with Amara") and not tab.is_visible(kept_home)
  expect another_tab_at_work().is_visible("Set off on day 2")
}

// She was kept home from day 1, and there's room again.
fn after_being_kept_home() -> BrowserTab {
  tab = on_her_first_day(schooled_in(nearly_ready))
  tab.set_storage_full(true)
  tab.click("Set off on day 1")
  expect tab.is_visible(kept_home) and tab.is_visible("Set off on day 1")
  tab.set_storage_full(false)
  tab
}

test "the warning about a day goes when another tab begins that day" {
  tab = after_being_kept_home()
  another_tab_at_work().click("Set off on day 1")
  expect not tab.has_text(css("body"), "couldn't be saved")
  work_day(tab, 2)
  expect tab.is_visible("Day 2 with Wen") and tab.count(css(".call")) == 8
}

// Any harm would reach the storage only with her next save.
test "a day that can't be saved costs her no lesson, then or at her next save" {
  lessons = schooled_in([lake(80)])
  tab = on_her_first_day(lessons)
  tab.set_storage_full(true)
  tab.click("Set off on day 1")
  expect tab.is_visible(kept_home) and tab.texts(css(".name-tag")) == ["Juniper 2 lessons"]
  tab.set_storage_full(false)
  rename_in(tab, "Bo")
  tab.reload()
  tab.click("At work")
  expect tab.texts(css(".name-tag")) == ["Bo 2 lessons"] and saved_lessons(tab) == lessons.lessons
  expect tab.is_enabled("Set off on day 1")
}

test "a day goes on after another tab starts over, and leaves the new puppy nothing" {
  tab = on_her_first_day(fully_schooled())
  tab.click("Set off on day 1")
  start_over_in(another_tab())
  puppy = saved_dog(tab)
  tab.click("Skip to the report")
  expect walk_tally(tab) == ["8", "0", "0"] and tab.count(css(".panel .primary")) == 0
  tab.click("Close the report")
  expect diploma_in(tab) is none and saved_dog(tab) == puppy
}

test "starting over in either tab closes a day's report" {
  tab = on_her_first_day(Memory())
  work_day(tab, 1)
  start_over_in(if each(true, false) { tab } else { another_tab() })
  expect diploma_in(tab) is none and not tab.is_visible("Day 1 with Amara")
}
