import test_tabs { BrowserTab, css, wait }
import ./playing {
  another_tab_at_work, expect_reasons, on_her_first_day, open_at_work, save_of, saved_dog,
  saved_lessons, walk_graduation, work_day,
}
import ./rules/decision { decide }
import ./rules/memory { Memory }
import ./rules/schooling { career_of, curb, fully_schooled, lake, puddle, schooled_in }
import ./rules/workday { route_on }
import ./words

with test_tabs

fn rows(tab: BrowserTab) -> List<Text> { tab.texts(css(".record tbody tr", showing: "Day")) }
fn totals(tab: BrowserTab) -> List<Text> { tab.texts(css(".record .tally dd")) }
fn call(position: Int) -> Text { css(".call:nth-child({position + 1})") }

// The stops that her mistakes lay out, all of which have to have this tag in the planner.
fn rehearsal_in(tab: BrowserTab, partner: Str, tag: Str) -> List<Text> {
  tab.click("Practice her mistakes")
  expect tab.attribute(partner, "aria-pressed") == "true"
  for position in 1..=tab.count(css(".stop")) {
    tab.click(css(".stops li:nth-child({position}) .stop"))
    expect tab.texts(css(".truth .tag")) == [tag]
  }

  tab.texts(css(".stop"))
}

test "a graduate who forgets it all has a reckless day, and then a timid one, and both are kept" {
  set_time_limit(120s)
  tab = on_her_first_day(Memory())
  walk_graduation(tab)
  expect tab.texts(css(".tally dd")) == ["4", "6", "0"]
  tab.click("At work")
  expect tab.is_visible("Diploma with honors") and tab.is_visible("She hasn't worked a day yet.")
  work_day(tab, 1)
  expect rows(tab) == ["Day 1 Amara 4 4 0 Reopen"]
  expect tab.count(css(".call .outcome-missed_hazard")) == 4
  expect rehearsal_in(tab, "With Theo, 190 cm", "Hazard")
    == ["Open water 80 cm deep", "Curb 40 cm down", "Branch 180 cm up", "Open water 20 cm deep"]

  tab.click("Start the walk")
  wait(2s)
  for step in ["Correct", "Her mind", "Forget Clear path, dry and level", "At work"] {
    tab.click(step)
  }

  work_day(tab, 2)
  expect rehearsal_in(tab, "With Pip, 155 cm", "Safe")
    == ["Puddle 11 cm deep", "Branch 220 cm up", "Curb 20 cm down", "Branch 170 cm up"]

  tab.reload()
  tab.set_frame_rate(2)
  before = saved_dog(tab)
  for step in ["At work", "Reopen day 1"] { tab.click(step) }
  expect rows(tab) == ["Day 2 Wen 4 0 4 Reopen", "Day 1 Amara 4 4 0 Reopen"]
  expect totals(tab) == ["8", "4", "4"]
  for position in 0..8 {
    tab.click(call(position))
    expect tab.texts(css(".reason")) == ["Clear path dry and level Praised for going ahead OK 100%"]
  }

  expect saved_dog(tab) == before and saved_lessons(tab).size == 1
}

test "a reopened day shows its own stops, and the shares of lessons that she no longer has" {
  earlier = schooled_in([lake(40), puddle(8), curb(10)])
  tab = open_at_work(Memory(), career_of(earlier, 3))
  for day in [2, 3] {
    tab.click("Reopen day {day}")
    expect tab.is_focused(css("h2", text: "Day {day} with {handler_on(day).label}"))
    expect tab.count(css(".reason")) == 0
    for position, stop in route_on(day) {
      tab.click(call(position))
      expect tab.name_of(css(".stage canvas")) == words.describe(stop)
      expect_reasons(tab, decide(earlier, stop))
    }
  }
}

test "a day is in the record as she sets off, though her own tab hides it until she's home" {
  set_time_limit(120s)
  tab = open_at_work(schooled_in([lake(80)]), career_of(Memory(), 1))
  other = another_tab_at_work()
  before = tab.texts(css(".record"))
  after: List<Text> = ["Day 2 Wen 5 2 1 Reopen", "Day 1 Amara 4 4 0 Reopen"]
  tab.click("Set off on day 2")
  expect rows(other) == after
  other.close()
  wait(11s)
  expect tab.is_visible("Stop 2 of 8: Puddle") and tab.texts(css(".record")) == before
  expect tab.is_disabled("Reopen day 1")
  if each(true, false) { tab.click("Skip to the report") } else { wait(66s) }
  expect rows(tab) == after and totals(tab) == ["9", "6", "1"]
}

test "a reload doesn't dodge a day, and Undo outlasts one without changing it" {
  lessons = schooled_in([lake(80)])
  (tab, other) = (on_her_first_day(lessons), another_tab_at_work())
  tab.click("Set off on day 1")
  expect other.is_visible("Set off on day 2")
  other.close()
  wait(11s)
  expect tab.is_visible("Stop 2 of 8: Curb")
  tab.reload()
  for step in ["At work", "Reopen day 1"] { tab.click(step) }
  expect rows(tab) == ["Day 1 Amara 5 2 1 Reopen"] and tab.count(css(".call")) == 8

  for step in ["Her mind", "Forget Open water, 80 cm deep", "At work"] { tab.click(step) }
  work_day(tab, 2)
  for step in ["Her mind", "Undo", "At work", "Reopen day 2", call(3)] { tab.click(step) }
  expect saved_lessons(tab) == lessons.lessons and rows(tab)[0] == "Day 2 Wen 4 4 0 Reopen"
  expect_reasons(tab, decide(Memory(), route_on(2)[3]))
}

test "after day 100, day 81 reopens and day 80 has only its counts" {
  set_time_limit(120s)
  tab = open_at_work(fully_schooled(), career_of(fully_schooled(), 99))
  work_day(tab, 100)
  expect totals(tab) == ["800", "0", "0"] and rows(tab)[0] == "Day 100 Amara 8 0 0 Reopen"
  tab.scroll_by(css(".record > :has(table)"), 0.0, 800.0)
  wait(1s)
  expect rows(tab).has("Day 81 Otis 8 0 0 Reopen") and rows(tab).has("Day 80 Wen 8 0 0")
  tab.click("Reopen day 81")
  expect tab.is_visible("Day 81 with Otis, solo")
  tab.scroll_by(css(".record > :has(table)"), 0.0, 20000.0)
  wait(1s)
  expect rows(tab).has("Day 3 Otis 8 0 0") and rows(tab).last() == "Day 1 Amara 8 0 0"
}

test "the record shows her present run, and only the day that earns the harness celebrates it" {
  set_time_limit(120s)
  var history = career_of(Memory(), 0)
  tab = open_at_work(Memory(), history)
  for index, run in [
    "1 good day", "2 good days", "0 good days", "1 good day", "2 good days", "3 good days",
    "0 good days",
  ] {
    (day, lessons) = (index + 1, if index is 2 | 6 { Memory() } else { fully_schooled() })
    tab.store(:local, "dog", save_of(lessons, history))
    work_day(tab, day)
    expect history.work(lessons) and tab.texts(css(".run")) == ["Present run: {run}"]
    expect tab.is_visible("Juniper earns the gold harness") == (day == 6)
    expect tab.has_text(css(".record"), "She earned her gold harness on day 6.") == (day >= 6)
  }

  tab.click("Reopen day 6")
  expect tab.is_visible("Juniper earns the gold harness")
}
