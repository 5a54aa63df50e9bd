// What Graduation and a working day have in common, and what each keeps to itself.
import test_tabs { BrowserTab, css, wait }
import ./looking { color_at }
import ./playing { on_her_first_day, start_graduation, walk_tally, with_both_reports_open }
import ./rules/schooling { lake, schooled_in }

with test_tabs

fn chosen_stop(tab: BrowserTab) -> Text { tab.name_of(css(".call[aria-pressed=true]")) }

fn expect_day_one_at_its_curb(tab: BrowserTab) {
  tab.click("At work")
  expect tab.is_visible("Day 1 with Amara") and walk_tally(tab) == ["5", "2", "1"]
  expect chosen_stop(tab) == "Stop 2: Curb. Missed hazard"
}

test "each screen keeps its own report, with its own stop chosen" {
  tab = with_both_reports_open()
  for _ in 0..2 {
    tab.click("Graduation")
    expect tab.is_visible("Graduation report") and walk_tally(tab) == ["5", "3", "2"]
    expect chosen_stop(tab) == "Stop 3: Puddle. Needless refusal"
    expect_day_one_at_its_curb(tab)
  }

  for step in ["Graduation", "Practice her mistakes", "Graduation"] { tab.click(step) }
  expect tab.is_visible("Graduation day") and not tab.is_visible("Graduation report")
  expect_day_one_at_its_curb(tab)
}

test "a pause doesn't carry over to her next walk, on either screen" {
  tab = on_her_first_day(schooled_in([lake(80)]))
  start_graduation(tab)
  for step in ["Pause", "Skip to the report", "Walk it again"] { tab.click(step) }
  expect tab.is_visible("Pause")
  wait(11s)
  expect tab.is_visible("Stop 2 of 10: Open water")
  for step in ["Pause", "Skip to the report", "At work", "Set off on day 1"] { tab.click(step) }
  wait(11s)
  expect tab.is_visible("Stop 2 of 8: Curb")
}

test "NaviGator remarks on both kinds of mistake, and on arriving, on either walk" {
  set_time_limit(120s)
  (is_exam, stops, needless_refusal, missed_hazard) = each((true, 10, 3, 4), (false, 8, 4, 2))
  tab = on_her_first_day(schooled_in([lake(80)]))
  if is_exam { start_graduation(tab) } else { tab.click("Set off on day 1") }

  // A stop takes 9.5 seconds, and she's leaving it for the last 3.
  var remarks = List<Text>()
  for _ in 0..stops {
    wait(8s)
    remarks += tab.texts(css(".voice p"))
    wait(1500ms)
  }

  expect remarks[needless_refusal - 1] == "Unbelievable. That time I was actually right."
  expect remarks[missed_hazard - 1] == "So close. Please disregard the man in yellow."
  wait(1s)
  expect tab.is_visible("You have arrived, dry. Would you like directions to the lake?")
}

test "Graduation's sky is evening pink, and a working day's is morning blue" {
  tab = on_her_first_day(schooled_in([lake(80)]))
  start_graduation(tab)
  evening = color_at(tab, 0.0, 316.0)
  for step in ["Skip to the report", "At work", "Set off on day 1"] { tab.click(step) }
  morning = color_at(tab, 0.0, 316.0)
  expect evening.r > evening.g > evening.b and morning.b > morning.g > morning.r
}
