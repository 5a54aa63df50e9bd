// When she wears the gold harness.
import test_tabs { BrowserTab, TestColor, wait }
import ./looking { color_at, color_now, mortarboard }
import ./playing { open_at_work, start_over_in, work_day }
import ./rules/schooling { career_of, fully_schooled, lake, schooled_in }

with test_tabs

const red_harness = TestColor { r: 0xcf, g: 0x44, b: 0x36, a: 255 }
const gold_harness = TestColor { r: 0xff, g: 0xd2, b: 0x1f, a: 255 }

fn harness_in(tab: BrowserTab) -> TestColor { color_at(tab, -139.5, 35.0) }

test "her harness turns gold as her third good day ends, and not as it starts" {
  set_time_limit(120s)
  tab = open_at_work(fully_schooled(), career_of(fully_schooled(), 2))
  for step in ["Set off on day 3", "Pause"] { tab.click(step) }
  wait(2s)
  expect harness_in(tab) == red_harness and tab.is_visible("Present run: 2 good days")
  tab.click("Skip to the report")
  expect harness_in(tab) == gold_harness and color_now(tab, -112.0, 101.0) != mortarboard
  for step in ["Set off on day 4", "Pause"] { tab.click(step) }
  wait(2s)
  expect harness_in(tab) == gold_harness
}

test "she wears gold on every screen, after a bad day and a reload too, until she starts over" {
  set_time_limit(120s)
  tab = open_at_work(schooled_in([lake(80)]), career_of(fully_schooled(), 3))
  work_day(tab, 4)
  tab.reload()
  tab.set_frame_rate(2)

  // In her mind she's sitting, at a puddle.
  tab.click("Her mind")
  expect color_at(tab, -141.0, 31.0) == gold_harness
  for screen in ["At work", "Graduation", "Practice"] {
    tab.click(screen)
    expect harness_in(tab) == gold_harness
  }

  start_over_in(tab)
  expect harness_in(tab) == red_harness
}
