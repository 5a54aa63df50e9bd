import math { pi }
import test_tabs { BrowserTab, css }
import ./playing { open_at_work, open_with, walk_tally, work_day }
import ./rules/memory { Memory }
import ./rules/report { Outcome }
import ./rules/schooling {
  branch, career_of, go_at, knowing_only, lake, puddle, refuse_at, schooled_in, with_ducks,
}

with test_tabs

// A test can read pixels only from a canvas, so these look an element's classes up in the styles.
const page_styles: [u8] = embed "../style.css"
const own_styles: [u8] = embed "reasons.css"

fn styles() -> Text { concat([page_styles, own_styles]).utf8_lossy() }

fn between(text: Str, start: Str, end: Str) -> Text? {
  (try text.cut_text(start).1).cut_text(end).0
}

// Gives a value such as `var(--go)` or `white` as six hex digits.
fn hex_of(value: Str) -> Text {
  if between(value, "var(", ")") is some(name) {
    return hex_of(between(styles(), "{name}: ", ";") else panic("{name} isn't set"))
  }

  if value == "white" { "ffffff" } else { value.strip_prefix("#") else panic("{value} isn't hex") }
}

// The fill and then the ink, as far as the element's classes set them.
fn colors_of(tab: BrowserTab, target: Str) -> List<Text> {
  var colors = List<Text>()
  for class in (tab.attribute(target, "class") else panic("it has no class")).words() {
    rule = between(styles(), ".{class} \{", "}") else continue
    colors += [" background: ", " color: "].filter_map(key => between(rule, key, ";").map(hex_of))
  }

  expect not colors.is_empty()
  colors
}

test "a lesson's No isn't in the red of a missed hazard" {
  tab = open_with(schooled_in([lake(80)]))
  tab.click("Her mind")
  missed = colors_of(tab, css(".legend .tag", text: "Missed hazard"))
  expect not colors_of(tab, css(".reason .tag", text: "No")).any(color => missed.has(color))
}

fn channels(color: Str) -> (F64, F64, F64) {
  rgb = color.parse_digits(16) else panic("{color} isn't hex")
  (F64(rgb / 65536), F64(rgb / 256 % 256), F64(rgb % 256))
}

// In degrees round the color wheel. White and gray have none.
fn hue(color: Str) -> F64? {
  (red, green, blue) = channels(color)
  if red == green == blue { return none }
  (3.0.sqrt() * (green - blue)).atan2(2.0 * red - green - blue) * 180.0 / pi
}

// A paler red is still red, so this goes by hue.
fn look_alike(one: Str, other: Str) -> Bool {
  gap = ((hue(one) else return one == other) - (hue(other) else return false)).abs()
  min(gap, 360.0 - gap) < 35.0
}

fn brightness(color: Str) -> F64 {
  (red, green, blue) = channels(color)
  0.3 * red + 0.59 * green + 0.11 * blue
}

test "a lesson's OK and No look like no outcome, and unlike each other even in gray" {
  tab = open_with(schooled_in([lake(80)]))
  tab.click("Her mind")
  taken = Outcome.all.flat_map(outcome => colors_of(tab, css(".legend .tag", text: outcome.label)))
  (ok, no) = each(
    (css(".notebook .tag", text: "OK"), css(".notebook .tag", text: "No")),
    (css(".reason .tag", text: "OK"), css(".reason .tag", text: "No")),
    (css(".reason.outvoted .bar > div"), css(".reason:not(.outvoted) .bar > div")),
  )
  (ok_colors, no_colors) = (colors_of(tab, ok), colors_of(tab, no))
  for color in ok_colors + no_colors { expect not taken.any(other => look_alike(color, other)) }
  expect not look_alike(ok_colors[0], no_colors[0])
  expect (brightness(ok_colors[0]) - brightness(no_colors[0])).abs() > 64.0
}

const tied = "The vote is tied, and when in doubt she stops."

// The differences are 263, 329 and 439, and 1/264² is 1/330² + 1/440².
test "she stops at day 4's trench, where one lesson pulls exactly as hard as the other two" {
  lessons = knowing_only([go_at(puddle(14)), refuse_at(lake(80)), refuse_at(branch(150, :theo))])
  tab = open_at_work(lessons, career_of(lessons, 3))
  work_day(tab, 4)
  for _ in 0..2 {
    expect walk_tally(tab) == ["6", "0", "2"]
    tab.click("Stop 4: Trench. Wise refusal")
    expect tab.texts(css(".pull")) == ["OK 50%", "No 32%", "No 18%"]
    expect tab.is_visible("Why she says no") and tab.is_visible(tied)
    tab.reload()
    for step in ["At work", "Reopen day 4"] { tab.click(step) }
  }
}

// The page saved that dog's first four days when it still rounded each pull down.
const rounded_save: [u8] = embed "rounded_pulls.json"

test "a day that was decided by rounded pulls reopens as it was saved, even after a later day" {
  tab = open_with(Memory())
  tab.store(:local, "dog", rounded_save.utf8_lossy())
  tab.click("At work")
  work_day(tab, 5)
  tab.reload()
  for step in ["At work", "Reopen day 4", "Stop 4: Trench. Missed hazard"] { tab.click(step) }
  expect walk_tally(tab) == ["5", "1", "2"]
  expect tab.texts(css(".pull")) == ["OK 50%", "No 32%", "No 18%"]
  expect tab.is_visible("Why she says OK") and not tab.is_visible(tied)
}

test "a vote that OK wins by a hair isn't called tied" {
  tab = open_with(knowing_only([
    refuse_at(with_ducks(puddle(8))), go_at(with_ducks(puddle(5))), go_at(branch(230, :pip)),
  ]))
  for step in ["Her mind", "Open water, 60 cm deep. Missed hazard"] { tab.click(step) }
  expect tab.is_visible("Why she says OK") and not tab.is_visible(tied)
}
