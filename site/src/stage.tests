import json
import test_tabs { BoundingBox, BrowserTab, TestColor, css, wait }
import ./playing {
  after_good_days, another_tab, nearly_ready, open_at_work, open_with, save_of, start_over_in,
  walk_graduation, walk_tally, work_day,
}
import ./rules/career { Career }
import ./rules/decision { Decision, decide }
import ./rules/memory { Memory }
import ./rules/quirks { practice_scenes }
import ./rules/report { report_on }
import ./rules/scene { Partner, Scene }
import ./rules/schooling { branch, career_of, curb, fully_schooled, lake, schooled_in, wary }
import ./rules/workday { route_on }

with test_tabs

const trainers_vest = TestColor { r: 0xf5, g: 0xc3, b: 0x31, a: 255 }
const pips_coat = TestColor { r: 0x8a, g: 0x5f, b: 0xb0, a: 255 }
const trainers_cap = TestColor { r: 0x3d, g: 0x6b, b: 0x58, a: 255 }
const trainers_skin = TestColor { r: 0xe8, g: 0xb4, b: 0x8c, a: 255 }
const leaves = TestColor { r: 0x3f, g: 0x8a, b: 0x55, a: 255 }
const pips_hair = TestColor { r: 0xc8, g: 0x62, b: 0x2c, a: 255 }
const amaras_hair = TestColor { r: 0x24, g: 0x1b, b: 0x1a, a: 255 }
const theos_hair = TestColor { r: 0x3b, g: 0x2c, b: 0x25, a: 255 }
const wens_hair = TestColor { r: 0x1c, g: 0x22, b: 0x30, a: 255 }
const otiss_hair = TestColor { r: 0xe8, g: 0xe6, b: 0xe1, a: 255 }
const red_harness = TestColor { r: 0xcf, g: 0x44, b: 0x36, a: 255 }
const gold_harness = TestColor { r: 0xff, g: 0xd2, b: 0x1f, a: 255 }
const yellow_fur = TestColor { r: 0xe9, g: 0xb4, b: 0x65, a: 255 }
const black_fur = TestColor { r: 0x45, g: 0x43, b: 0x4d, a: 255 }
const roadbed = TestColor { r: 0x50, g: 0x52, b: 0x5b, a: 255 }
const mortarboard = TestColor { r: 0x23, g: 0x30, b: 0x4f, a: 255 }
const banner = TestColor { r: 0x24, g: 0x70, b: 0x5a, a: 255 }

// Reads the picture at a point that's given in centimeters, from the scene's near edge and up from
// the path. In a test's window the canvas is 1240 by 408, and a centimeter is 0.85 pixels.
fn color_now(tab: BrowserTab, along: F64, up: F64) -> TestColor {
  tab.color_at(css(".stage canvas"), 620.0 + along * 0.85, 408.0 - (162.0 + up) * 0.85)
}

// This lets the picture settle first.
fn color_at(tab: BrowserTab, along: F64, up: F64) -> TestColor {
  wait(1500ms)
  color_now(tab, along, up)
}

// The cutaway begins 24 cm below the middle of the path.
fn is_wet_at(tab: BrowserTab, depth: F64) -> Bool {
  color = color_at(tab, 200.0, -24.0 - depth)
  color.b > color.r
}

fn is_leafy_at(tab: BrowserTab, height: F64) -> Bool { color_at(tab, 63.0, height).r < 100 }

test "water is drawn as deep as the slider says" {
  tab = open_with(schooled_in([]))
  expect is_wet_at(tab, 77.0) and not is_wet_at(tab, 83.0)
  tab.type("Size", "120")
  expect is_wet_at(tab, 117.0) and not is_wet_at(tab, 123.0)
}

test "a branch and a partner are drawn at their true heights" {
  tab = open_with(schooled_in([]))
  tab.set_reduced_motion(each(false, true))
  tab.click(css(".stop", showing: "Branch"))
  expect is_leafy_at(tab, 144.0) and not is_leafy_at(tab, 136.0)
  tab.click("With Theo, 190 cm")
  expect color_at(tab, -210.0, 187.0) == theos_hair and color_at(tab, -210.0, 194.0) != theos_hair
}

// The highest point that has this color, which may be a pixel low where an edge is smoothed.
fn top_of(tab: BrowserTab, color: TestColor, along: F64) -> Int {
  for up in reverse 140..220 {
    if color_now(tab, along, F64(up)) == color { return up }
  }

  panic("nothing there has that color")
}

// Hair or a cap is drawn up to 2 cm off, and a pixel is about 1 cm more. That's less than the 5 cm
// that the rules leave over a head.
test "everyone is drawn as tall as the rules take them to be" {
  (step, color, along, height) = each(
    ("With Pip, 155 cm", trainers_cap, -343.0, staging.trainer_height),
    ("With Pip, 155 cm", pips_hair, -210.0, Partner.pip.height),
    ("With Theo, 190 cm", theos_hair, -210.0, Partner.theo.height),
    ("Graduation", amaras_hair, -219.0, Partner.amara.height),
  )
  tab = open_with(schooled_in([]))
  tab.click(step)
  wait(1500ms)
  expect (top_of(tab, color, along) - height).abs() <= 3
}

test "the trainer follows Pip under a 180 cm branch, with his cap below it" {
  tab = open_with(schooled_in([]))
  for _ in 0..3 { tab.click("Remove") }
  tab.type("Size", "180")
  tab.click("Start the walk")
  wait(2s)

  // The camera keeps him at one place. At this rate, one frame has the lowest leaves right there.
  tab.set_frame_rate(5)
  tab.click("Say nothing")
  for _ in 0..25 {
    if color_now(tab, -350.0, 183.0) == leaves { break }
    wait(100ms)
  }

  expect color_now(tab, -350.0, 183.0) == leaves
  expect 170 < top_of(tab, trainers_cap, -343.0) < 180
}

test "she sits when she refuses, and the trainer blocks the path only when she doesn't" {
  knows_better = each(false, true)
  tab = open_with(if knows_better { schooled_in([lake(80)]) } else { schooled_in([]) })
  tab.click("Start the walk")
  wait(2s)
  expect (color_at(tab, -42.0, 80.0) == trainers_vest) == not knows_better
  expect (color_at(tab, -160.0, 15.0) == yellow_fur) == knows_better
}

test "in her mind, she sits at a scene that she'd refuse" {
  knows_better = each(false, true)
  tab = open_with(if knows_better { schooled_in([lake(80)]) } else { schooled_in([]) })
  tab.click("Her mind")
  expect (color_at(tab, -160.0, 15.0) == yellow_fur) == knows_better
}

test "after a missed hazard, her partner goes round behind the lake" {
  tab = open_with(schooled_in([]))
  tab.set_reduced_motion(true)
  tab.click("Start the walk")
  wait(2s)
  expect color_at(tab, -220.0, 75.0) == pips_coat
  tab.click("Praise")
  expect color_at(tab, -220.0, 150.0) == pips_coat
}

test "the road lies as far below a curb as the slider says" {
  tab = open_with(schooled_in([]))
  tab.click("Add curb")
  tab.type("Size", "60")
  expect color_at(tab, 200.0, -24.0 - 63.0) == roadbed
}

test "she's drawn in the coat that was chosen" {
  tab = open_with(schooled_in([]))
  tab.click("Your dog, Juniper")
  tab.type("Coat", "Black")
  tab.click("Save")
  expect color_at(tab, -160.0, 48.0) == black_fur
}

test "only a graduate wears the cap" {
  too_wary = nearly_ready.filter(scene => scene != curb(10))
  (education, has_passed) =
    each((List<Scene>(), false), (too_wary, false), (nearly_ready, true), (practice_scenes(), true))
  tab = open_with(schooled_in(education))
  walk_graduation(tab)
  expect (color_at(tab, -112.0, 101.0) == mortarboard) == has_passed
}

test "a stop's thumbnail follows its slider" {
  tab = open_with(schooled_in([]))
  thumbnail = css(".stop[aria-pressed=true] canvas")
  deep = tab.color_at(thumbnail, 52.0, 46.0)
  tab.type("Size", "20")
  shallow = tab.color_at(thumbnail, 52.0, 46.0)
  expect deep.b > deep.r and shallow.b < shallow.r
}

test "Her mind has no finish banner" {
  tab = open_with(schooled_in([]))
  tab.click("Her mind")
  expect color_at(tab, 600.0, 268.0) != banner
}

// The banner is 300 cm wide, so this can't miss one that's mostly in the picture.
fn shows_a_banner(tab: BrowserTab) -> Bool {
  [-700.0, -450.0, -200.0, 50.0, 300.0, 550.0, 700.0].any(along => {
    color_at(tab, along, 268.0) == banner
  })
}

fn after_steps(steps: [Text]) -> BrowserTab {
  tab = open_with(schooled_in([]))
  for step in steps { tab.click(step) }
  tab
}

test "a scene that's no part of a walk has no finish" {
  set_time_limit(120s)
  steps: List<Text> = each(
    ["Her mind"],
    ["Her mind", "Clear path, dry and level. Safe go-ahead"],
    ["Start the walk", "Her mind", "Branch, 240 cm up, guiding Pip (155 cm). Safe go-ahead"],
    ["Remove", "Remove", "Remove", "Remove"],
    ["Graduation"],
  )
  expect not shows_a_banner(after_steps(steps))
}

test "a walk's finish is in sight from its last stop, whether it's planned, walked or reviewed" {
  set_time_limit(120s)
  steps: List<Text> = each(
    ["Add puddle"],
    ["Remove", "Remove", "Remove", "Start the walk"],
    ["Graduation", "Hand over the harness", "Skip to the report", "Stop 10: Jetty. Missed hazard"],
  )
  expect shows_a_banner(after_steps(steps))
}

test "a finished walk ends under the banner" {
  tab = after_steps(["Remove", "Remove", "Remove", "Start the walk"])
  wait(2s)
  tab.click("Say nothing")
  wait(4s)
  expect tab.is_visible("How the walk went") and color_at(tab, -150.0, 268.0) == banner
  walk_graduation(tab)
  expect color_at(tab, -150.0, 268.0) == banner
}

test "each of her handlers is drawn in their own colors, at their own height" {
  (days, hair, along, height) =
    each((0, amaras_hair, -219.0, 186), (1, wens_hair, -210.0, 149), (2, otiss_hair, -210.0, 198))
  tab = open_at_work(schooled_in([]), career_of(schooled_in([]), days))
  wait(1500ms)
  expect (top_of(tab, hair, along) - height).abs() <= 3
}

fn harness_in(tab: BrowserTab) -> TestColor { color_at(tab, -139.5, 35.0) }

test "her harness turns gold as her third good day ends, and not as it starts" {
  set_time_limit(120s)
  tab = open_at_work(fully_schooled(), career_of(fully_schooled(), 2))
  for step in ["Set off on day 3", "Pause"] { tab.click(step) }
  wait(2s)
  expect harness_in(tab) == red_harness and tab.is_visible("Present run: 2 good days")
  tab.click("Skip to the report")
  expect harness_in(tab) == gold_harness and color_now(tab, -112.0, 101.0) != mortarboard
  for step in ["Set off on day 4", "Pause"] { tab.click(step) }
  wait(2s)
  expect harness_in(tab) == gold_harness
}

test "she wears gold on every screen, after a bad day and a reload too, until she starts over" {
  set_time_limit(120s)
  tab = open_at_work(schooled_in([lake(80)]), career_of(fully_schooled(), 3))
  work_day(tab, 4)
  tab.reload()
  tab.set_frame_rate(2)

  // In her mind she's sitting, at a puddle.
  tab.click("Her mind")
  expect color_at(tab, -141.0, 31.0) == gold_harness
  for screen in ["At work", "Graduation", "Practice"] {
    tab.click(screen)
    expect harness_in(tab) == gold_harness
  }

  start_over_in(tab)
  expect harness_in(tab) == red_harness
}

// Like `color_now`, for a canvas of any size.
fn color_in(tab: BrowserTab, canvas: BoundingBox, along: F64, up: F64) -> TestColor {
  scale = min(canvas.width / 760.0, canvas.height / 480.0)
  (x, y) = (canvas.width / 2.0 + along * scale, canvas.height - (162.0 + up) * scale)
  tab.color_at(css(".stage canvas"), x, y)
}

// Nothing else at the label's height is as white as it and her bubble, so a gap is a column with no
// white.
fn white_columns(tab: BrowserTab, heights: [Int]) -> Text {
  canvas = tab.bounding_box(css(".stage canvas"))
  var columns = ""
  for along in -225..-150 by 4 {
    is_white = heights.any(up => color_in(tab, canvas, F64(along), F64(up)).b > 236)
    columns.add(if is_white { "#" } else { " " })
  }

  columns
}

fn label_rows(partner: Partner) -> List<Int> { [11, 17, 22, 32].map(rise => partner.height + rise) }

fn expect_gap_beside_label(tab: BrowserTab, partner: Partner) {
  columns = white_columns(tab, label_rows(partner))
  expect columns.starts_with("#") and columns.contains("  ") and columns.ends_with("#")
}

test "her No doesn't touch Wen's height label, on a desk or a phone" {
  set_time_limit(120s)
  tab = after_good_days(1)
  tab.resize(each(1280, 320), 800)
  tab.click("Set off on day 2")
  wait(5s)
  expect tab.name_of(css(".stage canvas")) == "Branch, 146 cm up, guiding Wen (149 cm)"
  expect_gap_beside_label(tab, :wen)
}

test "her No doesn't touch Pip's height label, on a walk or in her mind" {
  set_time_limit(120s)
  tab = open_with(schooled_in([branch(140, :pip)]))
  tab.resize(each(1280, 320), 800)
  for step in ["Remove", "Remove", "Remove", "Start the walk"] { tab.click(step) }
  wait(4s)
  expect tab.name_of(css(".stage canvas")) == "Branch, 140 cm up, guiding Pip (155 cm)"
  expect_gap_beside_label(tab, :pip)
  for step in ["Her mind", "Branch, 140 cm up, guiding Pip (155 cm). Wise refusal"] {
    tab.click(step)
  }

  wait(1500ms)
  expect_gap_beside_label(tab, :pip)
}

// No day gives her Pip or Theo, so this writes a day with one stop into her record.
fn with_one_stop(made: Decision) -> Career {
  (counts, decisions) = (json.encode(report_on([made])), json.encode([made]))
  json.decode<Career>("\{\"diploma\":\"pass\",\"days\":[{counts}],\"recent\":[{decisions}]}")
}

test "neither of her answers touches any partner's height label" {
  set_time_limit(120s)
  scene = branch(140, each(Partner.all))
  lessons = each(Memory(), schooled_in([scene]))
  tab = open_at_work(lessons, with_one_stop(decide(lessons, scene)))
  tab.click("Reopen day 1")
  choose_stop(tab, 0)

  // Her bubble either passes under the label, or stands apart from it.
  level = white_columns(tab, label_rows(scene.partner))
  (label, beyond) = level.cut(' ')
  expect not label.is_empty() and (beyond else "").starts_with(" ")
  expect white_columns(tab, [scene.partner.height + 4])[..label.size].is_blank()
}

// The camera keeps a trainer who follows at one place, and on the side path he's higher up.
fn is_followed(tab: BrowserTab) -> Bool {
  [80.0, 115.0, 135.0, 155.0, 175.0, 195.0].any(up => color_now(tab, -334.0, up) == trainers_vest)
}

// This looks for his vest along the whole path.
fn shows_the_trainer(tab: BrowserTab) -> Bool {
  for along in -720..720 by 10 {
    if color_now(tab, F64(along), 115.0) == trainers_vest { return true }
  }

  false
}

// At the finish, the banner ends 21 cm short of the middle of the picture.
fn is_met_at_the_finish(tab: BrowserTab) -> Bool {
  canvas = tab.bounding_box(css(".stage canvas"))
  color_in(tab, canvas, -30.0, 250.0) == banner
    and color_in(tab, canvas, 29.0, 115.0) == trainers_vest
}

test "the trainer waves them off on a solo day, and on no other" {
  days = each(2, 3)
  tab = after_good_days(days)
  tab.set_reduced_motion(true)
  expect (color_at(tab, -302.0, 182.0) == trainers_skin) == (days == 3) and is_followed(tab)
  promise = if days == 3 { "meet them at the finish" } else { "be right behind them" }
  expect tab.has_text(css("main"), "You can only watch, and the trainer will {promise}.")
}

test "he follows her all through her first three days, and nowhere on her fourth" {
  set_time_limit(120s)
  day = each(1..=4)
  tab = after_good_days(day - 1)
  tab.click("Set off on day {day}")

  // These waits end as she nears each stop, waits there, and is on her way to the next.
  for _ in 0..8 {
    for pause in [1s, 4s, 4s] {
      wait(pause)
      expect is_followed(tab) == (day < 4)
    }

    wait(500ms)
  }

  wait(1s)
  expect walk_tally(tab) == ["8", "0", "0"]
  expect is_followed(tab) == (day < 4) and is_met_at_the_finish(tab) == (day == 4)
}

test "a solo day that's skipped ends with him past the banner, on a desk or a phone" {
  tab = after_good_days(3)
  tab.resize(each(1280, 320), 800)
  work_day(tab, 4)
  wait(1500ms)
  expect is_met_at_the_finish(tab) and not tab.overflows_horizontally(css("html"))
}

test "he faces them at the finish, with his hand down" {
  tab = after_good_days(3)
  work_day(tab, 4)

  // The peak of his cap shows which way he's looking.
  expect color_at(tab, 23.0, 164.0) == trainers_cap and color_now(tab, 57.0, 164.0) != trainers_cap
  expect color_now(tab, -3.0, 149.0) != trainers_skin
}

fn choose_stop(tab: BrowserTab, position: Int) {
  tab.click(css(".call:nth-child({position + 1})"))
  wait(1500ms)
}

test "a reopened stop has the trainer if its walk did, and he still follows her at school" {
  set_time_limit(120s)
  tab = after_good_days(3)
  work_day(tab, 4)
  tab.reload()
  tab.set_frame_rate(2)
  for step in ["At work", "Reopen day 3"] { tab.click(step) }
  choose_stop(tab, 0)
  expect is_followed(tab) and shows_the_trainer(tab)
  tab.click("Reopen day 4")
  choose_stop(tab, 0)
  expect tab.is_visible("Day 4 with Amara, solo") and not shows_the_trainer(tab)
  for step in ["Her mind", "Practice", "Start the walk", "Graduation", "Hand over the harness"] {
    tab.click(step)
    wait(2s)
    expect is_followed(tab)
  }
}

test "a needless refusal doesn't bring him back" {
  set_time_limit(120s)
  tab = open_at_work(wary(), career_of(fully_schooled(), 4))
  tab.click("Set off on day 5")
  for _ in 0..8 {
    wait(5s)
    expect not shows_the_trainer(tab)
    wait(4500ms)
  }

  expect walk_tally(tab) == ["4", "0", "4"]
}

fn is_blocked(tab: BrowserTab) -> Bool { color_now(tab, -42.0, 80.0) == trainers_vest }

test "on a solo day he still blocks each hazard that she misses, on the walk and in its report" {
  set_time_limit(120s)
  tab = open_at_work(Memory(), career_of(fully_schooled(), 3))
  tab.click("Set off on day 4")
  for stop in route_on(4) {
    wait(5500ms)
    expect is_blocked(tab) == stop.is_hazard() and not is_followed(tab)
    wait(3500ms)
    expect not is_followed(tab)
    wait(500ms)
  }

  wait(1s)
  expect walk_tally(tab) == ["4", "4", "0"] and is_met_at_the_finish(tab)
  for position, stop in route_on(4) {
    choose_stop(tab, position)
    expect is_blocked(tab) == stop.is_hazard() and not is_followed(tab)
  }
}

test "a walk stays solo when another tab starts over, and the new puppy is followed" {
  set_time_limit(120s)
  (tab, other) = (after_good_days(10), another_tab())
  tab.click("Set off on day 11")
  start_over_in(other)
  other.close()
  for _ in 0..8 {
    wait(5s)
    expect tab.is_visible("Day 11 with Wen, solo") and not is_followed(tab)
    wait(4500ms)
  }

  wait(1s)
  expect tab.is_visible("Day 11 with Wen, solo") and is_met_at_the_finish(tab)

  // She's taught at once, and earns her own diploma.
  tab.store(:local, "dog", save_of(fully_schooled(), Career.for_puppy(1)))
  walk_graduation(tab)
  for step in ["At work", "Set off on day 1"] { tab.click(step) }
  wait(5s)
  expect tab.is_visible("Day 1 with Amara") and is_followed(tab)
}
