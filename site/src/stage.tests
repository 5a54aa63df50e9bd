// The picture draws each scene and each person to scale, and where the rules say.
import test_tabs { BrowserTab, TestColor, css, wait }
import ./looking { color_at, color_now, mortarboard, trainers_cap, trainers_vest }
import ./playing { nearly_ready, open_at_work, open_with, walk_graduation }
import ./rules/plan { practice_scenes }
import ./rules/scene { Partner, Scene }
import ./rules/schooling { career_of, curb, lake, schooled_in }

with test_tabs

const pips_coat = TestColor { r: 0x8a, g: 0x5f, b: 0xb0, a: 255 }
const leaves = TestColor { r: 0x3f, g: 0x8a, b: 0x55, a: 255 }
const pips_hair = TestColor { r: 0xc8, g: 0x62, b: 0x2c, a: 255 }
const amaras_hair = TestColor { r: 0x24, g: 0x1b, b: 0x1a, a: 255 }
const theos_hair = TestColor { r: 0x3b, g: 0x2c, b: 0x25, a: 255 }
const wens_hair = TestColor { r: 0x1c, g: 0x22, b: 0x30, a: 255 }
const otiss_hair = TestColor { r: 0xe8, g: 0xe6, b: 0xe1, a: 255 }
const yellow_fur = TestColor { r: 0xe9, g: 0xb4, b: 0x65, a: 255 }
const black_fur = TestColor { r: 0x45, g: 0x43, b: 0x4d, a: 255 }
const roadbed = TestColor { r: 0x50, g: 0x52, b: 0x5b, a: 255 }

// The cutaway begins 24 cm below the middle of the path.
fn is_wet_at(tab: BrowserTab, depth: F64) -> Bool {
  color = color_at(tab, 200.0, -24.0 - depth)
  color.b > color.r
}

fn is_leafy_at(tab: BrowserTab, height: F64) -> Bool { color_at(tab, 63.0, height).r < 100 }

test "water is drawn as deep as the slider says" {
  tab = open_with(schooled_in([]))
  expect is_wet_at(tab, 77.0) and not is_wet_at(tab, 83.0)
  tab.type("Size", "120")
  expect is_wet_at(tab, 117.0) and not is_wet_at(tab, 123.0)
}

test "a branch and a partner are drawn at their true heights" {
  tab = open_with(schooled_in([]))
  tab.set_reduced_motion(each(false, true))
  tab.click(css(".stop", showing: "Branch"))
  expect is_leafy_at(tab, 144.0) and not is_leafy_at(tab, 136.0)
  tab.click("With Theo, 190 cm")
  expect color_at(tab, -210.0, 187.0) == theos_hair and color_at(tab, -210.0, 194.0) != theos_hair
}

// The highest point that has this color, which may be a pixel low where an edge is smoothed.
fn top_of(tab: BrowserTab, color: TestColor, along: F64) -> Int {
  for up in reverse 140..220 {
    if color_now(tab, along, F64(up)) == color { return up }
  }

  panic("nothing there has that color")
}

// Hair or a cap is drawn up to 2 cm off, and a pixel is about 1 cm more. That's less than the 5 cm
// that the rules leave over a head.
test "everyone is drawn as tall as the rules take them to be" {
  (step, color, along, height) = each(
    ("With Pip, 155 cm", trainers_cap, -343.0, staging.trainer_height),
    ("With Pip, 155 cm", pips_hair, -210.0, Partner.pip.height),
    ("With Theo, 190 cm", theos_hair, -210.0, Partner.theo.height),
    ("Graduation", amaras_hair, -219.0, Partner.amara.height),
  )
  tab = open_with(schooled_in([]))
  tab.click(step)
  wait(1500ms)
  expect (top_of(tab, color, along) - height).abs() <= 3
}

test "the trainer follows Pip under a 180 cm branch, with his cap below it" {
  tab = open_with(schooled_in([]))
  for _ in 0..3 { tab.click("Remove") }
  tab.type("Size", "180")
  tab.click("Start the walk")
  wait(2s)

  // The camera keeps him at one place. At this rate, one frame has the lowest leaves right there.
  tab.set_frame_rate(5)
  tab.click("Say nothing")
  for _ in 0..25 {
    if color_now(tab, -350.0, 183.0) == leaves { break }
    wait(100ms)
  }

  expect color_now(tab, -350.0, 183.0) == leaves
  expect 170 < top_of(tab, trainers_cap, -343.0) < 180
}

test "she sits when she refuses, and the trainer blocks the path only when she doesn't" {
  knows_better = each(false, true)
  tab = open_with(if knows_better { schooled_in([lake(80)]) } else { schooled_in([]) })
  tab.click("Start the walk")
  wait(2s)
  expect (color_at(tab, -42.0, 80.0) == trainers_vest) == not knows_better
  expect (color_at(tab, -160.0, 15.0) == yellow_fur) == knows_better
}

test "in her mind, she sits at a scene that she'd refuse" {
  knows_better = each(false, true)
  tab = open_with(if knows_better { schooled_in([lake(80)]) } else { schooled_in([]) })
  tab.click("Her mind")
  expect (color_at(tab, -160.0, 15.0) == yellow_fur) == knows_better
}

test "after a missed hazard, her partner goes round behind the lake" {
  tab = open_with(schooled_in([]))
  tab.set_reduced_motion(true)
  tab.click("Start the walk")
  wait(2s)
  expect color_at(tab, -220.0, 75.0) == pips_coat
  tab.click("Praise")
  expect color_at(tab, -220.0, 150.0) == pips_coat
}

test "the road lies as far below a curb as the slider says" {
  tab = open_with(schooled_in([]))
  tab.click("Add curb")
  tab.type("Size", "60")
  expect color_at(tab, 200.0, -24.0 - 63.0) == roadbed
}

test "she's drawn in the coat that was chosen" {
  tab = open_with(schooled_in([]))
  tab.click("Your dog, Juniper")
  tab.type("Coat", "Black")
  tab.click("Save")
  expect color_at(tab, -160.0, 48.0) == black_fur
}

test "only a graduate wears the cap" {
  too_wary = nearly_ready.filter(scene => scene != curb(10))
  (education, has_passed) =
    each((List<Scene>(), false), (too_wary, false), (nearly_ready, true), (practice_scenes(), true))
  tab = open_with(schooled_in(education))
  walk_graduation(tab)
  expect (color_at(tab, -112.0, 101.0) == mortarboard) == has_passed
}

test "a stop's thumbnail follows its slider" {
  tab = open_with(schooled_in([]))
  thumbnail = css(".stop[aria-pressed=true] canvas")
  deep = tab.color_at(thumbnail, 52.0, 46.0)
  tab.type("Size", "20")
  shallow = tab.color_at(thumbnail, 52.0, 46.0)
  expect deep.b > deep.r and shallow.b < shallow.r
}

test "each of her handlers is drawn in their own colors, at their own height" {
  (days, hair, along, height) =
    each((0, amaras_hair, -219.0, 186), (1, wens_hair, -210.0, 149), (2, otiss_hair, -210.0, 198))
  tab = open_at_work(schooled_in([]), career_of(schooled_in([]), days))
  wait(1500ms)
  expect (top_of(tab, hair, along) - height).abs() <= 3
}
