import test_tabs { css, wait }
import ./playing { expect_reasons, open_with, saved_dog }
import ./rules/schooling { branch, curb, lake, puddle, schooled_in, with_ducks }

with test_tabs

test "the chart shows where she draws the line" {
  tab = open_with(schooled_in([curb(10), curb(60)]))
  tab.click("Her mind")
  expect tab.texts(css(".forecasts-curb button"))
    == ["10 OK", "20 OK", "30 OK✗", "40 No", "50 No", "60 No", "70 No", "80 No"]
  tab.click("Curb, 30 cm down. Missed hazard")

  // They pull as 1/21², 1/31² and 1/91².
  expect tab.texts(css(".pull")) == ["OK 66%", "No 30%", "OK 4%"]

  // A full bar is 92 pixels wide.
  expect tab.bounding_boxes(css(".bar > div")).map(box => box.width.round()) == [61.0, 28.0, 4.0]
}

test "the reasons say so when the vote is tied, and mark the lessons that were outvoted" {
  tab = open_with(schooled_in([curb(20), curb(40)]))
  for step in ["Her mind", "Curb, 30 cm down. Missed hazard"] { tab.click(step) }
  expect tab.texts(css(".outvoted .pull")) == ["No 50%"]
  expect tab.is_visible("Her closest lessons vote. The closer, the louder.")
  tab.click("Forget Clear path, dry and level")
  expect tab.is_visible("Why she says no") and tab.texts(css(".outvoted .pull")) == ["OK 50%"]
  expect tab.is_visible("The vote is tied, and when in doubt she stops.")
}

test "the chart follows the partner and the ducks" {
  tab = open_with(schooled_in([
    branch(150, :pip), branch(160, :pip), puddle(8), with_ducks(lake(40)),
  ]))
  tab.click("Her mind")
  missed = css(".forecasts-branch .outcome-missed_hazard b")
  balked = css(".forecasts-puddle .outcome-needless_refusal")
  expect tab.count(missed) == 0 and tab.count(balked) == 0
  tab.click("With Theo, 190 cm")
  expect tab.texts(missed) == ["160", "170", "180", "190"]
  tab.click("Ducks")
  expect tab.count(balked) == 5
}

test "the reasons are for the very scene that's chosen, with its partner and its ducks" {
  memory = schooled_in([branch(170, :pip), branch(170, :theo), with_ducks(branch(200, :theo))])
  tab = open_with(memory)
  before = saved_dog(tab)
  for step in ["Her mind", "Branch, 170 cm up, guiding Pip (155 cm). Safe go-ahead"] {
    tab.click(step)
  }

  expect_reasons(tab, decide(memory, branch(170, :pip)))
  tab.click("With Theo, 190 cm")
  expect_reasons(tab, decide(memory, branch(170, :theo)))
  tab.click("Ducks")
  expect_reasons(tab, decide(memory, with_ducks(branch(170, :theo))))
  expect saved_dog(tab) == before
}

test "inspecting her teaches her nothing, even with a walk waiting for its answer" {
  tab = open_with(schooled_in([lake(80)]))
  before = saved_dog(tab)
  tab.click("Start the walk")
  wait(2s)
  tab.click("Her mind")
  chart = tab.texts(css(".forecast"))
  for depth in [2, 8, 14] { tab.click("Puddle, {depth} cm deep. Needless refusal") }
  tab.press("c")
  expect tab.texts(css(".forecast")) == chart and saved_dog(tab) == before
  tab.click("Practice")
  tab.press("c")
  expect saved_dog(tab) != before
}

// The compiler checks that only these buttons can teach or erase, but not that it takes a press.
test "pointing at a button that changes her, or moving the focus to it, changes nothing" {
  tab = open_with(schooled_in([lake(80)]))
  before = saved_dog(tab)
  tab.click("Start the walk")
  wait(2s)
  for (screen, button) in [
    ("Practice", "Praise"),
    ("Practice", "Correct"),
    ("Practice", "Say nothing"),
    ("Her mind", "Forget Open water, 80 cm deep"),
  ] {
    tab.click(screen)
    tab.hover(button)
    tab.focus(button)
    tab.right_click(button)
    tab.press("tab")
    expect saved_dog(tab) == before and tab.count(css(".reply.given")) == 0
  }
}
