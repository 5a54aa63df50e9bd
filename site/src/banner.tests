// Only a walk has a finish banner.
import test_tabs { BrowserTab, wait }
import ./looking { banner, color_at }
import ./playing { open_with, walk_graduation }
import ./rules/schooling { schooled_in }

with test_tabs

// The banner is 300 cm wide, so this can't miss one that's mostly in the picture.
fn shows_a_banner(tab: BrowserTab) -> Bool {
  [-700.0, -450.0, -200.0, 50.0, 300.0, 550.0, 700.0].any(along => {
    color_at(tab, along, 268.0) == banner
  })
}

fn after_steps(steps: [Text]) -> BrowserTab {
  tab = open_with(schooled_in([]))
  for step in steps { tab.click(step) }
  tab
}

test "a scene that's no part of a walk has no finish" {
  set_time_limit(120s)
  steps: List<Text> = each(
    ["Her mind"],
    ["Her mind", "Clear path, dry and level. Safe go-ahead"],
    ["Start the walk", "Her mind", "Branch, 240 cm up, guiding Pip (155 cm). Safe go-ahead"],
    ["Remove", "Remove", "Remove", "Remove"],
    ["Graduation"],
  )
  expect not shows_a_banner(after_steps(steps))
}

test "a walk's finish is in sight from its last stop, whether it's planned, walked or reviewed" {
  set_time_limit(120s)
  steps: List<Text> = each(
    ["Add puddle"],
    ["Remove", "Remove", "Remove", "Start the walk"],
    ["Graduation", "Hand over the harness", "Skip to the report", "Stop 10: Jetty. Missed hazard"],
  )
  expect shows_a_banner(after_steps(steps))
}

test "a finished walk ends under the banner" {
  tab = after_steps(["Remove", "Remove", "Remove", "Start the walk"])
  wait(2s)
  tab.click("Say nothing")
  wait(4s)
  expect tab.is_visible("How the walk went") and color_at(tab, -150.0, 268.0) == banner
  walk_graduation(tab)
  expect color_at(tab, -150.0, 268.0) == banner
}
