// The page has to fit the narrowest phone.
import test_tabs { BrowserTab, css, wait }
import ./playing { nearly_ready, open_with, rename_in, save_of }
import ./rules/career { Career }
import ./rules/memory { Memory }
import ./rules/schooling { branch, career_of, fully_schooled, schooled_in, with_ducks }

with test_tabs

fn on_a_small_phone(lessons: Memory, name: Str, career: Career? = none) -> BrowserTab {
  tab = open_with(lessons, career)
  tab.resize(320, 640)
  rename_in(tab, name)
  expect tab.is_visible("Your dog, {name}")
  tab
}

test "a name of sixteen Ws doesn't make Her mind scroll sideways" {
  tab = on_a_small_phone(Memory(), "W".repeat(16))
  tab.click("Her mind")
  expect not tab.overflows_horizontally(css("html"))
}

test "both partners' buttons lie inside their panel" {
  tab = on_a_small_phone(Memory(), "Bo")
  tab.click(each("Practice", "Her mind"))
  panel = tab.bounding_box(css(".panel:has(.segmented)"))
  for partner in ["With Pip, 155 cm", "With Theo, 190 cm"] {
    button = tab.bounding_box(partner)
    expect panel.x < button.x and button.x + button.width < panel.x + panel.width
  }
}

// Nothing may spill out of any of these, or be cut off by it.
const boxes =
  "html, .masthead, [role=tablist], .name-tag, .caption, .panel, .panel > *, .panel button, dialog"

fn expect_all_to_fit(tab: BrowserTab, steps: [Text]) {
  for step in steps {
    tab.click(step)
    if step == "Start the walk" { wait(2s) }
    expect not tab.overflows_horizontally(css(boxes))
  }
}

// The form takes any sixteen characters, and ‱ is half as wide again as W.
test "with any name, all that's on each screen stays inside its box" {
  set_time_limit(120s)
  name = each("Bo", "W".repeat(16), "‱".repeat(16))
  tab = on_a_small_phone(Memory(), name)
  expect_all_to_fit(tab, [
    "Your dog, {name}", "Start over", "Keep them", "Add puddle", "Start the walk", "Correct",
    "Her mind", "Forget Open water, 80 cm deep", "Graduation", "Hand over the harness",
    "Skip to the report", "Stop 4: Shop sign. Missed hazard", "Practice her mistakes", "At work",
  ])
}

test "with any name, her diploma and her wordiest lessons stay inside their boxes" {
  set_time_limit(120s)
  education = nearly_ready + [with_ducks(branch(220, :theo)), branch(220, :theo)]
  tab = on_a_small_phone(schooled_in(education), each("W", "‱").repeat(16))
  expect_all_to_fit(tab, [
    "Her mind",
    "With Theo, 190 cm",
    "Forget Branch with ducks, 220 cm up, guiding Theo (190 cm)",
    "Graduation",
    "Hand over the harness",
    "Skip to the report",
  ])
  expect tab.is_visible(css(".diploma"))
}

test "with any name and 100 days in her record, every screen stays inside its boxes" {
  set_time_limit(120s)
  var career = career_of(Memory(), 97)
  for _ in 0..3 { expect career.work(fully_schooled()) }
  tab = on_a_small_phone(Memory(), each("W", "‱").repeat(16), career)
  expect_all_to_fit(tab, ["Her mind", "Graduation", "At work", "Reopen day 100"])
  expect tab.is_visible(css(".celebration"))
  expect_all_to_fit(tab, [
    css(".call:first-child"),
    "Set off on day 101",
    "Skip to the report",
    "Practice her mistakes",
  ])
}

// This is over half of what a browser has room for.
test "she can go on after 50,000 days, and her totals still fit" {
  set_time_limit(120s)
  tab = on_a_small_phone(Memory(), "Bo")
  older = `{"right_calls":4,"missed_hazards":2,"needless_refusals":2},`.repeat(50_000)
  save = save_of(Memory(), career_of(Memory(), 20))
  tab.store(:local, "dog", save.replace(`"days":[`, `"days":[` + older))
  expect_all_to_fit(tab, ["At work", "Set off on day 50021", "Skip to the report"])
  expect tab.texts(css(".record .tally dd")) == ["200084", "100084", "100000"]
}
