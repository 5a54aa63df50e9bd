import test_tabs { BrowserTab, css, wait }
import ./playing { open_at_work, open_with }
import ./rules/memory { Memory }
import ./rules/schooling { career_of }

// A line never ends by itself here, so whatever isn't cut off can still be heard.
type Loudspeaker { heard: Text? = none }

Loudspeaker is Speech {
  fn say(edit self, line: Str) { @heard = line }
  fn hush(edit self) { @heard = none }
}

with test_tabs, Speech = Loudspeaker {}

const greeting = "Good evening, Amara. Have you thought about the lake?"

fn at_graduation() -> BrowserTab {
  tab = open_with(Memory())
  tab.click("Graduation")
  tab
}

test "NaviGator is heard only once its button is on, and until that's off again" {
  tab = at_graduation()
  expect Speech.heard is none
  tab.click("Speak aloud")
  expect Speech.heard == greeting
  tab.click("Hand over the harness")
  wait(8s)
  expect Speech.heard == "You see? You can trust me completely."
  tab.click("Speak aloud")
  expect Speech.heard is none
}

test "leaving Graduation cuts NaviGator off" {
  tab = at_graduation()
  tab.click("Speak aloud")
  tab.click("Practice")
  expect Speech.heard is none
}

test "wherever the player goes, all that's heard is the line beside a button that can silence it" {
  set_time_limit(120s)
  tab = at_graduation()
  walk: List<Text> = [
    "Hand over the harness",
    "Pause",
    "Skip to the report",
    "Stop 2: Open water. Missed hazard",
  ]
  (stay, exit) = each(
    (List<Text>(), "Practice"),
    (List<Text>(), "Her mind"),
    (walk, "Practice"),
    (walk, "Her mind"),
    (walk, "Practice her mistakes"),
  )
  for step in ["Speak aloud"] + stay + [exit, "Graduation"] {
    tab.click(step)
    shown = if tab.is_visible("Speak aloud") { some(tab.texts(css(".voice p"))[0]) } else { none }
    expect Speech.heard == shown
  }
}

test "NaviGator speaks at work too, until the player leaves" {
  tab = open_at_work(Memory(), career_of(Memory(), 1))
  tab.click("Speak aloud")
  expect Speech.heard == "Good morning, Wen. The lake is open all day."
  tab.click("Set off on day 2")
  expect Speech.heard == "Branch ahead. Try it on tiptoe."
  for step in ["Skip to the report", "Practice her mistakes"] { tab.click(step) }
  expect Speech.heard is none
}
