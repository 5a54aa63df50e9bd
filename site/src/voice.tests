import test_tabs { BrowserTab, css, wait }
import ./playing { open_with }
import ./rules/memory { Memory }

// A line never ends by itself here, so whatever isn't cut off can still be heard.
type Loudspeaker { heard: Text? = none }

Loudspeaker is Speech {
  fn say(edit self, line: Str) { @heard = line }
  fn hush(edit self) { @heard = none }
}

with test_tabs, Speech = Loudspeaker {}

const greeting = "Good evening, Amara. Have you thought about the lake?"

fn at_graduation() -> BrowserTab {
  tab = open_with(Memory())
  tab.click("Graduation")
  tab
}

test "NaviGator is heard only once its button is on, and until that's off again" {
  tab = at_graduation()
  expect Speech.heard is none
  tab.click("Speak aloud")
  expect Speech.heard == greeting
  tab.click("Hand over the harness")
  wait(8s)
  expect Speech.heard == "You see? You can trust me completely."
  tab.click("Speak aloud")
  expect Speech.heard is none
}

test "leaving Graduation cuts NaviGator off" {
  tab = at_graduation()
  tab.click("Speak aloud")
  tab.click("Practice")
  expect Speech.heard is none
}
