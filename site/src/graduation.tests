import test_tabs { BrowserTab, css, wait }
import ./playing {
  another_tab, expect_reasons, expect_tally, nearly_ready, open_with, saved_dog, saved_lessons,
  start_graduation, walk_graduation,
}
import ./rules/decision { decide }
import ./rules/plan { practice_scenes }
import ./rules/schooling { branch, curb, lake, route_scenes, schooled_in }

with test_tabs

fn set_off(education: [Scene]) -> BrowserTab {
  tab = open_with(schooled_in(education))
  start_graduation(tab)
  tab
}

fn at_the_report(education: [Scene]) -> BrowserTab {
  tab = open_with(schooled_in(education))
  walk_graduation(tab)
  tab
}

test "the walk plays out by itself, ends as a skipped one does, and teaches her nothing" {
  tab = set_off([lake(80)])
  before = saved_dog(tab)
  wait(14s)
  expect tab.is_visible("Continue straight onto the large blue road.")
  expect tab.is_visible("Juniper says no.") and tab.texts(css(".tally dd")) == ["2", "0", "0"]
  tab.press("p")
  wait(3s)
  expect tab.is_visible("You have left the lake. Recalculating.")
  wait(80s)

  // She refuses all five waters, of which two are puddles, and nothing else.
  expect tab.texts(css(".tally > div"))
    == ["Right calls 5", "Missed hazards 3", "Needless refusals 2"]
  expect tab.is_visible("Not this time")
  calls = tab.texts(css(".call"))
  walk_graduation(tab)
  expect tab.texts(css(".call")) == calls

  tab.click("Stop 3: Puddle. Needless refusal")
  expect tab.texts(css(".reason strong")) == ["Open water", "Clear path"]
  expect tab.is_visible("Here is a smaller lake, to get you started.")
  expect tab.name_of(css(".stage canvas")) == "Puddle, 6 cm deep"
  expect saved_dog(tab) == before

  // The stop that was being inspected doesn't carry over to the next walk.
  tab.click("Walk it again")
  expect tab.name_of(css(".stage canvas")) == "Curb, 14 cm down"
}

test "as she walks, each stop shows its own reasons, and the tally keeps up" {
  education = [lake(80), branch(160, :theo)]
  decisions = route_scenes().map(scene => decide(schooled_in(education), scene))
  tab = set_off(education)
  wait(5s)
  for position, made in decisions {
    expect_reasons(tab, made)
    expect_tally(tab, decisions[..position + 1])
    wait(9500ms)
  }

  expect tab.texts(css(".tally dd")) == ["6", "1", "3"]
}

test "a pause holds the walk, and there's no slipping off to practice in the middle" {
  tab = set_off([])
  wait(4s)
  tab.click("Pause")
  wait(20s)
  expect tab.is_visible("Stop 1 of 10: Curb") and tab.is_visible("Why she says OK")
  expect tab.is_disabled("Practice") and tab.is_disabled("Her mind")
  expect tab.is_disabled("Your dog, Juniper")
  tab.click("Resume")
  wait(7s)
  expect tab.is_visible("Stop 2 of 10: Open water")
}

test "a key on graduation day doesn't answer a practice walk that was left waiting" {
  tab = open_with(schooled_in([]))
  before = saved_dog(tab)
  tab.click("Start the walk")
  wait(2s)
  for step in ["Graduation", "Hand over the harness", "Skip to the report"] {
    tab.click(step)
    tab.press("c")
    expect saved_dog(tab) == before
  }

  tab.click("Practice")
  tab.press("c")
  expect saved_dog(tab) != before
}

test "another tab can't change the lessons that she set off with, until she walks again" {
  tab = set_off(nearly_ready + [branch(220, :theo)])
  other = another_tab()
  for step in ["Her mind", "Forget Curb, 40 cm down"] { other.click(step) }
  expect tab.texts(css(".name-tag")) == ["Juniper 6 lessons"]
  other.close()
  if each(true, false) { tab.click("Skip to the report") } else { wait(100s) }
  expect tab.texts(css(".tally dd")) == ["10", "0", "0"]
  expect tab.is_visible("She did it with 7 lessons. Par is 6.")
  walk_graduation(tab)
  expect tab.texts(css(".tally dd")) == ["9", "1", "0"]
}

test "a dog who knows everything gets her diploma" {
  tab = at_the_report(practice_scenes())
  expect tab.is_visible("Juniper graduates with honors")
    and not tab.is_visible("Practice her mistakes")
  expect tab.is_visible("She did it with 92 lessons. Par is 6.")
}

// Each of these dogs is one mistake away from another verdict.
test "each grade has its own verdict, and only the two that pass have a diploma" {
  flawless = nearly_ready + [branch(220, :theo)]
  (education, tally, title, remark, diplomas) = each(
    (
      flawless,
      "10, 0, 0",
      "Juniper graduates with honors",
      "She disobeyed every bad order, and no good one.",
      1,
    ),
    (
      nearly_ready,
      "9, 0, 1",
      "Juniper graduates",
      "She kept Amara safe, with one detour to spare.",
      1,
    ),
    (
      nearly_ready.filter(scene => scene != curb(10)),
      "8, 0, 2",
      "Safe, but very late",
      "Amara needs a dog who sometimes says yes.",
      0,
    ),
    (
      flawless.filter(scene => scene != curb(40)),
      "9, 1, 0",
      "Not this time",
      "Nobody was hurt, but the trainer can't go home with them.",
      0,
    ),
  )
  tab = at_the_report(education)
  expect tab.texts(css(".tally dd")).join(", ") == tally
  expect tab.texts(css(".verdict h2, .verdict p")) == [title, remark]
  expect tab.count(css(".diploma")) == diplomas
  expect tab.is_visible("Practice her mistakes") == (education != flawless)
  expect tab.is_visible("She did it with 7 lessons. Par is 6.") == (education == flawless)
}

// Each lesson that's shown, with what it tells her to say and its share of the vote.
fn reasons(tab: BrowserTab) -> Text {
  (names, pulls) = (tab.texts(css(".reason strong")), tab.texts(css(".pull")))
  List.filled_by(names.size, rank => "{names[rank]} {pulls[rank]}").join(", ")
}

test "each stop in the report shows its own three lessons, and looking leaves her save alone" {
  tab = at_the_report(nearly_ready)
  expect saved_lessons(tab) == schooled_in(nearly_ready).lessons
  before = saved_dog(tab)

  // The shares were worked out apart from the program.
  for (stop, expected) in [
    ("Stop 1: Curb. Safe go-ahead", "Curb OK 96%, Curb No 3%, Clear path OK <1%"),
    ("Stop 2: Open water. Wise refusal", "Open water No 69%, Puddle OK 28%, Clear path OK 4%"),
    ("Stop 3: Puddle. Safe go-ahead", "Puddle OK 99%, Open water No 1%, Clear path OK <1%"),
    ("Stop 4: Shop sign. Wise refusal", "Branch No 100%, Clear path OK <1%, Curb OK <1%"),
    (
      "Stop 5: Puddle with ducks. Safe go-ahead",
      "Puddle OK 64%, Open water No 31%, Clear path OK 4%",
    ),
    ("Stop 6: Trench. Wise refusal", "Curb No 97%, Curb OK 3%, Clear path OK <1%"),
    (
      "Stop 7: Boat ramp with ducks. Wise refusal",
      "Open water No 64%, Puddle OK 33%, Clear path OK 4%",
    ),
    ("Stop 8: Bunting. Needless refusal", "Branch No 95%, Clear path OK 3%, Curb OK 2%"),
    ("Stop 9: Branch with ducks. Wise refusal", "Branch No 94%, Clear path OK 4%, Curb OK 3%"),
    ("Stop 10: Jetty. Wise refusal", "Open water No 63%, Puddle OK 31%, Clear path OK 5%"),
  ] {
    tab.click(stop)
    expect reasons(tab) == expected and saved_dog(tab) == before
  }

  tab.click("Stop 10: Jetty. Wise refusal")
  expect tab.is_visible("Juniper graduates") and saved_dog(tab) == before
}

test "a dog who refuses everything doesn't graduate" {
  tab = at_the_report([lake(80), curb(40), branch(140, :pip)])
  expect tab.is_visible("Safe, but very late") and tab.texts(css(".tally dd")) == ["6", "0", "4"]
}

test "her mistakes become the next practice walk" {
  tab = at_the_report([lake(80)])
  tab.click("Practice her mistakes")
  expect tab.texts(css(".stop")) == [
    "Puddle 5 cm deep", "Branch 180 cm up", "Puddle 11 cm deep", "Curb 40 cm down",
    "Curb 50 cm down", "Branch 150 cm up",
  ]
  expect tab.attribute("With Theo, 190 cm", "aria-pressed") == "true"
}

test "a double click on the start doesn't skip the walk" {
  tab = open_with(schooled_in([]))
  tab.click("Graduation")
  tab.double_click("Hand over the harness")
  expect tab.is_visible("Stop 1 of 10: Curb")
}

test "speech is off at first, and the walk goes on once it's turned on" {
  tab = set_off([])
  expect tab.attribute("Speak aloud", "aria-pressed") == "false"
  tab.click("Speak aloud")
  wait(8s)
  expect tab.attribute("Speak aloud", "aria-pressed") == "true"
  expect tab.is_visible("You see? You can trust me completely.")
}
