import test_tabs { BrowserTab, css, wait }
import ./playing {
  expect_reasons, expect_tally, open_on, open_with, saved_dog, saved_lessons, walk_tally,
}
import ./rules/decision { Decision, decide }
import ./rules/memory { Choice, Memory }
import ./rules/plan { practice_scenes }
import ./rules/report { outcome_of }
import ./rules/schooling { branch, curb, lake, puddle, schooled_in, with_ducks }

with test_tabs

fn at_the_lake() -> BrowserTab {
  tab = open_with(Memory())
  tab.click("Start the walk")
  wait(2s)
  tab
}

test "the first lesson in README.md runs as it's shown there" {
  tab = open_on(none)
  stepped_in = "Juniper says OK, and the trainer steps in."
  tab.click("Start the walk")
  wait(2s)
  expect tab.is_visible("Stop 1 of 4: Open water") and tab.is_visible(stepped_in)
  expect tab.is_visible("Why she says OK") and tab.texts(css(".pull")) == ["OK 100%"]
  tab.click("Correct")
  wait(5s)
  expect tab.is_visible("Stop 2 of 4: Puddle") and tab.is_visible("Juniper says no.")
  expect tab.has_text(css(".reason", showing: "Open water"), "83%")
  tab.click("Correct")
  wait(5s)
  expect tab.is_visible("Stop 3 of 4: Curb") and tab.is_visible("Juniper says OK.")
  tab.click("Praise")
  wait(5s)
  expect tab.is_visible("Stop 4 of 4: Branch") and tab.is_visible(stepped_in)
  tab.click("Correct")
  wait(5s)
  expect tab.is_visible("How the walk went") and walk_tally(tab) == ["1", "2", "1"]
  tab.click("Walk it again")
  for _ in 0..4 {
    wait(5s)
    tab.click("Say nothing")
  }

  wait(5s)
  expect walk_tally(tab) == ["4", "0", "0"] and tab.count(css(".note")) > 0
}

test "warned off the lake, she balks at a puddle, and the page shows why" {
  tab = at_the_lake()
  expect tab.texts(css(".commentary p")) == [
    "Juniper says OK, and the trainer steps in.",
    "Missed hazard It's too deep for Pip to wade.",
  ]
  expect tab.texts(css(".reason")) == ["Clear path dry and level Praised for going ahead OK 100%"]
  expect tab.texts(css(".reply small"))
    == ["She learns to go ahead here.", "She learns to refuse here.", "She learns nothing."]
  tab.click("Correct")
  wait(5s)
  expect tab.is_visible("Stop 2 of 4: Puddle")
  expect tab.texts(css(".commentary p"))
    == ["Juniper says no.", "Needless refusal Pip would only get wet shoes."]

  // The lake differs by 72 and the path by 158, so they pull as 1/73² to 1/159².
  expect tab.texts(css(".reason")) == [
    "Open water 80 cm deep Corrected for going ahead No 83%",
    "Clear path dry and level Praised for going ahead OK 17%",
  ]
  expect tab.texts(css(".reply small"))[0] == "She learns to refuse here."
}

test "praise and correction each save their lesson, by button or key, and she acts on it" {
  set_time_limit(120s)
  (choice, label, key, feedback, moral) = each(
    (Choice.go, "Praise", "p", Feedback.praise, "OK"),
    (Choice.go, "Correct", "c", Feedback.correct, "No"),
    (Choice.refuse, "Praise", "p", Feedback.praise, "No"),
    (Choice.refuse, "Correct", "c", Feedback.correct, "OK"),
  )
  known = schooled_in(if choice == :go { [curb(10)] } else { [lake(120)] })
  tab = open_with(known)
  tab.click("Start the walk")
  wait(2s)
  if each(true, false) { tab.click(label) } else { tab.press(key) }
  expect saved_lessons(tab) == [Lesson { scene: lake(80), choice, feedback }] + known.lessons

  tab.click("End the walk")
  tab.click("Start the walk")
  wait(2s)
  expect tab.texts(css(".pull"))[0] == "{moral} 100%"
}

test "a key that's meant for a dialog, or for the browser, doesn't answer her" {
  tab = at_the_lake()
  before = saved_dog(tab)
  for key in ["ctrl+c", "meta+c", "ctrl+p"] { tab.press(key) }
  tab.click("Your dog, Juniper")
  for control in ["Name", "Coat", "Cancel"] { tab.press_in(control, "c") }
  tab.click("Start over")
  tab.press_in("Keep them", "p")
  tab.click("Keep them")
  expect saved_dog(tab) == before
  tab.press("c")
  expect saved_dog(tab) != before
}

test "she waits for an answer, and saying nothing teaches her nothing" {
  tab = at_the_lake()
  before = saved_dog(tab)
  wait(20s)
  expect tab.is_visible("Stop 1 of 4: Open water")
  tab.click("Say nothing")
  wait(5s)
  expect tab.is_visible("Juniper says OK.") and saved_dog(tab) == before
}

test "keys count only while she's waiting, and only the first one does" {
  tab = open_with(Memory())
  before = saved_dog(tab)
  tab.press("p")
  tab.click("Start the walk")
  for key in ["n", "p", "c"] { tab.press(key) }
  expect saved_dog(tab) == before and tab.is_visible("She's having a look.")
  wait(2s)
  for key in ["c", "p", "n"] { tab.press(key) }
  expect tab.name_of(css(".reply.given")) == "Correct"
  wait(5s)
  expect tab.is_visible("Juniper says no.")
}

test "holding P praises the choice in front of her, and not the next one too" {
  tab = at_the_lake()
  tab.key_down("p")
  wait(5s)
  tab.key_repeat("p")
  expect saved_lessons(tab).map(lesson => lesson.scene) == [lake(80), Scene { kind: :path }]
}

test "no key answers her just by being held down" {
  set_time_limit(120s)
  reply = each(Reply.all)
  key = each(Text(reply.keys), "enter", "space")
  tab = open_with(Memory())
  before = saved_dog(tab)
  tab.click("Start the walk")
  tab.focus(reply.label)
  tab.key_down(key)
  wait(2s)
  tab.key_repeat(key)
  expect saved_dog(tab) == before and tab.count(css(".reply.given")) == 0

  tab.key_up(key)
  tab.press(key)
  expect tab.name_of(css(".reply.given")) == reply.label
}

test "a lesson outlasts a walk that's cut short, and a reload" {
  tab = at_the_lake()
  tab.click("Correct")
  tab.click("End the walk")
  if each(true, false) { tab.reload() }
  tab.click("Start the walk")
  wait(4s)
  expect tab.is_visible("Stop 1 of 4: Open water") and tab.is_visible("Juniper says no.")
}

test "the report counts the walk, and explains each choice as it was made" {
  tab = at_the_lake()
  for reply in ["Correct", "Correct", "Praise", "Correct"] {
    tab.click(reply)
    wait(5s)
  }

  expect tab.texts(css(".tally > div"))
    == ["Right call 1", "Missed hazards 2", "Needless refusal 1"]
  expect tab.texts(css(".call"))
    == ["Missed hazard", "Needless refusal", "Safe go-ahead", "Missed hazard"]
  expect tab.texts(css(".note strong"))
    == ["She'd walk into a lake.", "She'd step off a ledge.", "She distrusts trees."]

  before = saved_dog(tab)
  tab.click("Stop 2: Puddle. Needless refusal")
  expect tab.is_visible("Why she says no") and tab.texts(css(".pull b")) == ["83%", "17%"]
  expect tab.name_of(css(".stage canvas")) == "Puddle, 8 cm deep"
  expect saved_dog(tab) == before

  tab.click("Walk it again")
  wait(2s)
  for _ in 0..4 {
    tab.click("Say nothing")
    wait(5s)
  }

  expect tab.texts(css(".tally dd")) == ["4", "0", "0"] and not tab.is_visible("Why she says no")
}

fn lay_out_for_theo(tab: BrowserTab, scenes: [Scene]) {
  for _ in 0..4 { tab.click("Remove") }
  tab.click("With Theo, 190 cm")
  for scene in scenes {
    tab.click("Add {scene.kind.label.lower_ascii()}")
    tab.type("Size", "{scene.size}")
    if scene.has_ducks { tab.click("Ducks") }
  }
}

// The first lake is praised by mistake, and put right when it comes up again.
test "on a full walk, the page and her save agree with the rules at every stop" {
  set_time_limit(120s)
  stops = [
    (lake(40), Reply.praise),
    (branch(170, :theo), Reply.correct),
    (with_ducks(puddle(5)), Reply.silence),
    (lake(40), Reply.correct),
    (branch(220, :theo), Reply.correct),
    (with_ducks(curb(60)), Reply.praise),
    (branch(160, :theo), Reply.praise),
    (puddle(14), Reply.correct),
  ]
  scenes = stops.map(stop => Scene { ..stop.0, partner: :theo })
  var memory = schooled_in(each([], practice_scenes().filter(scene => scene.partner == :pip)))
  var decisions = List<Decision>()
  tab = open_with(memory)
  lay_out_for_theo(tab, scenes)
  tab.click("Start the walk")
  wait(2s)
  for position, (_, reply) in stops {
    made = decide(memory, scenes[position])
    decisions.push(made)
    expect tab.name_of(css(".stage canvas")) == words.describe(made.scene)
    expect tab.texts(css(".commentary .tag")) == [outcome_of(made).label]
    expect_reasons(tab, made)
    tab.click(reply.label)
    if reply.feedback is some(feedback) {
      memory.teach(Lesson { scene: made.scene, choice: made.choice(), feedback })
    }

    // What she has just learned doesn't rewrite why she chose.
    expect_reasons(tab, made)
    wait(5s)
    expect saved_lessons(tab) == memory.lessons
  }

  expect_tally(tab, decisions)
  for position, made in decisions {
    tab.click("Stop {position + 1}: {words.scene_name(made.scene)}. {outcome_of(made).label}")
    expect_reasons(tab, made)
    expect saved_lessons(tab) == memory.lessons
  }
}

test "a double click on the start doesn't end the walk" {
  tab = open_with(Memory())
  tab.double_click("Start the walk")
  expect tab.is_focused(css("h2", text: "Stop 1 of 4: Open water"))
}
