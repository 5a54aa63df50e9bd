import random
import test_tabs { css, wait }
import ./playing { open_at_work, open_with, save_of }
import ./rules/decision { decide }
import ./rules/memory { Lesson, Memory }
import ./rules/plan { practice_scenes }
import ./rules/report { outcome_of }
import ./rules/schooling {
  branch, career_of, curb, fully_schooled, go_at, lake, puddle, schooled_in,
}
import ./words

with test_tabs

// The two puddles outvote the shallowest lake in any deeper one.
test "a dog who refuses only the shallowest lake is sent to a deeper one" {
  tab = open_with(schooled_in([puddle(11), puddle(14), lake(20)]))
  tab.click("Her mind")
  first_note = tab.texts(css(".note"))[0]
  expect first_note.starts_with("She'd walk into a lake.")
  expect first_note.contains("Open water, 40 cm deep")
}

test "the note on Theo's height offers a branch that Pip would clear" {
  tab = open_with(schooled_in([lake(80), curb(10)]))
  tab.click("Her mind")
  expect tab.texts(css(".note small", showing: "Branch")) == [
    "Try this: Branch, 120 cm up, guiding Pip (155 cm)",
    "Try this: Branch, 160 cm up, guiding Theo (190 cm)",
  ]
  expect tab.has_text(css(".note", showing: "160 cm up"), "She forgets that Theo is tall.")
}

test "going ahead with Theo at a branch that's too low for anyone is not looking up" {
  var memory = fully_schooled()
  memory.teach(go_at(branch(120, :theo)))
  tab = open_with(memory)
  tab.click("Her mind")
  expect tab.texts(css(".note strong, .note small"))
    == ["She doesn't look up.", "Try this: Branch, 120 cm up, guiding Theo (190 cm)"]
}

test "his all-clear doesn't promise a pass" {
  expect practice_scenes().size == 132
  tab = open_with(schooled_in(practice_scenes()))
  for screen in ["Her mind", "Graduation"] {
    tab.click(screen)
    expect tab.is_visible(
      "She gets everything right that the school can set up. "
        + "Graduation has scenes that she's never met, so it may still surprise her."
    )
  }
}

test "at work, his all-clear is about a working day" {
  tab = open_at_work(fully_schooled(), career_of(fully_schooled(), 1))
  expect tab.is_visible(
    "She gets everything right that the school can set up. "
      + "A working day has scenes that she's never met, so it may still surprise her."
  )

  // Practice has his notes only in a walk's report.
  for step in ["Practice", "Remove", "Remove", "Remove", "Start the walk"] { tab.click(step) }
  wait(2s)
  tab.click("Say nothing")
  wait(4s)
  for screen in ["Practice", "Her mind", "Graduation"] {
    tab.click(screen)
    expect tab.has_text(css("main"), "Graduation has scenes")
  }
}

// A lesson always holds in its own scene, so practicing a scene that she gets wrong always helps.
test "however she was taught, each note names a practice scene that she gets wrong" {
  set_time_limit(120s)
  tab = open_with(Memory())
  tab.click("Her mind")
  scenes = practice_scenes()
  var dice = random.new(1), memory = Memory()
  for _ in 0..30 {
    // About one lesson in five is a slip.
    scene = scenes[dice.below(scenes.size)]
    is_praised = scene.is_hazard() == (dice.below(5) == 0)
    memory.teach(Lesson {
      scene,
      choice: :go,
      feedback: if is_praised { :praise } else { :correct },
    })

    tab.store(:local, "dog", save_of(memory))

    mistakes = scenes.filter(it => outcome_of(decide(memory, it)).is_mistake).map(words.describe)
    notes = tab.texts(css(".note"))
    expect notes.is_empty() == mistakes.is_empty()
    for note in notes { expect mistakes.any(mistake => note.contains(mistake)) }
  }
}
