import ./schooling { branch, curb, lake, puddle, schooled_in, with_ducks }

test "straight from puppy school, she goes anywhere" (scene: Scene) {
  expect decide(Memory(), scene).choice() == :go
}

test "a dog who has met only the lake balks at every puddle" {
  expect decide(schooled_in([lake(120)]), puddle(each(2, 8, 14))).choice() == :refuse
}

test "one puddle cures her of that" {
  memory = schooled_in([lake(40), puddle(8)])
  expect decide(memory, puddle(each(2, 8, 14))).choice() == :go
  expect decide(memory, lake(120)).choice() == :refuse
}

test "a dog who has guided only Pip forgets that Theo is taller" {
  memory = schooled_in([branch(150, :pip), branch(170, :pip)])
  expect branch(170, :theo).is_hazard()
  expect decide(memory, branch(170, :theo)).choice() == :go
}

test "if the only lake that she met had ducks, she blames the ducks" {
  memory = schooled_in([with_ducks(lake(40)), puddle(8)])
  expect decide(memory, lake(40)).choice() == :go
  expect decide(memory, with_ducks(puddle(8))).choice() == :refuse
}

test "the three closest lessons share the vote by their closeness" {
  decision = decide(schooled_in([curb(10), curb(25), curb(40), curb(80)]), curb(30))
  expect decision.reasons.map(reason => reason.lesson.scene) == [curb(25), curb(40), curb(10)]

  // They pull as 1/36, 1/121 and 1/441.
  expect decision.reasons.map(reason => decision.percent(reason.pull)) == [73, 22, 6]
  expect decision.choice() == :go
}

test "two lessons can outvote one that's a little closer" {
  expect decide(schooled_in([puddle(2), lake(100), lake(110)]), lake(50)).choice() == :refuse
}

test "of two lessons that are equally close, the newer comes first" {
  expect decide(schooled_in([curb(20), curb(40)]), curb(30)).reasons[0].lesson.scene == curb(40)
  expect decide(schooled_in([curb(40), curb(20)]), curb(30)).reasons[0].lesson.scene == curb(20)
}

test "she stops when the vote is tied" {
  var memory = schooled_in([curb(20), curb(40)])
  _ = memory.forget(Memory().lessons[0])
  decision = decide(memory, curb(30))
  expect decision.pull_toward(:go) == decision.pull_toward(:refuse)
  expect decision.choice() == :refuse
}
