import ./memory { Choice }
import ./schooling { lake, puddle, schooled_in }

test "she can be answered only once, and only after she has chosen" {
  var walk = Walk([lake(90)])
  expect walk.answer(:praise) is none and walk.decision() is none
  walk.advance(Memory())
  expect walk.answer(:correct) == Lesson { scene: lake(90), choice: :go, feedback: :correct }
  expect walk.answer(:praise) is none
  expect walk.feedback == Feedback.correct
}

test "a lesson counts from the very next stop, and earlier decisions stay as they were" {
  var memory = Memory(), walk = Walk([lake(90), puddle(8)])
  walk.advance(memory)
  memory.teach(walk.answer(:correct) else panic("she wasn't waiting"))
  walk.finish(memory)
  expect walk.decisions.map(decision => decision.choice()) == [Choice.go, :refuse]
  expect walk.decisions.map(decision => decision.reasons.size) == [1, 2]
  expect walk.feedback is none
}

test "skipping from any point decides every later stop by the lessons that she has by then" {
  var walk = Walk([lake(90), lake(60), lake(30)])
  (steps, reached) = each((0, 0), (1, 1), (3, 1), (4, 2), (6, 2), (7, 3), (9, 3))
  for _ in 0..steps { walk.advance(Memory()) }
  walk.finish(schooled_in([lake(90)]))
  expect walk.decisions.map(decision => decision.choice())
    == List.filled(reached, Choice.go) + List.filled(3 - reached, Choice.refuse)
}

test "a finished walk stays finished" {
  var walk = Walk([puddle(2), puddle(4)])
  walk.finish(Memory())
  finished = copy walk
  walk.advance(Memory())
  expect walk.answer(:praise) is none and walk == finished
}

test "a walk that's recalled from its decisions is just as it was when it finished" {
  var walk = Walk([lake(90), puddle(8)])
  walk.finish(schooled_in([lake(60)]))
  expect Walk.recalled(walk.decisions) == walk
}
