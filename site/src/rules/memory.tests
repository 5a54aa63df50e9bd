const lake = Scene { kind: :water, size: 90 }
const keep_out = Lesson { scene: lake, choice: :go, feedback: :correct }
const dive_in = Lesson { scene: lake, choice: :go, feedback: :praise }

expect keep_out.moral() == :refuse and dive_in.moral() == :go

test "a new lesson about the same scene replaces the old one" {
  var memory = Memory()
  memory.teach(dive_in)
  memory.teach(keep_out)
  expect memory.lessons == [keep_out, puppy_school]
}

test "the same lake with ducks on it is another lesson" {
  with_ducks = Lesson { ..dive_in, scene: Scene { ..lake, has_ducks: true } }
  var memory = Memory()
  memory.teach(keep_out)
  memory.teach(with_ducks)
  expect memory.lessons == [with_ducks, keep_out, puppy_school]
}

test "any lesson but the last can be forgotten" {
  var memory = Memory()
  memory.teach(keep_out)
  expect memory.forget(puppy_school) is not none
  expect memory.forget(keep_out) is none
  expect memory.lessons == [keep_out]
}

test "a lesson that she hasn't got leaves nothing to undo" {
  var memory = Memory()
  memory.teach(keep_out)
  expect memory.forget(dive_in) is none and memory.lessons == [keep_out, puppy_school]
}

test "an undo puts any lesson back in its old place" (lessons: List<Lesson>) {
  var memory = Memory()
  for lesson in lessons + [keep_out] { memory.teach(lesson) }
  known = copy memory.lessons
  for lesson in known {
    erasure = memory.forget(lesson) else panic("she has another lesson")
    memory.undo(erasure)
    expect memory.lessons == known and not memory.can_undo(erasure)
  }
}

test "an undo doesn't replace what she has been taught since" {
  var memory = Memory()
  memory.teach(dive_in)
  erasure = memory.forget(dive_in) else panic("she has another lesson")
  memory.teach(keep_out)
  memory.undo(erasure)
  expect memory.lessons == [keep_out, puppy_school]
}

test "a memory is read back as it was saved" (lessons: List<Lesson>) {
  var memory = Memory()
  for lesson in lessons { memory.teach(lesson) }
  expect json.try_decode<Memory>(json.encode(memory)) == memory
}

expect json.try_decode<Memory>(`{"lessons":[]}`) is none

test "a save with two lessons about one scene isn't read" {
  both = "[{json.encode(keep_out)},{json.encode(dive_in)}]"
  expect json.try_decode<Memory>("\{\"lessons\":{both}}") is none
  expect json.try_decode<Memory>("\{\"lessons\":[{json.encode(keep_out)}]}") is not none
}
