const puddle = Scene { kind: :puddle, size: 2 }

test "the least puddle is more like the deepest lake than like a dry path" {
  expect difference(puddle, Scene { kind: :water, size: 120 }) == 118
  expect difference(puddle, Scene { kind: :path }) == 152
}

test "an edge stands out from a dry path, and so does a branch, the more the lower it hangs" {
  expect difference(Scene { kind: :curb, size: 10 }, Scene { kind: :path }) == 70
  expect difference(Scene { kind: :curb, size: 10 }, puddle) == 222
  expect difference(Scene { kind: :branch, size: 240 }, Scene { kind: :path }) == 215
  expect difference(Scene { kind: :branch, size: 120 }, Scene { kind: :path }) == 335
}

test "ducks count for as much as half a meter" {
  expect difference(puddle, Scene { ..puddle, has_ducks: true }) == 50
}

test "she notices her partner's height only under something" {
  branch = Scene { kind: :branch, size: 170 }
  expect difference(branch, Scene { ..branch, partner: :theo }) == 35
  expect difference(puddle, Scene { ..puddle, partner: :theo }) == 0
}

test "she goes by a thing's shape, and not by its name" {
  expect difference(Scene { kind: :trench, size: 65 }, Scene { kind: :curb, size: 60 }) == 5
  expect difference(Scene { kind: :sign, size: 175 }, Scene { kind: :branch, size: 160 }) == 15
}
