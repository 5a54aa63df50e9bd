test "water is safe up to 15 cm, and a step down up to 25 cm" {
  expect not Scene { kind: :puddle, size: 15 }.is_hazard()
  expect Scene { kind: :water, size: 16 }.is_hazard()
  expect not Scene { kind: :curb, size: 25 }.is_hazard()
  expect Scene { kind: :curb, size: 26 }.is_hazard()
}

test "a branch that clears a short partner can hit a tall one" {
  expect Scene { kind: :branch, size: 159, partner: :pip }.is_hazard()
  expect not Scene { kind: :branch, size: 160, partner: :pip }.is_hazard()
  expect Scene { kind: :branch, size: 194, partner: :theo }.is_hazard()
  expect not Scene { kind: :branch, size: 195, partner: :theo }.is_hazard()
}

test "ducks make nothing safer or more dangerous" (scene: Scene) {
  expect Scene { ..scene, has_ducks: not scene.has_ducks }.is_hazard() == scene.is_hazard()
}
