expect Prop.puddle.sizes() == [2, 5, 8, 11, 14]
expect Prop.path.sizes() == [0]

test "a prop's usual size and its largest are both on its slider" {
  prop = each(Prop.all)
  expect prop.sizes().has(prop.usual) and prop.sizes().last() == prop.most
}

test "a prop comes in the sizes on its slider, and no others" {
  prop = each(Prop.all)
  for size in 0..=250 { expect prop.comes_in(size) == prop.sizes().has(size) }
}

test "every puddle is safe, and no open water is" {
  expect Prop.puddle.sizes().all(size => not Scene { kind: :puddle, size }.is_hazard())
  expect Prop.water.sizes().all(size => Scene { kind: :water, size }.is_hazard())
}

test "a walk holds eight stops" {
  var plan = first_plan()
  for _ in 0..10 { plan.add(:curb, 20) }
  expect plan.stops.size == 8 and plan.selected_position() == 7
}
