import ./workday { route_on }

table word_for(kind: Kind) -> Str {
  :bunting => "flags"
  else     => kind.name
}

test "each kind has several lines, which name it and leave the ducks out" {
  kind = each(Kind.all.filter(it => it != :path))
  lines = advice_for(kind).map(line => line.lower_ascii())
  expect Set.of(lines).size == 4
  expect lines.all(line => line.contains(word_for(kind)) and not line.contains("duck"))
}

test "a day's advice fits each stop, and none of it is said twice" (day: DayNumber) {
  legs = legs_on(day, route_on(day))
  expect legs.map(leg => leg.scene) == route_on(day)
  for leg in legs {
    expect leg.advice.lower_ascii().contains(word_for(leg.scene.kind))
    expect leg.advice.contains("duck") == leg.scene.has_ducks
    expect legs.count(other => other.advice == leg.advice or other.retort == leg.retort) == 1
  }
}

test "every line is heard in the first hundred days" {
  heard = List.filled_by(100, index => index + 1).flat_map(day => legs_on(day, route_on(day)))
  for kind in Kind.all.filter(it => it != :path) {
    for line in advice_for(kind) { expect heard.any(leg => leg.advice.starts_with(line)) }
  }
}

test "the retort knows whether she went through or round" {
  legs = legs_on(2, [Scene { kind: :curb, size: 12 }, Scene { kind: :curb, size: 42 }])
  expect legs.map(leg => leg.retort)
    == ["One small step toward the lake.", "That was the fastest way down."]
}
