import ./decision { decide }
import ./plan { practice_scenes }
import ./report { outcome_of }
import ./schooling { route_scenes, schooled_in, with_ducks }

test handler_on {
  1   => :amara
  2   => :wen
  3   => :otis
  4   => :amara
  100 => :amara
}

expect Partner.wen.height == 149 and Partner.otis.height == 198

fn first_hundred() -> List<List<Scene>> { List.filled_by(100, index => route_on(index + 1)) }

// This and the next two are written from the rules in README.md, and use none of the tables.
fn distance_from_limit(stop: Scene) -> Int {
  match stop.kind.measure {
    :depth => (stop.size - 15).abs()
    :drop => (stop.size - 25).abs()
    else => (stop.size - stop.partner.height - 5).abs()
  }
}

fn agrees_with_the_school(stop: Scene, school: [Scene]) -> Bool {
  volunteer: Partner = if stop.partner == :wen { :pip } else { :theo }
  matches = school.filter(known => known.partner == volunteer)
  least = matches.map(known => difference(stop, known)).min()
  matches.all(known => difference(stop, known) != least or known.is_hazard() == stop.is_hazard())
}

fn expect_a_proper_route(day: DayNumber) {
  (stops, school) = (route_on(day), practice_scenes())
  expect stops.size == 8 and stops.count(stop => stop.is_hazard()) == 4
  expect 0 < stops[..4].count(stop => stop.is_hazard()) < 4
  expect Set.of(stops.map(stop => (stop.kind.measure, stop.is_hazard()))).size == 6
  expect 2 <= stops.count(stop => stop.has_ducks) <= 4
  expect stops.count(stop => distance_from_limit(stop) <= 15) >= 4
  for stop in stops {
    expect stop.partner == handler_on(day) and route_scenes().any(leg => leg.kind == stop.kind)
    expect school.all(known => difference(stop, known) > 0) and agrees_with_the_school(stop, school)
    expect stops.count(other => difference(stop, other) == 0) == 1
  }
}

test "each of the first hundred days has a proper route, and so has the last that there could be" {
  for day in 1..=100 { expect_a_proper_route(day) }
  expect_a_proper_route(Int.max_value())
}

test "any day has a proper route" (day: DayNumber) { expect_a_proper_route(day) }

test "no two of the first hundred days are alike, even in another order or without their ducks" {
  outlines = first_hundred().map(stops => stops.map(it => (Int(it.kind.measure), it.size)).sorted())
  expect Set.of(outlines).size == 100
}

test "the days have every kind that Graduation has, and no place on a route gives its stop away" {
  routes = first_hundred()
  for leg in route_scenes() {
    expect routes.any(stops => stops.any(it => it.kind == leg.kind))
  }

  for position in 0..8 {
    expect 30 < routes.count(stops => stops[position].is_hazard()) < 70
    expect 20 < routes.count(stops => stops[position].has_ducks) < 55
  }
}

test "the unfair sizes are just those where the school would teach her the wrong thing" {
  (kind, handler, least, most) = each(
    (Kind.ramp, Partner.amara, 16, 17),
    (Kind.curb, Partner.wen, 25, 25),
    (Kind.sign, Partner.amara, 191, 195),
    (Kind.sign, Partner.wen, 154, 155),
    (Kind.sign, Partner.otis, 195, 202),
  )
  school = practice_scenes()
  for size in 0..=250 {
    agrees = agrees_with_the_school(Scene { kind, size, partner: handler }, school)
    expect agrees == not (least <= size <= most) and agrees == is_fair(kind.measure, handler, size)
  }
}

test "whatever she can meet is new and fair, and as at school only puddles can be waded" {
  school = practice_scenes()
  stops = possible_stops(each(handlers))
  for stop in stops + stops.map(with_ducks) {
    expect school.all(known => difference(stop, known) > 0) and agrees_with_the_school(stop, school)
    if stop.kind.measure == :depth { expect stop.is_hazard() == (stop.kind != :puddle) }
  }
}

test "no draw can come up empty" {
  (measure, is_hazard) = (each(Measure.depth, Measure.drop, Measure.clearance), each(true, false))
  expect possible_stops(each(handlers)).count(stop => {
    stop.kind.measure == measure and stop.is_hazard() == is_hazard and is_close_call(stop)
  }) >= 9
}

// The order of her lessons settles ties.
test "a schooled dog is right about whatever she can meet, in whichever order she was taught" {
  var education = practice_scenes(), dice = random.new(each(0..3))
  dice.shuffle(edit education)
  memory = schooled_in(education)
  stops = possible_stops(each(handlers))
  for stop in stops + stops.map(with_ducks) {
    expect not outcome_of(decide(memory, stop)).is_mistake
  }
}

// Players have walked these, so a change to the draw has to be meant.
test "the first two days stay as they are" {
  (day, outline) = each(
    (1, "water 84, curb 37, sign 184*, puddle 15, sign 202*, curb 23, bunting 225, ramp 19"),
    (2, "branch 146, puddle 12, branch 223, water 97*, curb 19, sign 166*, ramp 56, trench 33*"),
  )
  stops = route_on(day).map(it => "{it.kind.name} {it.size}{if it.has_ducks { "*" } else { "" }}")
  expect stops.join(", ") == outline
}
