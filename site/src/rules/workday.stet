// Who she guides on each working day, and what they meet. A day's number is the only seed, so
// every dog has the same days.
import random { Rng }
import ./plan { Prop }
import ./scene { Centimeters, Kind, Measure, Partner, Scene }
import ./senses { difference }

pub type DayNumber = Int where it >= 1

const handlers: List<Partner> = [:amara, :wen, :otis]

// A close call is within this many centimeters of a hazard's limit.
const close_margin = 15

pub fn handler_on(day: DayNumber) -> Partner { handlers[(day - 1) % handlers.size] }

spec fn is_near_a_limit(stop: Scene) -> Bool {
  match stop.kind.measure {
    :nothing => false
    :depth => (stop.size - 15).abs() <= 15
    :drop => (stop.size - 25).abs() <= 15
    :clearance => (stop.size - stop.partner.height - 5).abs() <= 15
  }
}

spec fn has_every_measure(stops: [Scene], is_hazard: Bool) -> Bool {
  stops.count(stop => stop.kind.measure == :depth and stop.is_hazard() == is_hazard) > 0
    and stops.count(stop => stop.kind.measure == :drop and stop.is_hazard() == is_hazard) > 0
    and stops.count(stop => stop.kind.measure == :clearance and stop.is_hazard() == is_hazard) > 0
}

spec fn is_balanced(stops: [Scene]) -> Bool {
  stops.size == 8
    and stops.count(stop => stop.is_hazard()) == 4
    and has_every_measure(stops, true)
    and has_every_measure(stops, false)
    and stops.count(is_near_a_limit) >= 4
}

pub fn route_on(day: DayNumber) -> List<Scene> {
  claim is_balanced(result) and 2 <= result.count(stop => stop.has_ducks) <= 4
  claim every stop in result { stop.partner == handler_on(day) and can_be_met(stop) }

  var dice = random.new(day)
  var stops = draw_eight(edit dice, handler_on(day))
  shuffle(edit dice, edit stops)
  add_ducks(edit stops, 2 + dice.below(3))
  shuffle(edit dice, edit stops)

  // Once in a while, a shuffle leaves all the hazards at one end.
  if stops[..4].count(stop => stop.is_hazard()) is 0 | 4 { stops.swap(2, 5) }
  stops
}

fn shuffle(edit dice: Rng, edit stops: List<Scene>) {
  claim is_balanced(stops) == is_balanced(old stops)
  claim stops.count(stop => stop.has_ducks) == (old stops).count(stop => stop.has_ducks)
  claim every stop in stops { (old stops).has(stop) }

  dice.shuffle(edit stops)
}

fn add_ducks(edit stops: List<Scene>, flocks: Size) {
  require flocks <= stops.size, stops.all(stop => not stop.has_ducks)
  claim is_balanced(stops) == is_balanced(old stops)
  claim stops.count(stop => stop.has_ducks) == flocks
  claim every stop in stops { (old stops).has(Scene { ..stop, has_ducks: false }) }

  for position in 0..flocks {
    invariant stops.size == (old stops).size and is_balanced(stops) == is_balanced(old stops)
    invariant stops.count(stop => stop.has_ducks) == position
    invariant every at in 0..stops.size {
      stops[at] == Scene { ..(old stops)[at], has_ducks: at < position }
    }

    stops[position].has_ducks = true
  }
}

fn draw_eight(edit dice: Rng, handler: Partner) -> List<Scene> {
  claim is_balanced(result)
  claim every stop in result {
    stop.partner == handler and can_be_met(stop) and not stop.has_ducks
  }

  draw_four(edit dice, handler, is_hazard: true) + draw_four(edit dice, handler, is_hazard: false)
}

// These are water, a drop and something overhead, of which two are close calls, and one more stop
// that isn't the same as any of those.
fn draw_four(edit dice: Rng, handler: Partner, is_hazard: Bool) -> List<Scene> {
  claim result.size == 4 and has_every_measure(result, is_hazard)
  claim result.count(is_near_a_limit) >= 2
  claim every stop in result {
    possible_stops(handler).has(stop) and stop.is_hazard() == is_hazard
  }

  pool = possible_stops(handler).filter(stop => stop.is_hazard() == is_hazard)
  var measures: List<Measure> = [:depth, :drop, :clearance]
  dice.shuffle(edit measures)
  three: List<Scene> = [
    draw_by_measure(edit dice, pool, measures[0], must_be_close: true),
    draw_by_measure(edit dice, pool, measures[1], must_be_close: true),
    draw_by_measure(edit dice, pool, measures[2], must_be_close: false),
  ]
  three + [draw(edit dice, pool.filter(stop => three.all(other => difference(stop, other) > 0)))]
}

fn draw_by_measure(edit dice: Rng, pool: [Scene], measure: Measure, must_be_close: Bool) -> Scene {
  claim pool.has(result) and result.kind.measure == measure
  claim if must_be_close { is_near_a_limit(result) }

  draw(
    edit dice,
    pool.filter(
      stop => stop.kind.measure == measure and (is_close_call(stop) or not must_be_close)
    ),
  )
}

fn draw(edit dice: Rng, stops: [Scene]) -> Scene {
  claim stops.has(result)

  dice.choice(stops) else panic("each handler has several stops of every sort")
}

fn possible_stops(handler: Partner) -> List<Scene> {
  claim every stop in result {
    stop.partner == handler and can_be_met(stop) and not stop.has_ducks
  }

  Kind.all
    .flat_map(kind => List.filled_by(251, size => Scene { kind, size, partner: handler }))
    .filter(can_be_met)
}

pub fn can_be_met(stop: Scene) -> Bool {
  suits(stop.kind, stop.size)
    and is_new(stop)
    and is_fair(stop.kind.measure, stop.partner, stop.size)
}

table suits(kind: Kind, size: Centimeters) -> Bool {
  :puddle  | 3..=15    => true
  :water   | 16..=120  => true
  :ramp    | 16..=60   => true
  :jetty   | 60..=120  => true
  :curb    | 5..=45    => true
  :trench  | 26..=80   => true
  :branch  | 120..=240 => true
  :sign    | 135..=230 => true
  :bunting | 145..=230 => true
  _        | _         => false
}

// Anything overhead is new to her, because she has never practiced with this partner.
fn is_new(stop: Scene) -> Bool {
  match stop.kind.measure {
    :nothing => false
    :depth => not Prop.puddle.comes_in(stop.size) and not Prop.water.comes_in(stop.size)
    :drop => not Prop.curb.comes_in(stop.size)
    :clearance => true
  }
}

// At these sizes, one of the school's nearest matches is on the other side of the limit, so
// practice would teach her the wrong thing.
table is_fair(measure: Measure, handler: Partner, size: Centimeters) -> Bool {
  :depth     | _      | 16..=17   => false
  :drop      | _      | 25        => false
  :clearance | :amara | 191..=195 => false
  :clearance | :wen   | 154..=155 => false
  :clearance | :otis  | 195..=202 => false
  _          | _      | _         => true
}

// This leaves a centimeter to spare, so it holds whether the limit is taken to be the last safe
// size or the first dangerous one.
fn is_close_call(stop: Scene) -> Bool {
  limit = match stop.kind.measure {
    :nothing => return false
    :depth => scene.deepest_wade
    :drop => scene.highest_step
    :clearance => stop.partner.height + scene.least_headroom
  }

  (stop.size - limit).abs() < close_margin
}
