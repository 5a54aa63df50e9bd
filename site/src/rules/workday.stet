// Who she guides on each working day, and what they meet. A day's number is the only seed, so
// every dog has the same days.
import random { Rng }
import ./plan { Prop }
import ./scene { Centimeters, Kind, Measure, Partner, Scene }
import ./senses { difference }

pub type DayNumber = Int where it >= 1

const handlers: List<Partner> = [:amara, :wen, :otis]

// A close call is within this many centimeters of a hazard's limit.
const close_margin = 15

pub fn handler_on(day: DayNumber) -> Partner { handlers[(day - 1) % handlers.size] }

pub fn route_on(day: DayNumber) -> List<Scene> {
  var dice = random.new(day)
  handler = handler_on(day)
  var stops = draw_four(edit dice, handler, is_hazard: true)
  stops += draw_four(edit dice, handler, is_hazard: false)

  dice.shuffle(edit stops)
  for position in 0..2 + dice.below(3) { stops[position].has_ducks = true }
  dice.shuffle(edit stops)

  // Once in a while, a shuffle leaves all the hazards at one end.
  if stops[..4].count(stop => stop.is_hazard()) is 0 | 4 { stops.swap(2, 5) }
  stops
}

// These are water, a drop and something overhead, of which two are close calls, and one more stop
// that isn't the same as any of those.
fn draw_four(edit dice: Rng, handler: Partner, is_hazard: Bool) -> List<Scene> {
  pool = possible_stops(handler).filter(stop => stop.is_hazard() == is_hazard)
  var measures: List<Measure> = [:depth, :drop, :clearance]
  dice.shuffle(edit measures)
  three: List<Scene> = [
    draw(edit dice, pool.filter(stop => stop.kind.measure == measures[0] and is_close_call(stop))),
    draw(edit dice, pool.filter(stop => stop.kind.measure == measures[1] and is_close_call(stop))),
    draw(edit dice, pool.filter(stop => stop.kind.measure == measures[2])),
  ]
  three + [draw(edit dice, pool.filter(stop => three.all(other => difference(stop, other) > 0)))]
}

fn draw(edit dice: Rng, stops: [Scene]) -> Scene {
  dice.choice(stops) else panic("each handler has several stops of every sort")
}

fn possible_stops(handler: Partner) -> List<Scene> {
  Kind.all
    .flat_map(kind => List.filled_by(251, size => Scene { kind, size, partner: handler }))
    .filter(can_be_met)
}

fn can_be_met(stop: Scene) -> Bool {
  suits(stop.kind, stop.size)
    and is_new(stop)
    and is_fair(stop.kind.measure, stop.partner, stop.size)
}

table suits(kind: Kind, size: Centimeters) -> Bool {
  :puddle  | 3..=15    => true
  :water   | 16..=120  => true
  :ramp    | 16..=60   => true
  :jetty   | 60..=120  => true
  :curb    | 5..=45    => true
  :trench  | 26..=80   => true
  :branch  | 120..=240 => true
  :sign    | 135..=230 => true
  :bunting | 145..=230 => true
  _        | _         => false
}

// Anything overhead is new to her, because she has never practiced with this partner.
fn is_new(stop: Scene) -> Bool {
  match stop.kind.measure {
    :nothing => false
    :depth => not Prop.puddle.comes_in(stop.size) and not Prop.water.comes_in(stop.size)
    :drop => not Prop.curb.comes_in(stop.size)
    :clearance => true
  }
}

// At these sizes, one of the school's nearest matches is on the other side of the limit, so
// practice would teach her the wrong thing.
table is_fair(measure: Measure, handler: Partner, size: Centimeters) -> Bool {
  :depth     | _      | 16..=17   => false
  :drop      | _      | 25        => false
  :clearance | :amara | 191..=195 => false
  :clearance | :wen   | 154..=155 => false
  :clearance | :otis  | 195..=202 => false
  _          | _      | _         => true
}

// This leaves a centimeter to spare, so it holds whether the limit is taken to be the last safe
// size or the first dangerous one.
fn is_close_call(stop: Scene) -> Bool {
  limit = match stop.kind.measure {
    :nothing => return false
    :depth => scene.deepest_wade
    :drop => scene.highest_step
    :clearance => stop.partner.height + scene.least_headroom
  }

  (stop.size - limit).abs() < close_margin
}
