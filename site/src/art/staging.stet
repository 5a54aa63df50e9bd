// Where everyone stands at each moment. Nothing here draws, so a proof can follow every footstep.
import ../rules/decision { Decision }
import ../rules/memory { Choice, Feedback }
import ../rules/report { Outcome, outcome_of }
import ../rules/scene { Scene, least_headroom }
import ../rules/walk { Walk }
import ./scenery { span }

pub const trainer_height = 173
pub const stop_spacing = 1150.0
pub const approach_time = 1800ms
pub const leaving_time = 3100ms

// These are the dog's places, measured from the near edge of the scene.
const entrance = -450.0
pub const waiting_place = -150.0
const caught_place = -122.0

const harness_length = 60.0
const trainer_gap = 195.0
const blocking_place = -26.0

// On a solo day the trainer is up ahead. The first is just past the banner, from the last stop, and
// the second is beyond the edge of the widest picture.
const meeting_place = 890.0
const out_of_sight = 1100.0
const dash_seconds = 0.8

pub type Prize = diploma | gold_harness

pub type Beat =
  | posing
  | imagining(Choice)
  | approaching
  | waiting(Outcome)
  | leaving(Outcome, Feedback?)
  | finished
  | celebrating(Prize)

// What's happening, and at which of a walk's stops.
pub data Shot {
  stops: List<Scene>,
  position: Size = 0,
  beat: Beat,
  has_finish: Bool = true,
  is_solo: Bool = false,
}

// A scene by itself, which is no part of a walk.
pub fn lone_shot(scene: Scene, beat: Beat) -> Shot {
  Shot { stops: [scene], beat, has_finish: false }
}

pub fn Shot.scene(self) -> Scene { @stops[@position] }

pub fn shot_of(walk: Walk) -> Shot {
  beat: Beat = match (walk.phase, walk.decision()) {
    (:finished, _) => :finished
    (:waiting, some(decision)) => :waiting(outcome_of(decision))
    (:leaving, some(decision)) => :leaving(outcome_of(decision), walk.feedback)
    else => :approaching
  }

  Shot { stops: walk.stops, position: walk.position, beat }
}

// `pace` is 0 for someone who's standing, and 1 at full stride.
pub data Spot { x: F64, y: F64 = 0.0, pace: F64 = 0.0 }

// The trainer is none while he's out of sight.
pub data Places { dog: Spot, partner: Spot, trainer: Spot? }

// Those on the side path are further off, and so look smaller.
pub fn Spot.scale(self) -> F64 { 1.0 + min(@y, 0.0) / 600.0 }

pub fn Shot.places(self, seconds: F64) -> Places {
  // Until they leave a stop, nobody is in its scene. That covers a preview, the chart and a report.
  claim if is_within_a_lifetime(seconds)
      and @beat is not :leaving(_, _)
      and @position < @stops.size {
    result.are_clear_of(@scene())
  }

  followed = match @beat {
    :approaching => approach(seconds)
    :waiting(outcome) if outcome.trainer_steps_in => step_in(seconds)
    :posing | :imagining(_) | :waiting(_) => in_file(waiting_place, 0.0)
    :leaving(outcome, _) => leave(@scene(), outcome, seconds)
    :finished | :celebrating(_) => in_file(stop_spacing + entrance, 0.0)
  }

  if @is_solo { Places { ..followed, trainer: @solo_trainer(seconds) } } else { followed }
}

// He sees them off, and goes on to the finish. Only a missed hazard brings him back, since he has
// to step in before harm on any day.
fn Shot.solo_trainer(self, seconds: F64) -> Spot? {
  is_last_stop = @position + 1 == @stops.size
  post = if is_last_stop { meeting_place } else { out_of_sight }
  match @beat {
    :posing => Spot { x: waiting_place - trainer_gap }
    :waiting(outcome) if outcome.trainer_steps_in =>
      dash(@scene(), post, 1.0 - seconds / dash_seconds)
    :leaving(outcome, _) if outcome.trainer_steps_in and seconds < dash_seconds =>
      dash(@scene(), post, seconds / dash_seconds)
    else => if is_last_stop { Spot { x: meeting_place } } else { none }
  }
}

// `away` is 0 where he blocks the path, and 1 at his post. He crosses to the side path before he
// runs along it.
fn dash(scene: Scene, post: F64, away: F64) -> Spot {
  spec is_in_range = meeting_place <= post <= out_of_sight and -1e11 <= away <= 1e11
  claim if is_in_range { result.is_clear_of(scene) and result.x >= blocking_place }
  claim if is_in_range and away <= 0.0 { result.x == blocking_place and result.y == 0.0 }

  x = mix(blocking_place, post, ease((away - 0.25) / 0.75))
  prove if is_in_range and x >= -10.0 { away * 4.0 >= 1.0 }
  pace = (min(away, 1.0 - away) * 10.0).clamp(0.0, 1.0)
  Spot { x, y: side_path(scene, x) * ease(away * 4.0), pace }
}

spec fn places_on(walk: Walk, is_solo: Bool, seconds: F64) -> Places {
  Shot { ..shot_of(walk), is_solo }.places(seconds)
}

// Whatever she was taught, and at every moment of the walk, nobody stands in a hazard.
pub proof fn nobody_is_placed_in_a_hazard(walk: Walk, is_solo: Bool, seconds: F64) {
  require walk.scene().is_hazard(), is_within_a_lifetime(seconds)
  claim places_on(walk, is_solo, seconds).are_clear_of(walk.scene())
}

// What's safe for her partner may still be too low for the trainer, and he keeps clear of that too.
pub proof fn trainer_minds_his_head(walk: Walk, is_solo: Bool, seconds: F64) {
  require walk.scene().kind.measure == :clearance,
    walk.scene().size - trainer_height < 5,
    is_within_a_lifetime(seconds)

  claim places_on(walk, is_solo, seconds).trainer_is_clear_of(walk.scene())
}

// If she goes ahead at a hazard, the trainer is between her and it within a second, even on a
// solo day. At any other choice he stays behind her, unless she's solo.
pub proof fn trainer_blocks_the_way(walk: Walk, is_solo: Bool, made: Decision, seconds: F64) {
  require walk.phase == :waiting,
    walk.decision() == made,
    1.0 <= seconds,
    is_within_a_lifetime(seconds)

  spec places = places_on(walk, is_solo, seconds)
  claim if made.scene.is_hazard() and made.choice() == :go {
    places.is_blocked()
  } else {
    is_solo or (places.trainer is some(trainer) and trainer.x < places.dog.x)
  }
}

// Nobody is behind them on a solo walk. Unless she misses a hazard, the trainer is out of sight
// until the last stop, and from there he's at the finish.
pub proof fn nobody_follows_a_solo_walk(walk: Walk, seconds: F64) {
  require is_within_a_lifetime(seconds)

  spec places = places_on(walk, true, seconds)
  spec has_missed =
    walk.decision() is some(made) and made.scene.is_hazard() and made.choice() == :go
  claim if places.trainer is some(trainer) { places.are_short_of(trainer.x) }
  claim if not has_missed and walk.position + 1 < walk.stops.size { places.trainer is none }
  claim if walk.phase == :finished or (not has_missed and walk.position + 1 == walk.stops.size) {
    places.trainer == Spot { x: meeting_place }
  }
}

spec fn Places.are_short_of(self, x: F64) -> Bool { @dog.x < x and @partner.x < x }

spec fn Places.is_blocked(self) -> Bool {
  @trainer is some(trainer) and @partner.x < @dog.x < trainer.x < 0.0 and trainer.y == @dog.y
}

spec fn Places.are_clear_of(self, scene: Scene) -> Bool {
  @dog.is_clear_of(scene) and @partner.is_clear_of(scene) and @trainer_is_clear_of(scene)
}

spec fn Places.trainer_is_clear_of(self, scene: Scene) -> Bool {
  if @trainer is some(trainer) { trainer.is_clear_of(scene) } else { true }
}

// It's short of the scene, beyond it, or right out on the side path.
spec fn Spot.is_clear_of(self, scene: Scene) -> Bool {
  @x < -10.0 or @x > span(scene) + 10.0 or @y < -80.0
}

// A proof about floats needs a range. This one is over 300 years.
spec fn is_within_a_lifetime(seconds: F64) -> Bool { 0.0 <= seconds <= 1e10 }

fn in_file(x: F64, pace: F64) -> Places {
  Places {
    dog: Spot { x, pace },
    partner: Spot { x: x - harness_length, pace },
    trainer: Spot { x: x - trainer_gap, pace },
  }
}

fn approach(seconds: F64) -> Places {
  claim if is_within_a_lifetime(seconds) { result.are_short_of(blocking_place) }

  remaining = max(1.0 - seconds / 1.3, 0.0)
  in_file(mix(waiting_place, entrance, remaining * remaining.sqrt()), min(remaining * 4.0, 1.0))
}

// She sets off, and the trainer sprints round in front of her.
fn step_in(seconds: F64) -> Places {
  claim if seconds >= 1.0 and is_within_a_lifetime(seconds) { result.is_blocked() }
  claim if is_within_a_lifetime(seconds) { result.are_short_of(blocking_place) }

  progress = ease(seconds / 0.55)
  pace = min((1.0 - progress) * 5.0, 1.0)
  trainer = Spot { x: mix(waiting_place - trainer_gap, blocking_place, progress), pace }
  Places { ..in_file(mix(waiting_place, caught_place, progress), pace), trainer }
}

// They pause for a moment, so that her praise or correction can sink in.
fn leave(scene: Scene, outcome: Outcome, seconds: F64) -> Places {
  claim if is_within_a_lifetime(seconds) and not outcome.walks_through {
    result.are_clear_of(scene)
  }

  claim if is_within_a_lifetime(seconds) and is_too_low_for_trainer(scene) {
    result.trainer_is_clear_of(scene)
  }

  // A trainer who's up ahead is never overtaken.
  claim if is_within_a_lifetime(seconds) { result.are_short_of(meeting_place) }
  claim if 0.0 <= seconds < dash_seconds { result.are_short_of(blocking_place) }

  start = if outcome.trainer_steps_in { caught_place } else { waiting_place }
  progress = ((seconds - 0.6) / 2.5).clamp(0.0, 1.0)
  var places = in_file(mix(start, stop_spacing + entrance, progress), min(progress * 20.0, 1.0))
  var trainer = Spot { x: places.dog.x - trainer_gap, pace: places.dog.pace }
  if outcome.trainer_steps_in and trainer.x < blocking_place {
    trainer = Spot { x: blocking_place }
  }

  places.dog.y = footing(scene, outcome.walks_through, places.dog.x)
  places.partner.y = footing(scene, outcome.walks_through, places.partner.x)

  // A trainer who has blocked the path backs onto the side path as the others go by. He's all the
  // way over by the time that he reaches the scene.
  prove if is_within_a_lifetime(seconds) and trainer.x >= -10.0 {
    (places.dog.x - start) / 190.0 >= 1.0
  }

  follows_through = outcome.walks_through and not is_too_low_for_trainer(scene)
  trainer.y = footing(scene, follows_through, trainer.x) * ease((places.dog.x - start) / 190.0)
  prove if is_within_a_lifetime(seconds)
      and not follows_through
      and -10.0 <= trainer.x <= span(scene) + 10.0 {
    trainer.y < -80.0
  }

  Places { ..places, trainer }
}

fn is_too_low_for_trainer(scene: Scene) -> Bool {
  scene.kind.measure == :clearance and scene.size < trainer_height + least_headroom
}

fn footing(scene: Scene, walks_through: Bool, x: F64) -> F64 {
  claim if not walks_through and -10.0 <= x <= span(scene) + 10.0 { -100.0 < result < -80.5 }

  if not walks_through { return side_path(scene, x) }
  if scene.kind.measure != :drop { return 0.0 }
  F64(scene.size) * ease((x - 10.0) / 40.0) * ease((span(scene) + 10.0 - x) / 40.0)
}

// Every scene has a way round, which curves behind it through the grass.
pub fn side_path(scene: Scene, x: F64) -> F64 {
  claim if -10.0 <= x <= span(scene) + 10.0 { -100.0 < result < -80.5 }

  -86.0 * ease((x + 122.0) / 115.0) * ease((span(scene) + 148.0 - x) / 115.0)
}

fn mix(from: F64, to: F64, fraction: F64) -> F64 { from + (to - from) * fraction }

fn ease(fraction: F64) -> F64 {
  claim if fraction >= 0.97 { 0.94 <= result <= 1.07 }
  claim if fraction >= 1.0 { result == 1.0 }
  claim if fraction <= 0.0 { result == 0.0 }

  along = fraction.clamp(0.0, 1.0)
  along * along * (3.0 - 2.0 * along)
}
