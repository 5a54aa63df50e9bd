// Puts one whole frame together, from the back to the front.
import ../rules/scene { Scene }
import ./dog { Coat }
import ./finale
import ./park { Camera, Weather }
import ./party { Party }
import ./pen { Pen }
import ./scenery
import ./staging { Shot, Spot, stop_spacing }

// At least this much of the park is in view, whatever the canvas's shape.
const least_width = 760.0
const least_height = 480.0

// Trees and signs stand about here, so anyone who's further back passes behind them.
const verge = -36.0

// `seconds` keeps tails and ripples moving, and `elapsed` counts from the start of the shot's beat.
// `focus` is the point of the walk that's in the middle of the picture.
pub data Frame {
  shot: Shot,
  coat: Coat,
  has_gold_harness: Bool,
  weather: Weather,
  seconds: F64,
  elapsed: F64,
  focus: F64,
}

// The camera follows the dog, and comes to rest on the near edge of each scene.
pub fn focus_for(shot: Shot, elapsed: F64) -> F64 {
  F64(shot.position) * stop_spacing + shot.places(elapsed).dog.x - staging.waiting_place
}

pub fn Frame.draw(self, pen: Pen, width: F64, height: F64) {
  scale = min(width / least_width, height / least_height)
  camera = Camera {
    left: @focus - width / scale / 2.0,
    width: width / scale,
    top: park.floor - height / scale,
  }

  pen.at(-camera.left * scale, -camera.top * scale, () => @draw_walk(pen, camera), scale: scale)
}

fn Frame.draw_walk(self, pen: Pen, camera: Camera) {
  park.draw_park(pen, camera, @weather)
  if @shot.has_finish {
    gate_x = (F64(@shot.stops.size) - 0.41) * stop_spacing
    pen.at(gate_x, 0.0, () => finale.draw_gate(pen, "HOME AND DRY"))
  }

  for position, scene in @shot.stops {
    x = F64(position) * stop_spacing
    if position == @shot.position or (x - @focus).abs() > camera.width + stop_spacing { continue }
    pen.at(x, 0.0, () => {
      draw_side_path(pen, scene)
      scenery.draw_scene(pen, scene, @seconds)
    })
  }

  pen.at(F64(@shot.position) * stop_spacing, 0.0, () => @draw_present_stop(pen))
  if @shot.beat is :celebrating(_) { finale.draw_confetti(pen, camera, @seconds) }
}

fn Frame.draw_present_stop(self, pen: Pen) {
  scene = @shot.scene()
  walkers = Party {
    partner: scene.partner,
    coat: @coat,
    has_gold_harness: @has_gold_harness,
    is_solo: @shot.is_solo,
    beat: @shot.beat,
    places: @shot.places(@elapsed),
  }

  draw_side_path(pen, scene)
  @draw_walkers(pen, walkers, spot => spot.y < verge)
  scenery.draw_scene(pen, scene, @seconds)
  if @shot.beat is :posing | :imagining(_) | :waiting(_) {
    draw_measurements(pen, scene, walkers.places.partner)
  }

  @draw_walkers(pen, walkers, spot => spot.y >= verge)
  walkers.draw_speech(pen, @elapsed)
}

fn Frame.draw_walkers(self, pen: Pen, walkers: Party, is_in_layer: fn(Spot) -> Bool) {
  if walkers.places.trainer is some(spot) and is_in_layer(spot) {
    walkers.draw_trainer(pen, spot, @seconds)
  }

  if is_in_layer(walkers.places.partner) { walkers.draw_partner(pen) }
  if is_in_layer(walkers.places.dog) { walkers.draw_dog(pen, @seconds) }
}

fn draw_side_path(pen: Pen, scene: Scene) {
  var outline = "M-130 0", x = -130.0
  while x < scenery.span(scene) + 150.0 {
    x += 10.0
    outline.add(" L{x} {staging.side_path(scene, x)}")
  }

  pen.line(outline, park.gravel, 20.0)
}

// Under something that hangs low, a line shows where the top of the partner's head would pass.
fn draw_measurements(pen: Pen, scene: Scene, partner: Spot) {
  scenery.draw_ruler(pen, scene)
  if scene.kind.measure != :clearance { return }
  crown = -F64(scene.partner.height)
  pen.dashes("M{partner.x - 30.0} {crown} H150", "#33291f90", 1.8)

  // A short partner's label is level with the dog's "No.", so it stands back from that.
  label_x = if -crown < party.top_of_her_no { partner.x - 26.0 } else { partner.x }
  scenery.draw_tag(pen, "{scene.partner.height} cm", label_x, crown - 22.0)
}
