// The park, seen from the side, with the ground cut away so that depths show. A unit is a
// centimeter, people walk along y = 0, and y grows downward.
import ./pen { Pen }

pub const path_front = 24.0
pub const path_back = -24.0
pub const floor = 162.0
pub const gravel = "#f0dfba"
pub const soil = "#8b6549"

// The part of the park that's in view.
pub data Camera { left: F64, width: F64, top: F64 }

pub table Weather | zenith: Str | horizon: Str | hills: Str | town: Str {
  morning         | "#a6d8e7"   | "#fbf3da"    | "#c3dfc4"  | "#c4d8dc"
  evening         | "#f3b9a6"   | "#ffefc2"    | "#dcd7a8"  | "#e6bfb0"
}

// A number from 0 to 1 that looks random, but is always the same for one seed.
pub fn noise(seed: F64) -> F64 {
  wave = (seed * 127.1 + 3.7).sin() * 43758.5453
  wave - wave.floor()
}

// Draws an endless row of things, giving each its own number from 0 to 1. A row that's further off
// has less `speed`, and so slides by more slowly.
fn scatter(pen: Pen, camera: Camera, speed: F64, spacing: F64, draw: fn(F64)) {
  start = camera.left * speed
  var index = (start / spacing).floor() - 1.0
  while (index - 1.0) * spacing < start + camera.width {
    x = camera.left - start + (index + noise(index + spacing) * 0.7) * spacing
    pen.at(x, 0.0, () => draw(noise(index * 1.7 + spacing)))
    index += 1.0
  }
}

pub fn draw_park(pen: Pen, camera: Camera, weather: Weather) {
  draw_sky(pen, camera, weather)
  scatter(pen, camera, 0.08, 420.0, whim => draw_cloud(pen, whim))
  scatter(pen, camera, 0.16, 84.0, whim => draw_house(pen, whim, weather))
  scatter(
    pen,
    camera,
    0.28,
    380.0,
    whim => pen.oval(0.0, -100.0, 300.0, 42.0 + whim * 44.0, weather.hills),
  )
  scatter(pen, camera, 0.5, 210.0, whim => draw_far_tree(pen, whim))
  draw_ground(pen, camera)
  scatter(pen, camera, 1.0, 58.0, whim => draw_tuft(pen, whim))
  scatter(pen, camera, 1.0, 95.0, whim => draw_buried_thing(pen, whim))
}

pub fn draw_sky(pen: Pen, camera: Camera, weather: Weather) {
  sky = "M{camera.left} {camera.top} h{camera.width} V0 H{camera.left} Z"
  pen.wash(sky, camera.top, weather.zenith, -120.0, weather.horizon)
}

pub fn draw_ground(pen: Pen, camera: Camera) {
  layers = [
    (-112.0, "#a9cf7f"),
    (path_back, gravel),
    (path_front, "#c9ac7f"),
    (path_front + 9.0, soil),
  ]
  for (top, color) in layers {
    pen.box(camera.left, top, camera.width, floor - top + 1.0, color)
  }
}

fn draw_cloud(pen: Pen, whim: F64) {
  cloud = "M-60 0 a20 20 0 0 1 12 -36 a32 32 0 0 1 60 -8 a24 24 0 0 1 36 16 a14 14 0 0 1 4 28 Z"
  pen.at(0.0, -232.0 - whim * 46.0, () => pen.shape(cloud, "#ffffffa0"), scale: 1.05 - whim * 0.4)
}

fn draw_house(pen: Pen, whim: F64, weather: Weather) {
  if whim < 0.35 { return }
  eaves = -125.0 - whim * 72.0
  pen.shape("M-26 -100 V{eaves} l26 -22 l26 22 V-100 Z", weather.town)
  pen.shape("M-14 {eaves + 8.0} h8 v12 h-8 Z m20 0 h8 v12 h-8 Z", weather.horizon)
}

fn draw_far_tree(pen: Pen, whim: F64) {
  height = 26.0 + whim * 22.0
  pen.oval(
    0.0,
    -124.0 - height,
    34.0 - whim * 12.0,
    height,
    if whim < 0.5 { "#9cc795" } else { "#8bbd92" },
  )
  pen.line("M0 -110 v-40 m0 18 l9 -10", "#7a9c78", 4.0)
}

fn draw_tuft(pen: Pen, whim: F64) {
  y = -32.0 - noise(whim) * 70.0
  pen.line("M-5 {y} l-3 -7 M0 {y} v-10 M5 {y} l3 -7", "#8bb966", 2.2)
  if whim > 0.65 {
    pen.dot(0.0, y - 12.0, 4.2, if whim > 0.85 { "#f6a6a0" } else { "#fffdf6" })
    pen.dot(0.0, y - 12.0, 1.7, "#f2b53c")
  }
}

fn draw_buried_thing(pen: Pen, whim: F64) {
  y = 56.0 + noise(whim) * 90.0
  if whim < 0.95 {
    pen.oval(
      0.0,
      y,
      5.0 + whim * 10.0,
      3.0 + whim * 6.0,
      if whim < 0.5 { "#a07a5a" } else { "#7b573e" },
    )
    return
  }

  bone = "M-12 0 H12 M-16 -3 l4 3 l-4 3 M16 -3 l-4 3 l4 3"
  pen.at(0.0, y, () => pen.line(bone, "#e3d0ae", 6.5), turn: whim * 40.0)
}
