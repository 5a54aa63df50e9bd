// Puddles, lakes and ducks. Water begins at x = 0, and is drawn to its true depth.
import ./park { path_front }
import ./pen { Pen, ink, paper }

const surface = "#8ccfe2"
const shallows = "#4fa9cf"
const depths = "#24608f"

pub fn draw_puddle(pen: Pen, width: F64, depth: F64, seconds: F64) {
  draw_pool(pen, width, 40.0, depth)
  draw_ripple(pen, width * 0.35, 2.0, seconds)
  draw_ripple(pen, width * 0.65, 13.0, seconds)
}

pub fn draw_lake(pen: Pen, width: F64, depth: F64, seconds: F64) {
  draw_pool(pen, width, 78.0, depth)
  for (x, y) in [(70.0, 8.0), (130.0, -30.0), (210.0, 10.0), (280.0, -18.0)] {
    draw_ripple(pen, x, y, seconds)
  }

  for x in [-34.0, -22.0, -11.0] {
    pen.at(width + x, x * 0.7 - 8.0, () => draw_reed(pen, seconds + x))
  }

  swim = seconds * 0.45
  fish_x = width / 2.0 + swim.sin() * 95.0
  pen.at(fish_x, path_front + depth * 0.6, () => draw_fish(pen), is_mirrored: swim.cos() < 0.0)
}

// The surface reaches back from the front of the path, and the water below shows in the cutaway.
fn draw_pool(pen: Pen, width: F64, reach: F64, depth: F64) {
  (back, bed) = (path_front - reach, path_front + depth)
  shore = "M0 {path_front} Q-4 {back} {width / 2.0} {back} T{width} {path_front}"
  pen.line(shore, "#c9ac7f", 6.0)
  pen.shape(shore, surface)
  basin =
    "M0 {path_front} Q6 {bed} 56 {bed} H{width - 56.0} Q{width - 6.0} {bed} {width} {path_front}"
  pen.wash(basin, path_front, shallows, path_front + 120.0, depths)
  pen.line("M2 {path_front} H{width - 2.0}", "#d9f3f8", 1.5)
}

fn draw_ripple(pen: Pen, x: F64, y: F64, seconds: F64) {
  pen.line("M{x - 14.0 + (seconds * 1.2 + x).sin() * 5.0} {y} q7 -4 14 0 t14 0", "#ffffffb0", 2.0)
}

fn draw_reed(pen: Pen, seconds: F64) {
  sway = seconds.sin() * 3.0
  pen.line("M0 0 Q0 -30 {sway} -56", "#5c9150", 2.5)
  pen.line("M{sway * 0.6} -38 L{sway * 0.9} -50", "#7b5136", 6.0)
}

fn draw_fish(pen: Pen) {
  pen.shape("M14 0 Q2 -13 -9 -1 L-17 -7 V7 L-9 1 Q2 13 14 0 Z", "#f6a04d")
  pen.dot(8.0, -1.5, 1.3, ink)
}

pub fn draw_boat_ramp(pen: Pen, seconds: F64) {
  pen.wash("M-4 24 L14 -24 L96 -16 L84 24 Z", -24.0, "#cfcabf", 24.0, "#b3c2bf")
  pen.line("M14 22 l16 -43 M34 22 l15 -41 M54 22 l14 -39", "#00000020", 2.0)
  pen.at(240.0, -24.0, () => draw_sailboat(pen), turn: seconds.sin() * 0.04)
}

fn draw_sailboat(pen: Pen) {
  pen.line("M0 -16 V-128", "#7b5136", 3.5)
  pen.shape("M5 -126 Q44 -80 48 -30 H5 Z M-5 -108 L-40 -30 H-5 Z", paper)
  pen.shape("M-58 -22 H60 Q50 2 30 2 H-36 Q-54 2 -58 -22 Z", "#cf4436")
}

pub fn draw_jetty(pen: Pen, depth: F64) {
  pen.line("M44 20 v{depth - 4.0} M104 20 v{depth}", "#5c4433", 8.0)
  pen.shape("M-8 16 L6 -20 H126 L114 16 Z", "#c99862")
  pen.box(-8.0, 16.0, 122.0, 7.0, "#966b42")
  for x in [14.0, 34.0, 54.0, 74.0, 94.0] { pen.line("M{x} 15 l12 -34", "#966b42", 1.5) }
}

pub fn draw_duck(pen: Pen, is_swimming: Bool, seconds: F64) {
  if not is_swimming { pen.line("M-3 0 v9 h4 M5 0 v9 h4", "#f08c2e", 2.2) }
  pen.shape("M-21 -18 Q-8 -12 2 -16 Q19 -18 17 -5 Q14 3 -2 3 Q-19 3 -21 -18 Z", paper)
  pen.line("M-10 -9 Q-2 -1 6 -9", "#ddd3bb", 2.0)
  head = -24.0 + (seconds * 2.6).sin() * 1.6
  pen.line("M17 {head + 1.5} h7", "#f08c2e", 4.5)
  pen.dot(11.0, head, 8.5, paper)
  pen.dot(14.0, head - 2.0, 1.4, ink)
}

// This may explain a lot about the navigation app.
pub fn draw_alligator(pen: Pen) {
  pen.shape("M-52 0 Q-54 -14 -42 -12 Q-36 -7 -4 -10 Q4 -30 18 -22 Q32 -22 32 0 Z", "#4d8a3c")
  pen.shape("M40 0 l8 -11 l8 11 l7 -9 l7 9 Z", "#4d8a3c")
  pen.dot(9.0, -14.0, 5.5, "#f8e27a")
  pen.line("M7 -17 v6 M-46 -8 h1", ink, 2.2)
}
