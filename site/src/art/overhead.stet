// Things that hang over the path. The lowest point of each is exactly `clearance` above it.
import ./pen { Pen, paper }

const bark = "#7b5136"
const iron = "#3f4a4d"

pub const party_colors: List<Text> = ["#cf4436", "#f2b53c", "#3f8fbf", "#fffdf6", "#8a5fb0"]

pub fn draw_branch(pen: Pen, clearance: F64, seconds: F64) {
  tip = -clearance - 20.0
  pen.shape("M168 -34 Q184 -60 180 -300 H208 Q204 -60 224 -34 Z", bark)
  pen.shape(
    "M190 {tip - 40.0} Q120 {tip - 44.0} 40 {tip} Q130 {tip - 24.0} 190 {tip - 16.0} Z",
    bark,
  )
  for (x, y, radius) in [(138.0, -322.0, 48.0), (252.0, -312.0, 52.0), (196.0, -340.0, 66.0)] {
    draw_leaves(pen, x + (seconds + x).sin() * 1.5, y, radius)
  }

  for (x, rise, radius) in [
    (122.0, 38.0, 15.0), (28.0, 9.0, 17.0), (88.0, 9.0, 17.0), (52.0, 24.0, 19.0),
    (58.0, 0.0, 20.0),
  ] {
    draw_leaves(pen, x + (seconds * 1.4 + x).sin() * 1.5, tip - rise, radius)
  }
}

fn draw_leaves(pen: Pen, x: F64, y: F64, radius: F64) {
  pen.oval(x, y, radius * 1.25, radius, "#3f8a55")
  pen.oval(x - radius * 0.2, y - radius * 0.25, radius * 0.85, radius * 0.6, "#58a363")
}

pub fn draw_sign(pen: Pen, clearance: F64) {
  top = -clearance - 56.0
  pen.line("M190 -36 V{top - 40.0} M190 {top - 24.0} H8 M178 -36 h24", iron, 7.0)
  pen.line("M26 {top} v-24 M108 {top} v-24 M190 {top + 20.0} q-4 -40 -44 -44", iron, 3.0)
  pen.box(6.0, top, 122.0, 56.0, "#24608f", corner: 7.0)
  pen.write("BAIT &", 67.0, top + 18.0, 18.0, paper)
  pen.write("BAGELS", 67.0, top + 40.0, 18.0, paper)
}

pub fn draw_bunting(pen: Pen, clearance: F64, seconds: F64) {
  top = -clearance - 54.0
  pen.line("M4 -36 V{top - 6.0} M216 -36 V{top - 6.0}", paper, 6.0)
  pen.line("M4 {top} Q110 {top + 60.0} 216 {top}", iron, 1.5)
  for flag in 0..7 {
    across = F64(flag - 3) / 4.0
    (x, y) = (110.0 + across * 106.0, top + 30.0 * (1.0 - across * across))
    flutter = (seconds * 3.0 + x).sin() * 2.5
    pen.shape(
      "M{x - 11.0} {y + across * 6.0} L{x + 11.0} {y - across * 6.0} L{x + flutter} {y + 24.0} Z",
      party_colors[flag % 5],
    )
  }
}
