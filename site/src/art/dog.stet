// The dog, who faces right, with her origin on the ground under her middle.
import json { Json }
import math { pi }
import ./pen { Pen, ink }

pub table Coat | label: Str  | fur: Literal | shade: Str | muzzle: Str {
  yellow       | "Yellow"    | "#e9b465"    | "#c98e42"  | "#f7d9a3"
  chocolate    | "Chocolate" | "#86553a"    | "#623b27"  | "#a37150"
  black        | "Black"     | "#45434d"    | "#2c2b33"  | "#66636f"
}

pub Coat is Json

// `nod` and `tail` are angles, and `wag` is how fast the tail swings.
pub table Mood | nod: F64 | tail: F64 | wag: F64 | is_smiling: Bool {
  working      | 0.0      | 0.0       | 5.0      | false
  eager        | -0.12    | 0.3       | 13.0     | true
  proud        | -0.28    | 0.5       | 20.0     | true
  thoughtful   | 0.3      | -0.9      | 2.0      | false
  firm         | -0.16    | -0.25     | 0.0      | false
}

// `stride` is the point that her legs have reached in their cycle, and `pace` is from 0 to 1.
pub data Dog {
  coat: Coat,
  mood: Mood,
  stride: F64 = 0.0,
  pace: F64 = 0.0,
  has_graduated: Bool = false,
  has_gold_harness: Bool = false,
}

const harness_red = "#cf4436"
const harness_gold = "#ffd21f"

pub fn Dog.draw(self, pen: Pen, seconds: F64) {
  pen.oval(2.0, 1.0, 48.0, 6.0, "#00000020")
  if @mood == :firm { @draw_sitting(pen, seconds) } else { @draw_standing(pen, seconds) }
}

// Where the handle joins her harness.
pub fn Dog.harness_ring(self) -> (F64, F64) {
  if @mood == :firm { (-2.0, -54.0) } else { (10.0, -60.0) }
}

fn Dog.draw_standing(self, pen: Pen, seconds: F64) {
  @draw_leg(pen, -22.0, pi, @coat.shade)
  @draw_leg(pen, 27.0, 0.0, @coat.shade)
  @draw_tail(pen, -34.0, -54.0, seconds)
  @draw_leg(pen, -29.0, 0.0, @coat.fur)
  @draw_leg(pen, 20.0, pi, @coat.fur)
  pen.shape(
    "M-40 -48 Q-40 -64 -20 -63 L14 -64 L28 -82 L46 -68 Q42 -30 18 -28 Q0 -28 -16 -34 Q-40 -22 -40 -48 Z",
    @coat.fur,
  )
  @draw_harness(pen, "M9 -63 L11 -30 M10 -48 Q26 -44 40 -50", 10.0, -48.0)
  pen.at(
    39.0,
    -78.0 + (@stride * 2.0).sin() * @pace * 1.2,
    () => @draw_head(pen, seconds),
    turn: @mood.nod,
  )
}

// When she refuses, she sits down, and looks back at her partner to say so.
fn Dog.draw_sitting(self, pen: Pen, seconds: F64) {
  @draw_tail(pen, -28.0, -8.0, seconds)
  pen.line("M22 -42 L26 -4 h5", @coat.shade, 10.0)
  pen.shape(
    "M-32 -8 Q-36 -34 -10 -52 L6 -80 L28 -72 Q36 -42 14 -24 L4 0 H-24 Q-32 0 -32 -8 Z",
    @coat.fur,
  )
  pen.line("M15 -42 L17 -4 h5 M-14 -4 H4", @coat.fur, 10.0)
  pen.line("M-16 -30 Q2 -28 -2 -10", @coat.shade, 2.2)
  @draw_harness(pen, "M-8 -52 L12 -27 M1 -41 Q16 -44 28 -54", 1.0, -41.0)
  pen.at(16.0, -84.0, () => @draw_head(pen, seconds), turn: -@mood.nod, is_mirrored: true)
}

// The buckle is at this point. Gold needs a dark edge, to show against a yellow coat.
fn Dog.draw_harness(self, pen: Pen, straps: Str, x: F64, y: F64) {
  if @has_gold_harness {
    pen.line(straps, "#7a5200", 9.5)
    pen.line(straps, harness_gold, 6.5)
    pen.shape("M{x} {y - 8.0} q1 7 8 8 q-7 1 -8 8 q-1 -7 -8 -8 q7 -1 8 -8 Z", "#fff")
  } else {
    pen.line(straps, harness_red, 6.5)
    pen.dot(x, y, 3.0, "#ffe9a8")
  }
}

fn Dog.draw_leg(self, pen: Pen, hip: F64, offset: F64, color: Str) {
  reach = (@stride + offset).sin() * 14.0 * @pace
  lift = max((@stride + offset).cos(), 0.0) * 7.0 * @pace
  bend = if hip < 0.0 { -7.0 } else { lift }
  pen.line(
    "M{hip} -42 Q{hip + bend + reach / 2.0} -20 {hip + reach - 2.0} {-4.0 - lift} h5",
    color,
    10.0,
  )
}

fn Dog.draw_tail(self, pen: Pen, x: F64, y: F64, seconds: F64) {
  tail = "M4 -6 Q-16 -4 -31 -20 Q-30 6 2 7 Z"
  pen.at(
    x,
    y,
    () => pen.shape(tail, @coat.fur),
    turn: @mood.tail + (seconds * @mood.wag).sin() * 0.25,
  )
}

fn Dog.draw_head(self, pen: Pen, seconds: F64) {
  if @mood.is_smiling { pen.line("M19 11 l-1 8", "#ee8088", 7.0) }
  pen.oval(0.0, 0.0, 17.0, 15.5, @coat.fur)
  pen.shape("M9 -5 L27 -3 Q32 -2 31 4 Q30 13 18 13 L6 13 Q2 4 9 -5 Z", @coat.muzzle)
  pen.oval(28.5, -0.5, 4.4, 3.6, "#221b18")
  pen.line(if @mood.is_smiling { "M26 9 Q16 12 10 5" } else { "M26 8 H13" }, ink, 1.4)

  is_blinking = seconds % 4.0 > 3.85
  pen.oval(8.0, -6.0, 2.7, if is_blinking { 0.6 } else { 2.9 }, "#17120f")
  if not is_blinking { pen.dot(8.9, -6.9, 0.95, "#fff") }
  pen.line(
    if @mood == :firm { "M3 -10.5 L12 -8.5" } else { "M4 -11 Q7 -13 10 -11.5" },
    @coat.shade,
    2.2,
  )

  ear = "M-4 -2 Q8 -4 7 8 Q6 22 -2 23 Q-12 16 -9 4 Z"
  pen.at(
    -7.0,
    -11.0,
    () => pen.shape(ear, @coat.shade),
    turn: 0.12 + (@stride * 2.0).cos() * 0.14 * @pace,
  )
  if @has_graduated { draw_mortarboard(pen) }
}

fn draw_mortarboard(pen: Pen) {
  pen.shape("M-11 -12 v-9 h20 v9 Q-1 -16 -11 -12 Z M-25 -22 L-1 -30 L23 -22 L-1 -16 Z", "#23304f")
  pen.line("M-1 -23 L-21 -20 v13", "#f2b53c", 2.2)
}
