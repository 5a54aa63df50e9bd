// People, who face right, with their origin on the ground between their feet.
import math { pi }
import ./pen { Pen, ink, paper }

// Everyone is drawn this tall, and then scaled to their own height.
pub const drawn_height = 180.0

// This is where a partner's hand holds the harness.
pub const grip_x = 30.0
pub const grip_y = -90.0

pub table Figure | skin: Str | hair: Str | coat: Str | sleeve: Str | trousers: Str {
  pip            | "#f3c9a5" | "#c8622c" | "#8a5fb0" | "#734c98"   | "#3c4a68"
  theo           | "#d9a173" | "#3b2c25" | "#3f8fbf" | "#2f77a3"   | "#5b4a3c"
  amara          | "#8a5738" | "#241b1a" | "#d8566a" | "#ba4155"   | "#33405c"
  wen            | "#ecc59c" | "#1c2230" | "#1f9c96" | "#17807b"   | "#4d3f5e"
  otis           | "#5f3b28" | "#e8e6e1" | "#d9772f" | "#b95f1f"   | "#3a3f47"
  trainer        | "#e8b48c" | "#d9d5cc" | "#f5c331" | "#3d6b58"   | "#47524c"
}

pub type Gesture = holding_on | at_ease | halting | waving(seconds: F64)

pub data Person { figure: Figure, gesture: Gesture, stride: F64, pace: F64 }

pub fn Person.draw(self, pen: Pen) {
  pen.oval(2.0, 1.0, 28.0, 5.0, "#00000020")
  @draw_leg(pen, 6.0, pi)
  @draw_leg(pen, -6.0, 0.0)
  pen.line("M1 -152 v12", @figure.skin, 10.0)
  pen.shape("M-17 -128 Q-16 -145 0 -145 Q16 -145 17 -128 L20 -76 Q0 -70 -20 -76 Z", @figure.coat)
  if @figure == :trainer {
    pen.shape("M-18 -104 h36 v6 h-36 Z M-19 -91 h38 v6 h-38 Z", paper)
  }

  pen.at(1.0, -163.0, () => draw_head(pen, @figure))
  @draw_arm(pen)
}

fn Person.draw_leg(self, pen: Pen, hip: F64, offset: F64) {
  foot = hip + (@stride + offset).sin() * 26.0 * @pace
  lift = max((@stride + offset).cos(), 0.0) * 10.0 * @pace
  pen.line(
    "M{hip} -80 Q{foot * 0.6 + lift * 1.5} -44 {foot} {-11.0 - lift}",
    @figure.trousers,
    13.0,
  )
  pen.line("M{foot - 2.0} {-4.0 - lift} h13", ink, 8.0)
}

fn Person.draw_arm(self, pen: Pen) {
  (elbow, x, y) = match @gesture {
    :holding_on => ("0 -104", grip_x, grip_y)
    :at_ease => ("-6 -108", 2.0 - @stride.sin() * 18.0 * @pace, -82.0)
    :halting => ("36 -120", 44.0, -148.0)
    :waving(seconds) => ("40 -136", 44.0 + (seconds * 7.0).sin() * 10.0, -182.0)
  }

  pen.line("M-2 -132 Q{elbow} {x} {y}", @figure.sleeve, 11.0)
  if @gesture is :halting | :waving(_) {
    pen.oval(x + 1.0, y - 7.0, 6.0, 9.5, @figure.skin)
  } else {
    pen.dot(x + 1.0, y + 2.0, 6.0, @figure.skin)
  }
}

fn draw_head(pen: Pen, figure: Figure) {
  if figure == :amara { pen.dot(-10.0, 0.0, 17.0, figure.hair) }
  if figure == :pip { pen.line("M-14 -6 Q-28 -4 -24 16", figure.hair, 9.0) }
  if figure == :wen { pen.shape("M0 -16 Q-20 -16 -20 4 V16 H0 Z", figure.hair) }
  pen.dot(0.0, 0.0, 15.5, figure.skin)
  if figure == :otis {
    pen.shape("M-6 2 Q4 9 15 6 Q16 23 5 22 Q-7 19 -6 2 Z", figure.hair)
  }

  pen.dot(15.0, 3.0, 3.0, figure.skin)
  pen.shape("M14 -9 A17 17 0 0 0 -14 10 Q-5 4 -4 -7 Q6 -6 14 -9 Z", figure.hair)
  pen.line("M5 8 q3 3 7 1", ink, 1.3)

  // Volunteers practice in a blindfold, and each handler has their own dark glasses.
  match figure {
    :pip | :theo => pen.line("M-15 -2 H13 M-16 -2 l-6 6", "#2c2b33", 6.5)
    :amara => {
      pen.line("M-5 -3 H14", ink, 1.8)
      pen.box(4.0, -5.0, 12.0, 8.0, "#17120f", corner: 3.0)
    }
    :wen => {
      pen.line("M-5 -3 H14", paper, 1.8)
      pen.dot(10.0, -1.0, 6.4, paper)
      pen.dot(10.0, -1.0, 4.8, "#17120f")
    }
    :otis => {
      pen.line("M-5 -4 H16", "#f2b53c", 1.8)
      pen.shape("M3 -3 H16 Q16 5 10 4 Q4 3 3 -3 Z", "#17120f")
    }
    :trainer => {
      pen.dot(8.0, -1.0, 1.8, ink)
      pen.line("M8 6 h7", figure.hair, 4.0)
      pen.shape("M-16 -6 Q-14 -20 2 -19 Q13 -19 15 -10 L26 -6 Z", figure.sleeve)
    }
  }
}
