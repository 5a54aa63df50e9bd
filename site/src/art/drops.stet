// Curbs and trenches. The path falls away at x = 0 by the true height of the drop.
import ./park { path_back, path_front }
import ./pen { Pen, paper }

// The far side of a hole is drawn this much to the right, so that its near wall can be seen.
const slant = 26.0

pub fn draw_curb(pen: Pen, width: F64, drop: F64) {
  draw_hole(pen, width, drop, "#b9b2a6", "#73757f")
  pen.inside(opening(width, drop), () => {
    for stripe in 0..5 {
      left = 32.0 + F64(stripe) * 52.0
      pen.shape("M{left} {path_front + drop - 5.0} l20 -38 h26 l-20 38 Z", "#f3efe4")
    }
  })

  for left in [-14.0, width] {
    pen.shape(
      "M{left} {path_front} L{left + slant} {path_back} h14 L{left + 14.0} {path_front} Z",
      "#dcd6ca",
    )
    pen.box(left, path_front, 14.0, drop + 6.0, "#b9b2a6")
  }

  pen.box(0.0, path_front + drop, width, 6.0, "#50525b")
}

pub fn draw_trench(pen: Pen, width: F64, drop: F64) {
  pen.shape("M150 -26 Q190 -82 222 -52 Q250 -62 276 -26 Z", "#a07a5a")
  pen.line("M204 -56 l12 -52 m-7 -2 l14 4", "#5c4433", 4.0)
  draw_hole(pen, width, drop, "#69492f", "#4b3423")
  pen.inside(
    opening(width, drop),
    () => pen.line("M22 {drop - 14.0} H{width + slant}", "#e5b53e", 11.0),
  )
  for x in [52.0, 104.0] { pen.at(x, -30.0, () => draw_cone(pen)) }
}

fn opening(width: F64, drop: F64) -> Text {
  "M0 {path_front} L{slant} {path_back} h{width} L{width} {path_front} v{drop} H0 Z"
}

fn draw_hole(pen: Pen, width: F64, drop: F64, wall: Str, bottom: Str) {
  pen.inside(opening(width, drop), () => {
    pen.box(0.0, path_back, width + slant, drop + 1.0, wall)
    pen.box(0.0, path_back + drop, width + slant, path_front - path_back, bottom)
    near_wall = "M0 {path_front} L{slant} {path_back} v{drop} L0 {path_front + drop} Z"
    pen.shape(near_wall, wall)
    pen.shape(near_wall, "#00000030")
  })
}

fn draw_cone(pen: Pen) {
  pen.shape("M-15 0 v-4 h4 L-3 -38 h6 L11 -4 h4 v4 Z", "#ef7a35")
  pen.shape("M-8 -16 L-6 -25 H6 L8 -16 Z", paper)
}
