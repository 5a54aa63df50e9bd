// One scene, from its near edge at x = 0.
import ../rules/scene { Scene }
import ./drops
import ./overhead
import ./park { path_front }
import ./pen { Pen, ink, paper }
import ./water

// How much of the path a scene takes up.
pub fn span(scene: Scene) -> F64 {
  claim 150.0 <= result <= 350.0

  match scene.kind {
    :puddle => 150.0 + F64(min(scene.size, 15)) * 5.0
    :water | :ramp | :jetty => 350.0
    :curb | :trench => 300.0
    :path | :branch | :sign | :bunting => 220.0
  }
}

pub fn draw_scene(pen: Pen, scene: Scene, seconds: F64) {
  (width, size) = (span(scene), F64(scene.size))
  match scene.kind {
    :path => draw_bench(pen)
    :puddle => water.draw_puddle(pen, width, size, seconds)
    :water | :ramp | :jetty => water.draw_lake(pen, width, size, seconds)
    :curb => drops.draw_curb(pen, width, size)
    :trench => drops.draw_trench(pen, width, size)
    :branch => overhead.draw_branch(pen, size, seconds)
    :sign => overhead.draw_sign(pen, size)
    :bunting => overhead.draw_bunting(pen, size, seconds)
  }

  if scene.kind == :ramp { water.draw_boat_ramp(pen, seconds) }
  if scene.kind == :jetty {
    water.draw_jetty(pen, size)
    pen.at(215.0, 4.0 + seconds.sin() * 1.5, () => water.draw_alligator(pen))
  }

  if scene.has_ducks { draw_ducks(pen, scene, seconds) }
}

fn draw_bench(pen: Pen) {
  pen.line("M58 -36 v-66 M162 -36 v-66", "#3f4a4d", 5.0)
  for y in [-104.0, -89.0, -68.0] { pen.box(44.0, y, 132.0, 10.0, "#c08a52", corner: 3.0) }
}

// Ducks swim if there's water, and otherwise loiter at the edge of the path.
fn draw_ducks(pen: Pen, scene: Scene, seconds: F64) {
  is_swimming = scene.kind.measure == :depth
  for (offset, scale) in [(62.0, 0.85), (14.0, 1.15)] {
    (x, y) = (span(scene) / 2.0 + offset - 10.0, if is_swimming { 8.0 } else { -36.0 })
    pen.at(
      x,
      y,
      () => water.draw_duck(pen, is_swimming, seconds + x),
      scale: scale,
      is_mirrored: true,
    )
  }
}

pub fn draw_ruler(pen: Pen, scene: Scene) {
  size = F64(scene.size)
  (top, label_y, color) = match scene.kind.measure {
    :nothing => return
    :depth | :drop =>
      (path_front, path_front + (if size < 50.0 { size + 24.0 } else { size / 2.0 }), paper)
    :clearance => (-size, -size / 2.0, ink)
  }

  pen.line("M52 {top} h12 m-6 0 v{size} m-6 0 h12", color, 1.8)
  draw_tag(pen, "{scene.size} cm", 112.0, label_y)
}

pub fn draw_tag(pen: Pen, text: Str, x: F64, y: F64) {
  width = pen.width_of(text, 18.0) + 18.0
  pen.box(x - width / 2.0, y - 14.0, width, 28.0, "#fffdf6e6", corner: 14.0)
  pen.write(text, x, y + 1.0, 18.0, ink)
}
