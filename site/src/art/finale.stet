// The end of a walk, and the fuss that's made of a graduate.
import ./overhead { party_colors }
import ./park { Camera, noise }
import ./pen { Pen, paper }

pub fn draw_gate(pen: Pen, title: Str) {
  pen.line("M-150 -34 V-284 M150 -34 V-284", "#7b5136", 10.0)
  pen.shape("M-150 -280 Q0 -268 150 -280 V-226 Q0 -214 -150 -226 Z", "#24705a")
  pen.write(title, 0.0, -246.0, 28.0, paper)
  for x in [-150.0, 150.0] { pen.dot(x, -290.0, 9.0, "#f2b53c") }
}

pub fn draw_confetti(pen: Pen, camera: Camera, seconds: F64) {
  for piece in 0..90 {
    seed = F64(piece)
    fallen = (noise(seed) + seconds * (0.12 + noise(seed + 0.3) * 0.12)) % 1.0
    x = camera.left + noise(seed + 0.6) * camera.width + (seconds * 2.0 + seed).sin() * 14.0
    color = party_colors[piece % party_colors.size]
    pen.at(
      x,
      camera.top * (1.0 - fallen),
      () => pen.box(-5.0, -3.0, 10.0, 6.0, color),
      turn: seconds * 3.0 + seed,
    )
  }
}
