// The few strokes that every picture is made of. Outlines are written as SVG paths.
import browser
import math { tau }

pub const ink = "#33291f"
pub const paper = "#fffdf6"

pub data Pen { context: CanvasRenderingContext2D }

// Gives a canvas one pixel for each of the screen's, and returns a pen that measures in CSS pixels.
pub fn pen_for(canvas: HTMLCanvasElement) -> Pen? {
  ratio = window.device_pixel_ratio
  width = (F64(canvas.client_width) * ratio).round().to_int_clamped(0, 8192)
  height = (F64(canvas.client_height) * ratio).round().to_int_clamped(0, 8192)
  if width == 0 or height == 0 { return none }
  if canvas.width != width { canvas.width = width }
  if canvas.height != height { canvas.height = height }

  context = try canvas.get_context("2d")
  context.set_transform(ratio, 0, 0, ratio, 0, 0)
  context.line_cap = :round
  context.line_join = :round
  context.text_align = :center
  context.text_baseline = :middle
  Pen { context }
}

pub fn Pen.shape(self, outline: Str, color: Str) {
  @context.fill_style = color
  @context.fill(Path2D(outline))
}

pub fn Pen.line(self, outline: Str, color: Str, width: F64) {
  @context.stroke_style = color
  @context.line_width = width
  @context.stroke(Path2D(outline))
}

pub fn Pen.dashes(self, outline: Str, color: Str, width: F64) {
  @context.set_line_dash([width * 2.5, width * 3.5])
  @line(outline, color, width)
  @context.set_line_dash(List<F64>())
}

pub fn Pen.oval(self, x: F64, y: F64, radius_x: F64, radius_y: F64, color: Str) {
  @context.fill_style = color
  @context.begin_path()
  @context.ellipse(x, y, radius_x, radius_y, 0, 0, tau)
  @context.fill()
}

pub fn Pen.dot(self, x: F64, y: F64, radius: F64, color: Str) { @oval(x, y, radius, radius, color) }

pub fn Pen.box(self, x: F64, y: F64, width: F64, height: F64, color: Str, corner: F64 = 0.0) {
  @context.fill_style = color
  @context.begin_path()
  @context.round_rect(x, y, width, height, [corner])
  @context.fill()
}

// Fills an outline with a color that changes from one height to another.
pub fn Pen.wash(self, outline: Str, top: F64, top_color: Str, bottom: F64, bottom_color: Str) {
  gradient = @context.create_linear_gradient(0, top, 0, bottom)
  gradient.add_color_stop(0, top_color)
  gradient.add_color_stop(1, bottom_color)
  @context.fill_style = gradient
  @context.fill(Path2D(outline))
}

// The text is centered on the point.
pub fn Pen.write(self, text: Str, x: F64, y: F64, size: F64, color: Str) {
  @set_font(size)
  @context.fill_style = color
  @context.fill_text(text, x, y)
}

pub fn Pen.width_of(self, text: Str, size: F64) -> F64 {
  @set_font(size)
  @context.measure_text(text).width
}

fn Pen.set_font(self, size: F64) {
  @context.font = "bold {size}px Georgia, 'DejaVu Serif', serif"
}

// Draws something with its origin moved to this point. `turn` is in radians, clockwise.
pub fn Pen.at(
  self,
  x: F64,
  y: F64,
  draw: fn(),
  scale: F64 = 1.0,
  turn: F64 = 0.0,
  is_mirrored: Bool = false,
) {
  @context.save()
  @context.translate(x, y)
  @context.rotate(turn)
  @context.scale(if is_mirrored { -scale } else { scale }, scale)
  draw()
  @context.restore()
}

pub fn Pen.inside(self, outline: Str, draw: fn()) {
  @context.save()
  @context.clip(Path2D(outline))
  draw()
  @context.restore()
}
