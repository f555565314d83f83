// Small strokes that all of the painting shares.
import browser
import math { tau }
import ../rules/camera { Camera }
import ../rules/outline { Point, next_index }

pub type Pen = CanvasRenderingContext2D

// Adds a closed curve to the path. It passes through the middle of each edge, and rounds each
// corner.
pub fn add_loop(pen: Pen, points: [Point]) {
  start = points[points.size - 1].mix(points[0], 0.5)
  pen.move_to(start.x, start.y)
  for index, point in points {
    end = point.mix(points[next_index(index, points.size)], 0.5)
    pen.quadratic_curve_to(point.x, point.y, end.x, end.y)
  }

  pen.close_path()
}

pub fn trace_loop(pen: Pen, points: [Point]) {
  pen.begin_path()
  add_loop(pen, points)
}

pub fn trace_line(pen: Pen, points: [Point]) {
  pen.begin_path()
  for point in points { pen.line_to(point.x, point.y) }
}

pub fn fill(pen: Pen, color: Str) {
  pen.fill_style = color
  pen.fill()
}

pub fn stroke(pen: Pen, color: Str, width: F64) {
  pen.stroke_style = color
  pen.line_width = width
  pen.stroke()
}

pub fn stroke_dashed(pen: Pen, color: Str, width: F64) {
  pen.set_line_dash([5.0, 6.0])
  stroke(pen, color, width)
  pen.set_line_dash(List<F64>())
}

// Gives whatever is filled next a blurred halo. A canvas measures blur in its own pixels, so this
// converts it from the picture's units.
pub fn cast_halo(pen: Pen, color: Str, blur: F64) {
  matrix = pen.get_transform()
  pen.shadow_color = color
  pen.shadow_blur = blur * matrix.a.hypot(matrix.b)
}

pub fn dot(pen: Pen, at: Point, radius: F64, color: Str) {
  pen.begin_path()
  pen.arc(at.x, at.y, radius, 0, tau)
  fill(pen, color)
}

// A round light that fades to nothing. `rgb` is its red, green and blue, as in "255 200 80".
pub fn glow(pen: Pen, at: Point, radius: F64, rgb: Str, strength: F64) {
  light = pen.create_radial_gradient(at.x, at.y, 0, at.x, at.y, radius)
  light.add_color_stop(0, "rgb({rgb} / {strength})")
  light.add_color_stop(0.5, "rgb({rgb} / {strength * 0.35})")
  light.add_color_stop(1, "rgb({rgb} / 0)")
  pen.fill_style = light
  pen.fill_rect(at.x - radius, at.y - radius, 2.0 * radius, 2.0 * radius)
}

// Gives the canvas a pixel for each one on the screen, which also wipes it.
pub fn prepare(canvas: HTMLCanvasElement, size: Point, density: F64) -> Pen? {
  canvas.width = (size.x * density).round().to_int_clamped(1, 8192)
  canvas.height = (size.y * density).round().to_int_clamped(1, 8192)
  pen = try canvas.get_context("2d")
  pen.scale(density, density)
  pen.line_cap = :round
  pen.line_join = :round
  pen
}

// From here on, the pen works in the picture's units.
pub fn look_through(pen: Pen, camera: Camera) {
  pen.translate(camera.size.x / 2.0, camera.size.y / 2.0)
  pen.scale(camera.scale, camera.scale)
  pen.translate(-camera.center.x, -camera.center.y)
}
