// Small strokes that all of the painting shares.
import browser
import math { tau }
import ../rules/outline { Point, next_index }

pub type Pen = CanvasRenderingContext2D

// Adds a closed curve to the path. It passes through the middle of each edge, and rounds each
// corner.
pub fn add_loop(pen: Pen, points: [Point]) {
  start = points[points.size - 1].mix(points[0], 0.5)
  pen.move_to(start.x, start.y)
  for index, point in points {
    end = point.mix(points[next_index(index, points.size)], 0.5)
    pen.quadratic_curve_to(point.x, point.y, end.x, end.y)
  }

  pen.close_path()
}

pub fn trace_loop(pen: Pen, points: [Point]) {
  pen.begin_path()
  add_loop(pen, points)
}

pub fn trace_line(pen: Pen, points: [Point]) {
  pen.begin_path()
  for point in points { pen.line_to(point.x, point.y) }
}

pub fn fill(pen: Pen, color: Str) {
  pen.fill_style = color
  pen.fill()
}

pub fn stroke(pen: Pen, color: Str, width: F64) {
  pen.stroke_style = color
  pen.line_width = width
  pen.stroke()
}

pub fn dot(pen: Pen, at: Point, radius: F64, color: Str) {
  pen.begin_path()
  pen.arc(at.x, at.y, radius, 0, tau)
  fill(pen, color)
}

// A round light that fades to nothing. `rgb` is its red, green and blue, as in "255 200 80".
pub fn glow(pen: Pen, at: Point, radius: F64, rgb: Str, strength: F64) {
  light = pen.create_radial_gradient(at.x, at.y, 0, at.x, at.y, radius)
  light.add_color_stop(0, "rgb({rgb} / {strength})")
  light.add_color_stop(0.5, "rgb({rgb} / {strength * 0.35})")
  light.add_color_stop(1, "rgb({rgb} / 0)")
  pen.fill_style = light
  pen.fill_rect(at.x - radius, at.y - radius, 2.0 * radius, 2.0 * radius)
}
