// Makes an outline look like a bubble of amber sugar.
import browser
import vectors { vec2 }
import ../rules/outline { Point, next_index, rounded }
import ./brush { Pen, add_loop, fill, stroke, trace_loop }

// The way to the lamp, which is above and to the left.
const lamp = vec2(-0.55, -0.835)

// The limp loop: a soft rope of sugar, with a thin film across it.
pub fn paint_limp(pen: Pen, points: [Point]) {
  trace_loop(pen, points)
  film = pen.create_radial_gradient(-30, -20, 10, 0, 0, 170)
  film.add_color_stop(0, "rgb(255 226 150 / 0.86)")
  film.add_color_stop(1, "rgb(250 178 66 / 0.86)")
  fill_glowing(pen, film)
  stroke(pen, "#a9520c", 13.0)
  stroke(pen, "#e08a1c", 10.0)
  stroke(pen, "#f8b544", 5.0)
  paint_sheen(pen, points, lamp, -2.0, 3.0, "rgb(255 250 225 / 0.9)")
  paint_sheen(pen, points, -lamp, 2.0, 3.0, "rgb(255 250 225 / 0.7)")
}

pub fn paint_blown(pen: Pen, points: [Point]) {
  pen.save()
  trace_loop(pen, points)
  amber = pen.create_radial_gradient(20, 30, 10, 0, 0, 340)
  amber.add_color_stop(0, "rgb(255 214 102 / 0.93)")
  amber.add_color_stop(0.5, "rgb(250 170 44 / 0.93)")
  amber.add_color_stop(1, "rgb(245 150 28 / 0.95)")
  fill_glowing(pen, amber)

  // Near the edge, one looks through more sugar, so it's darker there.
  pen.clip()
  for layer in 1..=16 {
    stroke(pen, "rgb(160 52 0 / 0.055)", 2.0 + F64(layer * layer) * 0.28)
  }

  smooth = rounded(points)
  for width in [16.0, 10.0, 5.0] {
    paint_sheen(pen, smooth, -lamp, 9.0, width, "rgb(255 226 120 / 0.24)")
  }

  paint_sheen(pen, smooth, lamp, 15.0, 20.0, "rgb(255 246 214 / 0.16)")
  paint_sheen(pen, smooth, lamp, 11.0, 7.0, "rgb(255 253 244 / 0.85)")
  pen.restore()
  trace_loop(pen, points)
  stroke(pen, "rgb(255 190 90 / 0.55)", 1.2)
}

fn fill_glowing(pen: Pen, color: CanvasGradient) {
  pen.save()
  pen.shadow_color = "rgb(255 140 30 / 0.55)"
  pen.shadow_blur = 48
  pen.fill_style = color
  pen.fill()
  pen.restore()
}

// A streak of light, `depth` inside the edge. It's widest where the skin faces the light, and
// narrows to nothing where the skin turns away.
fn paint_sheen(pen: Pen, points: [Point], light: Point, depth: F64, width: F64, color: Str) {
  var outer = List<Point>(), inner = List<Point>()
  for index, point in points {
    inward = inward_at(points, index)
    half = width / 2.0 * max((-inward.dot(light) - 0.4) / 0.6, 0.0)
    outer.push(point + inward * (depth - half))
    inner.push(point + inward * (depth + half))
  }

  trace_loop(pen, outer)
  add_loop(pen, inner.reversed())
  fill(pen, color)
}

fn inward_at(points: [Point], index: Size) -> Point {
  before = points[(index + points.size - 1) % points.size]
  (points[next_index(index, points.size)] - before).perpendicular().normalize_or_zero()
}
