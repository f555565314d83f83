// Makes an outline look like a bubble of amber sugar.
import browser
import math { pi }
import random
import vectors { vec2 }
import ../rules/outline { Point, bounds, inward_at, rounded }
import ./brush { Pen, add_loop, cast_halo, dot, fill, stroke, trace_loop }

// The way to the lamp, which is above and to the left.
const lamp = vec2(-0.55, -0.835)

// The limp loop: a soft rope of sugar, with a thin film across it.
pub fn paint_limp(pen: Pen, points: [Point]) {
  trace_loop(pen, points)
  film = pen.create_radial_gradient(-30, -20, 10, 0, 0, 170)
  film.add_color_stop(0, "rgb(255 226 150 / 0.86)")
  film.add_color_stop(1, "rgb(250 178 66 / 0.86)")
  fill_glowing(pen, film)
  stroke(pen, "#a9520c", 13.0)
  stroke(pen, "#e08a1c", 10.0)
  stroke(pen, "#f8b544", 5.0)
  paint_sheen(pen, points, lamp, -2.0, 3.0, "rgb(255 250 225 / 0.9)")
  paint_sheen(pen, points, -lamp, 2.0, 3.0, "rgb(255 250 225 / 0.7)")
}

pub fn paint_blown(pen: Pen, points: [Point]) {
  pen.save()
  trace_loop(pen, points)
  amber = pen.create_radial_gradient(25, 30, 10, 0, 0, 340)
  amber.add_color_stop(0, "rgb(255 220 110 / 0.92)")
  amber.add_color_stop(0.5, "rgb(252 174 44 / 0.92)")
  amber.add_color_stop(1, "rgb(250 164 34 / 0.95)")
  fill_glowing(pen, amber)
  pen.clip()
  darken_edge(pen, points)
  paint_specks(pen)

  smooth = rounded(points)
  for width in [18.0, 13.0, 8.0, 4.0] {
    paint_sheen(pen, smooth, -lamp, 9.0, width, "rgb(255 222 110 / 0.2)")
  }

  paint_sheen(pen, smooth, lamp, 15.0, 22.0, "rgb(255 240 200 / 0.14)")
  paint_sheen(pen, smooth, lamp, 10.0, 6.5, "rgb(255 253 244 / 0.9)")
  pen.restore()
  trace_loop(pen, points)
  stroke(pen, "rgb(255 190 90 / 0.55)", 1.2)
}

fn fill_glowing(pen: Pen, color: CanvasGradient) {
  pen.save()
  cast_halo(pen, "rgb(255 140 30 / 0.55)", 40.0)
  pen.fill_style = color
  pen.fill()
  pen.restore()
}

// Near the edge, one looks through more sugar, so it's darker there. This fills a frame outside the
// outline, which the clip hides, and so leaves only the halo that falls inside. Blur is slow, so
// the frame is no larger than it has to be, and the last few units are done with plain bands.
fn darken_edge(pen: Pen, points: [Point]) {
  (low, high) = bounds(points)
  pen.save()
  trace_loop(pen, points)
  pen.rect(low.x - 50.0, low.y - 50.0, high.x - low.x + 100.0, high.y - low.y + 100.0)
  cast_halo(pen, "rgb(180 62 0)", 50.0)
  pen.fill_style = "#7a2400"
  pen.fill(:evenodd)
  pen.restore()

  // A stroke would go round the end of a crease, and leave a blot. These narrow to nothing there.
  edge = rounded(points)
  inward = relaxed(List.filled_by(edge.size, i => inward_at(edge, i) * openness_at(edge, i)))
  for depth in [11.0, 8.0, 5.5, 3.5, 2.0] {
    trace_loop(pen, points)
    add_loop(pen, List.filled_by(edge.size, i => edge[i] + inward[i] * depth).reversed())
    fill(pen, "rgb(124 34 0 / 0.11)")
  }
}

// This is 1 where the outline is straight or bulges, and falls to 0 where it folds back on itself.
fn openness_at(points: [Point], index: Size) -> F64 {
  var turn = 0.0
  for at in index - 4..index + 4 {
    before = inward_at(points, at.floor_mod(points.size))
    after = inward_at(points, (at + 1).floor_mod(points.size))
    turn += before.cross(after).atan2(before.dot(after))
  }

  (1.0 + turn.clamp(-pi, 0.0).cos()) / 2.0
}

// Tiny bubbles that were caught in the syrup.
fn paint_specks(pen: Pen) {
  var chance = random.new(3)
  for _ in 0..60 {
    at = (vec2(chance.float(), chance.float()) - 0.5) * 560.0
    dot(pen, at, 1.0 + 2.4 * chance.float().powi(3), "rgb(255 244 200 / 0.22)")
    stroke(pen, "rgb(255 248 220 / 0.35)", 0.6)
  }
}

// A streak of light, `depth` inside the edge. It's widest where the skin faces the light, and
// narrows to nothing where the skin turns away.
fn paint_sheen(pen: Pen, points: [Point], light: Point, depth: F64, width: F64, color: Str) {
  spine = relaxed(List.filled_by(points.size, i => points[i] + inward_at(points, i) * depth))
  var outer = List<Point>(), inner = List<Point>()
  for index, point in spine {
    inward = inward_at(points, index)
    half = width / 2.0 * max((-inward.dot(light) - 0.4) / 0.6, 0.0)
    outer.push(point - inward * half)
    inner.push(point + inward * half)
  }

  trace_loop(pen, relaxed(outer))
  add_loop(pen, relaxed(inner).reversed())
  fill(pen, color)
}

// Evens out the kinks that a streak would have in a limb's tip.
fn relaxed(points: [Point]) -> List<Point> {
  List.filled_by(points.size, index => {
    neighbors = points[(index + points.size - 1) % points.size] + points[(index + 1) % points.size]
    (points[index] + neighbors) / 3.0
  })
}
