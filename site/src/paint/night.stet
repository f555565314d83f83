// What's behind the sugar: the night market, and the silhouette.
import browser
import math { tau }
import random
import vectors { vec2 }
import ../rules/animal { Animal }
import ../rules/outline { Point }
import ../rules/silhouette { silhouette_of }
import ./brush { Pen, dot, fill, glow, stroke, trace_line, trace_loop }

// The market is painted in the canvas's own pixels. Its lamps are low while the player works, and
// `brightness` brings them up, from 0 to 1.
pub fn paint(pen: Pen, size: Point, brightness: F64) {
  sky = pen.create_linear_gradient(0, 0, 0, size.y)
  sky.add_color_stop(0, "#14132e")
  sky.add_color_stop(0.6, "#221a3a")
  sky.add_color_stop(1, "#3a1f35")
  pen.fill_style = sky
  pen.fill_rect(0, 0, size.x, size.y)
  glow(pen, size * vec2(0.5, 0.55), size.x * 0.6, "255 140 60", 0.06 + 0.16 * brightness)
  paint_far_lights(pen, size, 0.3 + 0.7 * brightness)
  paint_lanterns(pen, size, 0.45 + 0.55 * brightness)
}

fn paint_far_lights(pen: Pen, size: Point, brightness: F64) {
  var chance = random.new(7)
  for light in 0..46 {
    at = size * vec2(chance.float(), 1.0 - 0.55 * chance.float().powi(2))
    radius = size.y * (0.008 + 0.03 * chance.float().powi(2))
    rgb = if light % 4 == 0 { "255 96 84" } else { "255 190 110" }
    dot(pen, at, radius, "rgb({rgb} / {brightness * (0.04 + 0.12 * chance.float())})")
  }
}

// A string of them hangs across the top right corner, away from the animals' heads.
fn paint_lanterns(pen: Pen, size: Point, brightness: F64) {
  trace_line(pen, List.filled_by(21, step => on_string(size, F64(step) / 20.0)))
  stroke(pen, "rgb(255 200 160 / {0.25 * brightness})", 1.0)
  for along in [0.3, 0.58, 0.86] {
    paint_lantern(pen, on_string(size, along), min(size.x, size.y) * 0.034, brightness)
  }
}

fn on_string(size: Point, along: F64) -> Point {
  vec2(size.x * (0.6 + 0.4 * along), min(size.x, size.y) * 0.085 * along * (2.0 - along) - 2.0)
}

fn paint_lantern(pen: Pen, hook: Point, radius: F64, brightness: F64) {
  middle = hook + vec2(0.0, radius * 1.25)
  glow(pen, middle, radius * 4.0, "255 90 50", 0.35 * brightness)
  trace_line(pen, [hook, middle + vec2(0.0, radius * 1.7)])
  stroke(pen, "#9a6a34", radius * 0.09)
  pen.fill_style = "#9a6a34"
  pen.fill_rect(middle.x - radius * 0.4, middle.y - radius, radius * 0.8, radius * 2.0)
  for (width, lightness) in [(1.0, 38.0), (0.72, 46.0), (0.34, 54.0)] {
    pen.begin_path()
    pen.ellipse(middle.x, middle.y, radius * width, radius * 0.85, 0, 0, tau)
    fill(pen, "hsl({lightness - 38.0} 76% {lightness * (0.4 + 0.6 * brightness)}%)")
  }
}

// This is in the picture's units.
pub fn paint_silhouette(pen: Pen, animal: Animal) {
  shape = silhouette_of(animal)
  trace_loop(pen, shape.points)
  fill(pen, "#45406f")
  stroke(pen, "#6f69a6", 1.5)
  dot(pen, shape.eye, 6.0, "#1d1838")
}
