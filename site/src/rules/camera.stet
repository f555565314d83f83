// Which part of the picture shows on the canvas, and how large.
import vectors { vec2 }
import ./outline { Point, bounds }

// This many units are left round the animal, both while it's tied and while it's blown.
pub const usual_margin = 36.0

// The master's card needs this many pixels at the canvas's foot, beyond the usual margin. They're
// left free even when he's silent, so that the loop doesn't move when he speaks.
const card_room = 32.0

// `size` is the canvas's, in CSS pixels, and `scale` is how many of those make one unit.
pub data Camera { size: Point, center: Point, scale: F64 }

// Shows all of the points, with a margin of that many units.
pub fn Camera.showing(points: [Point], size: Point, margin: F64) -> Camera {
  (low, high) = bounds(points)
  room = size / (high - low + 2.0 * margin)
  Camera { size, center: low.mix(high, 0.5), scale: min(room.x, room.y) }
}

// Shows the whole silhouette, unless the loop would then be too small for a finger.
pub fn Camera.for_tying(silhouette: [Point], size: Point) -> Camera {
  if Camera.showing(silhouette, size, usual_margin).scale >= 0.7 {
    above_card = Camera.showing(silhouette, size - vec2(0.0, card_room), usual_margin)
    return Camera { size, center: above_card.to_picture(size / 2.0), scale: above_card.scale }
  }

  Camera { size, center: vec2(0.0, 0.0), scale: min(min(size.x / 390.0, size.y / 260.0), 1.0) }
}

pub fn Camera.shows(self, points: [Point]) -> Bool {
  points
    .map(point => @to_screen(point))
    .all(pixel => 0.0 < pixel.x < @size.x and 0.0 < pixel.y < @size.y)
}

pub fn Camera.mix(self, other: Camera, share: F64) -> Camera {
  Camera {
    size: @size,
    center: @center.mix(other.center, share),
    scale: @scale + (other.scale - @scale) * share,
  }
}

pub fn Camera.to_screen(self, point: Point) -> Point { (point - @center) * @scale + @size / 2.0 }

pub fn Camera.to_picture(self, pixel: Point) -> Point { (pixel - @size / 2.0) / @scale + @center }
