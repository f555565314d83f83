// Closed outlines. Their corners lie on a fine grid of whole numbers, so that whether two edges
// meet, and what it means to move an outline, are exact.
import json { Json }
import vectors { Vec2, vec2 }

// A place in the picture's units, where y runs downward. The limp loop is about 300 units wide.
pub type Point = Vec2<F64>

const steps_per_unit = 16.0
const reach = 1_000_000

pub type Coordinate = Int where -reach <= it <= reach
pub data Corner { x: Coordinate, y: Coordinate }
pub Corner is Json

// The nearest place on the grid.
pub fn Corner.near(point: Point) -> Corner {
  Corner {
    x: (point.x * steps_per_unit).round().to_int_clamped(-reach, reach),
    y: (point.y * steps_per_unit).round().to_int_clamped(-reach, reach),
  }
}

pub fn Corner.point(self) -> Point { grid_point(@x, @y) }

pub fn grid_point(x: Int, y: Int) -> Point { vec2(F64(x), F64(y)) / steps_per_unit }

// The position after `index` in a closed outline, where the first follows the last.
pub fn next_index(index: Size, size: Size) -> Size {
  if index + 1 < size { index + 1 } else { 0 }
}

// The area inside, which is positive if the points run clockwise on the screen.
pub fn area(points: [Point]) -> F64 {
  var twice = 0.0
  for index, point in points { twice += point.cross(points[next_index(index, points.size)]) }
  twice / 2.0
}

// The point on which the shape would balance, if it were cut out of card.
pub fn center(points: [Point]) -> Point {
  size = area(points)
  var moment = vec2(0.0, 0.0)
  if size == 0.0 { return points.first() else moment }

  for index, point in points {
    next = points[next_index(index, points.size)]
    moment += (point + next) * point.cross(next)
  }

  moment / (6.0 * size)
}

pub fn centered(points: [Point]) -> List<Point> {
  middle = center(points)
  points.map(point => point - middle)
}

// The top left and bottom right corners of a box round the points.
pub fn bounds(points: [Point]) -> (Point, Point) {
  var low = points.first() else vec2(0.0, 0.0)
  var high = low
  for point in points {
    low = low.min(point)
    high = high.max(point)
  }

  (low, high)
}

// Rounds off an outline by cutting each corner in two.
pub fn rounded(points: [Point]) -> List<Point> {
  var cut = List<Point>()
  for index, point in points {
    next = points[next_index(index, points.size)]
    cut.extend([point.mix(next, 0.25), point.mix(next, 0.75)])
  }

  cut
}

// Where a level line goes into the outline and out again, from left to right.
pub fn crossings(points: [Point], y: F64) -> List<F64> {
  var places = List<F64>()
  for index, from in points {
    to = points[next_index(index, points.size)]
    if (from.y <= y) != (to.y <= y) { places.push(from.mix(to, (y - from.y) / (to.y - from.y)).x) }
  }

  places.sorted()
}

// The way into a clockwise outline from one of its points.
pub fn inward_at(points: [Point], index: Size) -> Point {
  before = points[(index + points.size - 1) % points.size]
  (points[next_index(index, points.size)] - before).perpendicular().normalize_or_zero()
}

// How far a point is inside the outline. It's negative for one that's outside.
pub fn depth_of(point: Point, points: [Point]) -> F64 {
  var nearest = F64.infinity()
  for index, from in points {
    to = points[next_index(index, points.size)]
    nearest = min(nearest, (point - from.mix(to, share_along(from, to, point))).length())
  }

  if crossings(points, point.y).count(x => x < point.x) % 2 == 1 { nearest } else { -nearest }
}

// How far along a line its nearest place to `point` is, from 0 at one end to 1 at the other.
pub fn share_along(from: Point, to: Point, point: Point) -> F64 {
  line = to - from
  (line.dot(point - from) / max(line.length_squared(), 1e-9)).clamp(0.0, 1.0)
}
