// A thread between two beads. It can pull them together, but it can never push them apart.
import ./outline { Point }
import ./ring { Bead }

// The shortest that a plan can ask for is over ten units long.
pub data Thread { from: Bead, to: Bead, length: F64 } where from != to and length >= 1.0

pub fn Thread.pull(self, edit points: [Point]) {
  spec a = old points[@from]
  spec b = old points[@to]

  // A slack thread does nothing at all, and no thread moves any beads but its own two.
  claim if (b - a).length() <= @length { identical(points, old points) }
  claim every bead in 0..points.size {
    bead == @from or bead == @to or identical(points[bead], old points[bead])
  }

  // Each end only goes toward the other, so the gap between them never grows.
  claim if is_in_reach(a) and is_in_reach(b) {
    goes_toward(a, b, points[@from]) and goes_toward(b, a, points[@to])
  }

  (from, to) = pull_ends(points[@from], points[@to], @length)
  points[@from] = from
  points[@to] = to
}

// Returns where the two ends go, once a thread of this length has drawn them in equally.
fn pull_ends(a: Point, b: Point, length: F64) -> (Point, Point) {
  claim if (b - a).length() <= length { identical(result, (a, b)) }
  claim if is_in_reach(a) and is_in_reach(b) and length >= 1.0 {
    goes_toward(a, b, result.0) and goes_toward(b, a, result.1)
  }

  gap = (b - a).length()
  if gap <= length { return (a, b) }
  share = (1.0 - length / gap) / 2.0
  prove if is_in_reach(a) and is_in_reach(b) and length >= 1.0 { 0.0 <= share <= 0.5 }
  (part_way(a, b, share), part_way(b, a, share))
}

fn part_way(start: Point, other: Point, share: F64) -> Point {
  claim if is_in_reach(start) and is_in_reach(other) and 0.0 <= share <= 0.5 {
    goes_toward(start, other, result)
  }

  start + (other - start) * share
}

// A claim about floats needs bounds. These are a thousand times the size of the picture.
spec fn is_in_reach(point: Point) -> Bool { point.x.abs() <= 1e6 and point.y.abs() <= 1e6 }

// It stops at half way or sooner, so the two ends can't pass each other.
spec fn goes_toward(start: Point, other: Point, end: Point) -> Bool {
  is_between(end.x, start.x, (start.x + other.x) / 2.0)
    and is_between(end.y, start.y, (start.y + other.y) / 2.0)
}

// This leaves a millionth of a unit for rounding.
spec fn is_between(value: F64, a: F64, b: F64) -> Bool {
  min(a, b) - 1e-6 <= value <= max(a, b) + 1e-6
}
