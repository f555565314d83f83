// A thread between two beads. It can pull them together, but it can never push them apart.
import ./outline { Point }
import ./ring { Bead }

pub data Thread { from: Bead, to: Bead, length: F64 }

// Returns where the two ends go, once a thread of this length has drawn them in equally.
pub fn pull_ends(a: Point, b: Point, length: F64) -> (Point, Point) {
  // A slack thread does nothing at all.
  claim if (b - a).length() <= length { identical(result, (a, b)) }

  // A taut one moves each end only toward the other, so the gap between them never grows.
  claim if is_in_reach(a) and is_in_reach(b) and length >= 1.0 {
    lies_between(result.0, a, b) and lies_between(result.1, a, b)
  }

  gap = (b - a).length()
  if gap <= length { return (a, b) }
  share = (1.0 - length / gap) / 2.0
  (a + (b - a) * share, b + (a - b) * share)
}

// A claim about floats needs bounds. These are a thousand times the size of the picture.
spec fn is_in_reach(point: Point) -> Bool { point.x.abs() <= 1e6 and point.y.abs() <= 1e6 }

spec fn lies_between(point: Point, a: Point, b: Point) -> Bool {
  is_between(point.x, a.x, b.x) and is_between(point.y, a.y, b.y)
}

// This leaves a millionth of a unit for rounding.
spec fn is_between(value: F64, a: F64, b: F64) -> Bool {
  min(a, b) - 1e-6 <= value <= max(a, b) + 1e-6
}

pub fn Thread.pull(self, edit points: [Point]) {
  (from, to) = pull_ends(points[@from], points[@to], @length)
  points[@from] = from
  points[@to] = to
}
