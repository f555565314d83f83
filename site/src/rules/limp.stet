// The loop as it lies before any air goes in.
import math { tau }
import vectors { vec2 }
import ./outline { Point }
import ./ring { Bead, Stretch, bead_count }

// Where each bead lies. They're evenly spaced.
pub const points: List<Point> = space_evenly()

// How far apart the two ends of a stretch lie.
pub fn gap(stretch: Stretch) -> F64 { (points[stretch.end()] - points[stretch.start]).length() }

pub fn nearest_bead(point: Point) -> Bead {
  var nearest: Bead = 0
  for bead in 0..bead_count {
    if (points[bead] - point).length() < (points[nearest] - point).length() { nearest = bead }
  }

  nearest
}

// The bead that lies in a point's direction from the middle. Deep inside the loop, this changes
// smoothly where the nearest bead would jump from one side to the other.
pub fn bead_toward(point: Point) -> Bead {
  beads = List.filled_by(bead_count, bead => Bead(bead))
  beads.max_by(bead => points[bead].normalize_or_zero().dot(point)) else panic("there are beads")
}

// A squarish oval with a few slumps in it.
fn oval(angle: F64) -> Point {
  (sin, cos) = (angle.sin(), angle.cos())
  slump = 1.0 + 0.02 * (3.0 * angle + 0.3).sin() + 0.012 * (5.0 * angle + 1.0).sin()
  vec2(150.0 * cos * (1.0 + 0.08 * sin * sin), 88.0 * sin * (1.0 + 0.08 * cos * cos)) * slump
}

fn space_evenly() -> List<Point> {
  samples = List.filled_by(1441, step => oval(tau * F64(step) / 1440.0))
  var distances: List<F64> = [0.0]
  for step in 1..samples.size {
    distances.push(distances[step - 1] + (samples[step] - samples[step - 1]).length())
  }

  spacing = distances[samples.size - 1] / F64(bead_count)
  List.filled_by(bead_count, bead => {
    samples[distances.partition_point(distance => distance < spacing * F64(bead))]
  })
}
