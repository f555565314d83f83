// The pushes and pulls on the beads. Each one nudges them a little, and a bubble applies them all
// many times a frame.
import vectors { vec2 }
import ./limp
import ./outline { Point, share_along }
import ./ring { Bead, Stretch, bead_count }

const pressure = 0.004
const smoothing = 0.012
const memory = 0.002

// Two parts of the skin that meet are kept this far apart.
const thickness = 7.0

fn next(bead: Bead) -> Bead {
  if bead == bead_count - 1 { 0 } else { bead + 1 }
}

fn previous(bead: Bead) -> Bead {
  if bead == 0 { bead_count - 1 } else { bead - 1 }
}

// Air presses outward on each bead, in proportion to the skin on either side of it.
pub fn inflate(edit points: [Point], before: [Point]) {
  for bead in 0..bead_count {
    outward = (before[previous(bead)] - before[next(bead)]).perpendicular()
    points[bead] += outward * (pressure / 2.0)
  }
}

// Warm sugar rounds off its creases.
pub fn smooth(edit points: [Point], before: [Point], lengths: [F64]) {
  for bead in 0..bead_count {
    (behind, ahead) = (previous(bead), next(bead))
    along = lengths[behind] / (lengths[behind] + lengths[bead])
    nudge = (before[behind].mix(before[ahead], along) - before[bead]) * smoothing
    points[bead] += nudge
    points[behind] -= nudge * (1.0 - along)
    points[ahead] -= nudge * along
  }
}

// Sugar is thick, so the trunk leans toward a larger copy of the limp loop. That keeps the animal
// upright, and makes a limb come out on the side where it was tied.
pub fn remember_shape(edit points: [Point], before: [Point], trunk: [Bead], lengths: [F64]) {
  if trunk.size < 2 { return }
  (middle, limp_middle) = (mean(before, trunk), mean(limp.points, trunk))
  var reach = 0.0, limp_reach = 0.0
  for bead in trunk {
    spoke = limp.points[bead] - limp_middle
    reach += spoke.dot(before[bead] - middle)
    limp_reach += spoke.dot(spoke)
  }

  for bead in trunk {
    home = middle + (limp.points[bead] - limp_middle) * (reach / limp_reach)
    nudge = (home - before[bead]) * memory

    // If this could be stronger than the air, it would pull the skin into wrinkles.
    points[bead] += eased_below(nudge, pressure * (lengths[previous(bead)] + lengths[bead]) / 2.0)
  }
}

fn eased_below(nudge: Point, limit: F64) -> Point {
  nudge / (1.0 + nudge.length_squared() / (limit * limit)).sqrt()
}

// Takes the even edges and then the odd ones, so that nothing creeps round the loop.
pub fn keep_lengths(edit points: [Point], lengths: [F64]) {
  for first in 0..2 {
    for bead in first..bead_count by 2 {
      edge = points[next(bead)] - points[bead]
      nudge = edge * ((1.0 - lengths[bead] / max(edge.length(), 1e-9)) / 2.0)
      points[bead] += nudge
      points[next(bead)] -= nudge
    }
  }
}

// A cooled stretch can slide and turn, but it keeps the shape that it had when it was limp.
pub fn keep_stiff(edit points: [Point], stretch: Stretch) {
  beads = stretch.beads()
  (middle, limp_middle) = (mean(points, beads), mean(limp.points, beads))
  var turn = vec2(0.0, 0.0)
  for bead in beads {
    (then, now) = (limp.points[bead] - limp_middle, points[bead] - middle)
    turn += vec2(then.dot(now), then.cross(now))
  }

  rotation = turn.normalize() else vec2(1.0, 0.0)
  for bead in beads {
    points[bead] = middle + (limp.points[bead] - limp_middle).rotate(rotation)
  }
}

fn mean(points: [Point], beads: [Bead]) -> Point {
  var total = vec2(0.0, 0.0)
  for bead in beads { total += points[bead] }
  total / F64(beads.size)
}

// A bead that may soon touch an edge in another part of the loop.
pub data Contact { bead: Bead, edge: Bead }

pub fn find_contacts(points: [Point], lengths: [F64]) -> List<Contact> {
  var contacts = List<Contact>()
  for edge in 0..bead_count {
    middle = points[edge].mix(points[next(edge)], 0.5)
    range = lengths[edge] / 2.0 + 2.0 * thickness

    // The beads just beside an edge are always near it.
    for step in 4..bead_count - 2 {
      bead = (edge + step) % bead_count
      if (points[bead] - middle).length_squared() < range * range {
        contacts.push(Contact { bead, edge })
      }
    }
  }

  contacts
}

pub fn Contact.keep_apart(self, edit points: [Point]) {
  (from, to) = (points[@edge], points[next(@edge)])
  along = share_along(from, to, points[@bead])
  away = points[@bead] - from.mix(to, along)
  if away.length() >= thickness { return }

  nudge = away.normalize_or_zero() * ((thickness - away.length()) / 2.0)
  points[@bead] += nudge
  points[@edge] -= nudge * (1.0 - along)
  points[next(@edge)] -= nudge * along
}
