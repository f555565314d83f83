// How each mark lies on the limp loop. The painter and the pointer both go by this.
import ./limp
import ./outline { Point }
import ./plan { Mark, Pull }
import ./ring { Stretch, bead_count }

pub const tag_radius = 9.5

// How far a tag reaches with its rim, and the chosen one with the outer edge of its ring.
pub const rim_radius = tag_radius + 1.0
pub const ring_radius = tag_radius + 3.25

// How far a limp thread droops into the bubble. Even a tight one does, or it would hide in the rim.
table droop(pull: Pull) -> F64 {
  :slack => 30.0
  :snug  => 24.0
  :tight => 19.0
}

// The way out of the loop from the middle of a stretch, square to the line between its ends.
pub fn outward(stretch: Stretch) -> Point {
  (limp.points[stretch.start] - limp.points[stretch.end()]).perpendicular().normalize_or_zero()
}

// A place on a limp thread, from 0 at its first knot to 1 at its second.
pub fn along_thread(stretch: Stretch, pull: Pull, share: F64) -> Point {
  straight = limp.points[stretch.start].mix(limp.points[stretch.end()], share)
  straight - outward(stretch) * (droop(pull) * 4.0 * share * (1.0 - share))
}

// Where a mark's numbered tag is. A waist's is off center, since two waists often cross there.
pub fn tag_of(mark: Mark) -> Point {
  match mark.kind {
    :tie(pull) => along_thread(mark.stretch, pull, if mark.is_limb() { 0.5 } else { 0.3 })
    :chill => limp.points[mark.stretch.middle()] + outward(mark.stretch) * 24.0
  }
}

// Where a mark is, as an hour on a clock's face. Bead 0 is at 3 o'clock, and a waist goes by its
// first knot.
pub fn hour_of(mark: Mark) -> Int {
  bead = if mark.is_tie() and not mark.is_limb() {
    mark.stretch.start
  } else {
    mark.stretch.middle()
  }

  ((bead * 12 + bead_count / 2) / bead_count + 2) % 12 + 1
}
