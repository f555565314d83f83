// A gesture on the loop that hasn't ended yet. It leaves the plan alone until it does, so one
// that's interrupted is simply forgotten.
import ./limp
import ./outline { Point }
import ./plan { Kind, Mark, Plan, longest_chill, mark_on }
import ./ring { Bead, Stretch, bead_after, steps_between }

// A tap with the ice cools this many edges.
const dab = 4

// `is_waiting` means that a tap or a key has fixed the first end, and the next will fix the other.
pub data Grip { kind: Kind, from: Bead, to: Bead, is_waiting: Bool = false }

pub fn Grip.is_tap(self) -> Bool { Stretch.between(@from, @to).span <= 1 }

// The mark that letting go now would make. It's none for a tie whose ends are too close.
pub fn Grip.mark(self) -> Mark? {
  mark_on(if @kind == :chill { @cooled() } else { Stretch.between(@from, @to) }, @kind)
}

// The cold spreads from where the gesture began, and stops when it has gone as far as it may.
fn Grip.cooled(self) -> Stretch {
  if @is_tap() {
    return Stretch { start: bead_after(@from, -dab / 2), span: dab }
  }

  limited(@from, @to, longest_chill)
}

fn limited(from: Bead, to: Bead, longest: Int) -> Stretch {
  whole = Stretch.between(from, to)
  steps = min(whole.span, longest)
  Stretch.between(from, bead_after(from, if whole.start == from { steps } else { -steps }))
}

// The bead that a pointer means. Two ties often share a knot, as two legs side by side do, so a
// knot draws a new tie from one bead away.
pub fn bead_for(point: Point, kind: Kind, plan: Plan) -> Bead {
  bead = limp.nearest_bead(point)
  if kind == :chill { return bead }
  knots = plan.marks.filter(mark => mark.is_tie()).flat_map(mark => mark.stretch.ends())
  if knots.has(bead) { return bead }
  knots.first_where(knot => Stretch.between(knot, bead).span == 1) else bead
}

pub fn is_near_loop(point: Point) -> Bool {
  (limp.points[limp.nearest_bead(point)] - point).length() < 32.0
}
