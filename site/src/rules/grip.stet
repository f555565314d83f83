// A gesture on the loop that hasn't ended yet. It leaves the plan alone until it does, so one
// that's interrupted is simply forgotten.
import ./lie { rim_radius, ring_radius, tag_of }
import ./limp
import ./outline { Point, depth_of }
import ./plan { Kind, Mark, Plan, longest_chill, mark_on }
import ./ring { Bead, Stretch, bead_after, steps_between }

// A tap with the ice cools this many edges.
const dab = 4

// How near a press has to be, to take hold of a tag or of a mark's end.
const finger_radius = 13.0

// A wider mark has its tag too deep inside the loop to go by the nearest bead.
const widest_shallow_mark = 12

// What's held: a mark that's being drawn, or the tag or one end of a mark in the plan.
pub type Hold = new_mark(Kind) | tag(Size) | end(Size)

// `from` is where the gesture began, except that for an end it's the mark's other end. `is_waiting`
// means that a tap or a key has fixed a new mark's first end, and the next will fix the other.
pub data Grip { hold: Hold, from: Bead, to: Bead, is_waiting: Bool = false }

pub fn Grip.is_tap(self) -> Bool { Stretch.between(@from, @to).span <= 1 }

// Whether it's a new tie whose knots are still too close together.
pub fn Grip.is_too_short(self) -> Bool { @hold is :new_mark(kind) and @new_mark(kind) is none }

// Makes the change that letting go now would make.
pub fn Grip.apply(self, edit plan: Plan) {
  match @hold {
    :new_mark(kind) => plan.add(@new_mark(kind) else return)
    :tag(index) => plan.move(index, plan.marks[index].stretch.slid(steps_between(@from, @to)))
    :end(index) => plan.move(index, @stretch_for(plan.marks[index].kind))
  }
}

fn Grip.new_mark(self, kind: Kind) -> Mark? {
  if kind == :chill and @is_tap() {
    return mark_on(Stretch { start: bead_after(@from, -dab / 2), span: dab }, kind)
  }

  mark_on(@stretch_for(kind), kind)
}

// The cold spreads from where the gesture began, and stops when it has gone as far as it may.
fn Grip.stretch_for(self, kind: Kind) -> Stretch {
  whole = Stretch.between(@from, @to)
  if kind != :chill { return whole }
  steps = min(whole.span, longest_chill)
  Stretch.between(@from, bead_after(@from, if whole.start == @from { steps } else { -steps }))
}

// Whether a mark's tag reaches a point. That includes its rim, and the chosen one's white ring.
// The sizes are lie.stet's `ring_radius` and `rim_radius`, written out on purpose. If the claims
// used those names, a slip there would change the claims along with the code, and still be proved.
spec fn is_on_tag(point: Point, plan: Plan, chosen: Size?, index: Size) -> Bool {
  (tag_of(plan.marks[index]) - point).length() <= if chosen == index { 12.75 } else { 10.5 }
}

// The chosen mark's tag lies on all the others, and otherwise a later one lies on an earlier one.
spec fn is_hidden(point: Point, plan: Plan, chosen: Size?, index: Size) -> Bool {
  chosen != index and any other in 0..plan.marks.size {
    (chosen == other or other > index) and is_on_tag(point, plan, chosen, other)
  }
}

// Takes hold of a mark, if the press is on one. Only the chosen mark's ends can be held, since
// otherwise no new tie could start from an old knot.
pub fn grip_on_mark(point: Point, plan: Plan, chosen: Size?) -> Grip? {
  spec is_on_end = chosen is some(index) and end_near(point, plan.marks[index].stretch) is not none
  claim if is_on_end { result?.hold is some(:end(index)) and chosen == index }

  // Otherwise a press on a tag takes the one that shows there.
  claim every index in 0..plan.marks.size {
    if is_on_tag(point, plan, chosen, index) and not is_hidden(point, plan, chosen, index) {
      is_on_end or result?.hold == Hold.tag(index)
    }
  }

  // No press takes a tag that's under another there.
  claim if result?.hold is some(:tag(index)) { not is_hidden(point, plan, chosen, index) }

  if chosen is some(index) and end_near(point, plan.marks[index].stretch) is some((held, other)) {
    return Grip { hold: :end(index), from: other, to: held }
  }

  hold = Hold.tag(try tag_at(point, plan, chosen))
  bead = bead_for(point, hold, plan)
  Grip { hold, from: bead, to: bead }
}

// The tag that shows at this point, or else one that the press just misses.
fn tag_at(point: Point, plan: Plan, chosen: Size?) -> Size? {
  distances = plan.marks.map(mark => (tag_of(mark) - point).length())
  showing_tag(distances, chosen) else nearby_tag(distances, chosen)
}

// The topmost tag that's painted there. The chosen one's ring makes it a little larger.
fn showing_tag(distances: [F64], chosen: Size?) -> Size? {
  if chosen is some(index) and distances[index] <= ring_radius { return index }
  distances.find_last_where(distance => distance <= rim_radius)
}

// The topmost tag that's within a finger's reach.
fn nearby_tag(distances: [F64], chosen: Size?) -> Size? {
  if chosen is some(index) and distances[index] <= finger_radius { return index }
  distances.find_last_where(distance => distance <= finger_radius)
}

// The end that's at this point, and then the other one.
fn end_near(point: Point, stretch: Stretch) -> (Bead, Bead)? {
  to_start = (limp.points[stretch.start] - point).length()
  to_end = (limp.points[stretch.end()] - point).length()
  if min(to_start, to_end) > finger_radius { return none }
  if to_start < to_end { (stretch.start, stretch.end()) } else { (stretch.end(), stretch.start) }
}

// The bead that a pointer means. Two ties often share a knot, as two legs side by side do, so a
// knot draws a new tie from one bead away.
pub fn bead_for(point: Point, hold: Hold, plan: Plan) -> Bead {
  if hold is :tag(index) and plan.marks[index].stretch.span > widest_shallow_mark {
    return limp.bead_toward(point)
  }

  bead = limp.nearest_bead(point)
  if hold is not :new_mark(:tie(_)) { return bead }
  knots = plan.marks.filter(mark => mark.is_tie()).flat_map(mark => mark.stretch.ends())
  if knots.has(bead) { return bead }
  knots.first_where(knot => Stretch.between(knot, bead).span == 1) else bead
}

pub fn is_near_loop(point: Point) -> Bool {
  (limp.points[limp.nearest_bead(point)] - point).length() < 32.0
}

// Whether a point is outside the loop, too far away to count as on it, and on no mark's tag.
pub fn is_clear(point: Point, plan: Plan) -> Bool {
  depth_of(point, limp.points) < 0.0
    and not is_near_loop(point)
    and grip_on_mark(point, plan, none) is none
}
