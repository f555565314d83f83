// Places on the loop of sugar. The loop is a ring of beads, numbered clockwise from its right end.

pub const bead_count = 120
pub const half_way = bead_count / 2

pub type Bead = Int where 0 <= it < bead_count
pub type Span = Int where 0 <= it <= half_way

// The bead that's `steps` clockwise from `bead`, or counterclockwise if that's negative.
pub fn bead_after(bead: Bead, steps: Int) -> Bead { (bead + steps).floor_mod(bead_count) }

// How many steps clockwise it is from one bead to another.
pub fn steps_between(from: Bead, to: Bead) -> Bead {
  claim bead_after(from, result) == to

  (to - from).floor_mod(bead_count)
}

// A part of the loop, which runs clockwise from `start` along `span` edges. Each edge has the
// number of the bead at which it begins.
pub data Stretch { start: Bead, span: Span }

// The shorter of the two ways round between two beads.
pub fn Stretch.between(a: Bead, b: Bead) -> Stretch {
  claim (result.start == a and result.end() == b) or (result.start == b and result.end() == a)

  if steps_between(a, b) <= half_way {
    Stretch { start: a, span: steps_between(a, b) }
  } else {
    Stretch { start: b, span: steps_between(b, a) }
  }
}

pub fn Stretch.end(self) -> Bead { bead_after(@start, @span) }

pub fn Stretch.ends(self) -> List<Bead> { [@start, @end()] }

// Its two ends, with the lower number first. Half of the loop has the same ends as the other half.
pub fn Stretch.sorted_ends(self) -> (Bead, Bead) { (min(@start, @end()), max(@start, @end())) }

pub fn Stretch.middle(self) -> Bead { bead_after(@start, @span / 2) }

pub fn Stretch.slid(self, steps: Int) -> Stretch {
  Stretch { start: bead_after(@start, steps), span: @span }
}

// Adds an edge, or takes one off. The two ends take turns, so the stretch stays where it is.
pub fn Stretch.wider(self) -> Stretch {
  Stretch { start: bead_after(@start, -(@span % 2)), span: Span.of(@span + 1) else return self }
}

pub fn Stretch.narrower(self) -> Stretch {
  Stretch { start: bead_after(@start, 1 - @span % 2), span: Span.of(@span - 1) else return self }
}

// Its two halves in clockwise order. The first gets the extra edge, if the number is odd.
pub fn Stretch.halves(self) -> (Stretch, Stretch) {
  claim result.0.start == @start and result.0.end() == result.1.start and result.1.end() == @end()
  claim result.0.span + result.1.span == @span and 0 <= result.0.span - result.1.span <= 1

  first = Stretch { start: @start, span: @span - @span / 2 }
  (first, Stretch { start: first.end(), span: @span / 2 })
}

// Its beads in order, with both ends.
pub fn Stretch.beads(self) -> List<Bead> {
  List.filled_by(@span + 1, step => bead_after(@start, step))
}

pub fn Stretch.has_edge(self, edge: Bead) -> Bool { steps_between(@start, edge) < @span }

// Whether the other stretch is a smaller part of this one.
pub fn Stretch.holds(self, other: Stretch) -> Bool {
  other.span < @span and steps_between(@start, other.start) + other.span <= @span
}

// Whether the bead is in the stretch, and isn't one of its ends.
pub fn Stretch.surrounds(self, bead: Bead) -> Bool { 0 < steps_between(@start, bead) < @span }
