// Whether two straight lines meet, with the proof that the test for it is exact.
import ./outline { Corner }

// Each line is cut into `steps` equal parts, and these say how many of them to go along each. Any
// two lines between corners that meet do so at such fractions.
pub spec data Meeting { steps: Int, first: Int, second: Int }

pub spec fn share_a_point(a: Corner, b: Corner, c: Corner, d: Corner) -> Bool {
  any at: Meeting { meet_at(a, b, c, d, at) }
}

spec fn meet_at(a: Corner, b: Corner, c: Corner, d: Corner, at: Meeting) -> Bool {
  at.steps > 0
    and 0 <= at.first <= at.steps
    and 0 <= at.second <= at.steps
    and blend(a.x, b.x, at.first, at.steps) == blend(c.x, d.x, at.second, at.steps)
    and blend(a.y, b.y, at.first, at.steps) == blend(c.y, d.y, at.second, at.steps)
}

// The number that's `step / steps` of the way from one to the other, multiplied by `steps`.
spec fn blend(from: Int, to: Int, step: Int, steps: Int) -> Int {
  from * (steps - step) + to * step
}

// Whether the line from a to b crosses or touches the line from c to d.
pub fn lines_meet(a: Corner, b: Corner, c: Corner, d: Corner) -> Bool {
  claim result == share_a_point(a, b, c, d)

  prove every at: Meeting {
    if meet_at(a, b, c, d, at) { passes_tests(a, b, c, d) }
  } by {
    no_meeting_is_missed(a, b, c, d, at)
  }

  prove if passes_tests(a, b, c, d) { share_a_point(a, b, c, d) } by { meeting_is_real(a, b, c, d) }
  passes_tests(a, b, c, d)
}

// Their boxes overlap, and neither line has both of the other's ends on one side of it.
fn passes_tests(a: Corner, b: Corner, c: Corner, d: Corner) -> Bool {
  ranges_meet(a.x, b.x, c.x, d.x)
    and ranges_meet(a.y, b.y, c.y, d.y)
    and straddle(side(a, b, c), side(a, b, d))
    and straddle(side(c, d, a), side(c, d, b))
}

fn ranges_meet(a: Int, b: Int, c: Int, d: Int) -> Bool {
  min(a, b) <= max(c, d) and min(c, d) <= max(a, b)
}

// Its sign says which side of the line a corner is on, and it's 0 for one that's on the line.
fn side(from: Corner, to: Corner, corner: Corner) -> Int {
  (to.x - from.x) * (corner.y - from.y) - (to.y - from.y) * (corner.x - from.x)
}

fn straddle(a: Int, b: Int) -> Bool { min(a, b) <= 0 <= max(a, b) }

proof fn no_meeting_is_missed(a: Corner, b: Corner, c: Corner, d: Corner, at: Meeting) {
  require meet_at(a, b, c, d, at)
  claim passes_tests(a, b, c, d)

  equal_blends_overlap(a.x, b.x, c.x, d.x, at.first, at.second, at.steps)
  equal_blends_overlap(a.y, b.y, c.y, d.y, at.first, at.second, at.steps)
  meeting_lines_straddle(a, b, c, d, at)
  meeting_lines_straddle(c, d, a, b, Meeting {
    steps: at.steps,
    first: at.second,
    second: at.first,
  })
}

proof fn equal_blends_overlap(a: Int, b: Int, c: Int, d: Int, first: Int, second: Int, steps: Int) {
  require steps > 0, 0 <= first <= steps, 0 <= second <= steps
  require blend(a, b, first, steps) == blend(c, d, second, steps)
  claim min(a, b) <= max(c, d) and min(c, d) <= max(a, b)
}

proof fn meeting_lines_straddle(a: Corner, b: Corner, c: Corner, d: Corner, at: Meeting) {
  require meet_at(a, b, c, d, at)
  claim straddle(side(a, b, c), side(a, b, d))

  // The meeting place is on the first line, so there the sides of c and d blend to 0.
  prove blend(side(a, b, c), side(a, b, d), at.second, at.steps) == 0

  equal_blends_overlap(0, 0, side(a, b, c), side(a, b, d), 0, at.second, at.steps)
}

proof fn meeting_is_real(a: Corner, b: Corner, c: Corner, d: Corner) {
  require passes_tests(a, b, c, d)
  claim share_a_point(a, b, c, d)

  // Lines that aren't parallel meet where each one's sides blend to 0. Otherwise all four corners
  // are in a row, and an end of one line is on the other.
  turn = side(a, b, d) - side(a, b, c)
  if turn > 0 {
    prove meet_at(a, b, c, d, Meeting { steps: turn, first: side(c, d, a), second: -side(a, b, c) })
  } else if turn < 0 {
    prove meet_at(a, b, c, d, Meeting {
      steps: -turn,
      first: -side(c, d, a),
      second: side(a, b, c),
    })
  } else if is_beside(a, b, c) {
    (step, steps) = place_on(a, b, c)
    prove meet_at(a, b, c, d, Meeting { steps, first: step, second: 0 })
  } else if is_beside(a, b, d) {
    (step, steps) = place_on(a, b, d)
    prove meet_at(a, b, c, d, Meeting { steps, first: step, second: steps })
  } else {
    (step, steps) = place_on(c, d, a)
    prove meet_at(a, b, c, d, Meeting { steps, first: 0, second: step })
  }
}

// The corner is between the line's ends, measured across, or measured down if the line is upright.
spec fn is_beside(from: Corner, to: Corner, corner: Corner) -> Bool {
  min(from.x, to.x) <= corner.x <= max(from.x, to.x)
    and (from.x != to.x or min(from.y, to.y) <= corner.y <= max(from.y, to.y))
}

// How far along a line a corner is, as a fraction.
spec fn place_on(from: Corner, to: Corner, corner: Corner) -> (Int, Int) {
  claim if side(from, to, corner) == 0 and is_beside(from, to, corner) {
    result.1 > 0
      and 0 <= result.0 <= result.1
      and blend(from.x, to.x, result.0, result.1) == corner.x * result.1
      and blend(from.y, to.y, result.0, result.1) == corner.y * result.1
  }

  if from.x != to.x { return ((corner.x - from.x).abs(), (to.x - from.x).abs()) }
  ((corner.y - from.y).abs(), max((to.y - from.y).abs(), 1))
}
