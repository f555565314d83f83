import ./helpers { chill, plan_of, tie }

const thread = Hold.new_mark(:tie(:snug))
const ice = Hold.new_mark(:chill)

fn dragged(hold: Hold, from: Bead, to: Bead, marks: [Mark] = []) -> List<Mark> {
  var changed = plan_of(marks)
  Grip { hold, from, to }.apply(edit changed)
  changed.marks
}

expect dragged(thread, 40, 30) == [tie(30, 10)]
expect dragged(thread, 40, 44) == []

test "cold spreads from where the drag began, for ten edges at most" {
  expect dragged(ice, 115, 30) == [chill(115, 10)]
  expect dragged(ice, 30, 115) == [chill(20, 10)]
  expect dragged(ice, 30, 30) == [chill(28, 4)]
}

test "any drag with the ice cools something" (from: Bead, to: Bead) {
  expect dragged(ice, from, to).size == 1
}

test "a knot draws a new tie from one bead away, but it doesn't draw the ice" {
  tied = plan_of([tie(30, 10)])
  beads = [38, 39, 40, 41, 42]
  expect beads.map(bead => bead_for(limp.points[bead], thread, tied)) == [38, 40, 40, 40, 42]
  expect bead_for(limp.points[41], ice, tied) == 41
}

test "a tag slides its whole mark, and an end moves alone" {
  marks = [chill(60, 4), tie(2, 10, pull: :tight)]
  expect dragged(:tag(1), 7, 2, marks: marks) == [chill(60, 4), tie(117, 10, pull: :tight)]
  expect dragged(:end(1), 12, 20, marks: marks) == [chill(60, 4), tie(12, 8, pull: :tight)]
  expect dragged(:end(0), 60, 90, marks: marks) == [chill(60, 10), tie(2, 10, pull: :tight)]
}

test "only the chosen mark's ends can be held" {
  tied = plan_of([tie(30, 10), tie(40, 10)])
  expect grip_on_mark(limp.points[40], tied, none) is none
  expect grip_on_mark(limp.points[40], tied, 1) == Grip { hold: :end(1), from: 50, to: 40 }
  expect grip_on_mark(tag_of(tie(30, 10)), tied, 1)?.hold == Hold.tag(0)
}
