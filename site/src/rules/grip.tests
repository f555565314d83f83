import vectors { vec2 }
import ./helpers { chill, plan_of, tie }
import ./plan { Pull }

const thread = Hold.new_mark(:tie(:snug))
const ice = Hold.new_mark(:chill)

fn dragged(hold: Hold, from: Bead, to: Bead, marks: [Mark] = []) -> List<Mark> {
  var changed = plan_of(marks)
  Grip { hold, from, to }.apply(edit changed)
  changed.marks
}

expect dragged(thread, 40, 30) == [tie(30, 10)]
expect dragged(thread, 40, 44) == []

test "cold spreads from where the drag began, for ten edges at most" {
  expect dragged(ice, 115, 30) == [chill(115, 10)]
  expect dragged(ice, 30, 115) == [chill(20, 10)]
  expect dragged(ice, 30, 30) == [chill(28, 4)]
}

test "any drag with the ice cools something" (from: Bead, to: Bead) {
  expect dragged(ice, from, to).size == 1
}

test "a knot draws a new tie from one bead away, but it doesn't draw the ice" {
  tied = plan_of([tie(30, 10)])
  beads = [38, 39, 40, 41, 42]
  expect beads.map(bead => bead_for(limp.points[bead], thread, tied)) == [38, 40, 40, 40, 42]
  expect bead_for(limp.points[41], ice, tied) == 41
}

test "a tag slides its whole mark, and an end moves alone" {
  marks = [chill(60, 4), tie(2, 10, pull: :tight)]
  expect dragged(:tag(1), 7, 2, marks: marks) == [chill(60, 4), tie(117, 10, pull: :tight)]
  expect dragged(:end(1), 12, 20, marks: marks) == [chill(60, 4), tie(12, 8, pull: :tight)]
  expect dragged(:end(0), 60, 90, marks: marks) == [chill(60, 10), tie(2, 10, pull: :tight)]
}

test "only the chosen mark's ends can be held" {
  tied = plan_of([tie(30, 10), tie(40, 10)])
  expect grip_on_mark(limp.points[40], tied, none) is none
  expect grip_on_mark(limp.points[40], tied, 1) == Grip { hold: :end(1), from: 50, to: 40 }
  expect grip_on_mark(tag_of(tie(30, 10)), tied, 1)?.hold == Hold.tag(0)
}

// Where a mark is, after its tag has been pressed in the middle and dragged to a point.
fn after_dragging_tag(mark: Mark, to: Point) -> Stretch {
  tied = plan_of([mark])
  held = grip_on_mark(tag_of(mark), tied, none) else panic("the tag can't be held")
  dragged(held.hold, held.from, bead_for(to, held.hold, tied), marks: tied.marks)[0].stretch
}

test "dragging any tag by a bead's width slides its mark less than an hour round the clock" {
  for (kind, span) in [(Kind.chill, 2), (Kind.chill, 10)][..] + Pull.all.flat_map(pull => {
    [5, 13, 20, 27, 33, 40, 41, 50, 60].map(span => (Kind.tie(pull), span))
  }) {
    for start in 0..120 {
      mark = Mark { kind, stretch: Stretch { start, span } }
      for drag in [vec2(6.0, 0.0), vec2(-6.0, 0.0), vec2(0.0, 6.0), vec2(0.0, -6.0)] {
        moved = after_dragging_tag(mark, tag_of(mark) + drag)
        expect Stretch.between(start, moved.start).span < 10
      }
    }
  }
}

test "carrying any tag to the opposite place slides its mark half way round" (mark: Mark) {
  expect Stretch.between(mark.stretch.start, after_dragging_tag(mark, -tag_of(mark)).start).span
    >= 55
}

test "dropping a short mark's tag on the loop puts the mark there" (mark: Mark, to: Bead) {
  short = Mark { ..mark, stretch: Stretch { ..mark.stretch, span: min(mark.stretch.span, 12) } }
  expect Stretch.between(after_dragging_tag(short, limp.points[to]).middle(), to).span <= 2
}

test "a press that just misses takes the topmost tag in reach, unless another shows there" {
  cooled = plan_of([chill(98, 4), chill(99, 4)])
  (first, second) = (tag_of(cooled.marks[0]), tag_of(cooled.marks[1]))
  onward = (second - first).normalize_or_zero()
  choices: List<Size?> = [none, 0, 1]

  // This is as far from one as from the other.
  half_gap = (second - first).length() / 2.0
  between =
    first.mix(second, 0.5) + onward.perpendicular() * (12.9 * 12.9 - half_gap * half_gap).sqrt()
  expect choices.map(chosen => tag_at(between, cooled, chosen)) == [1, 0, 1]

  // This just misses the first, and is on the second.
  expect choices.map(chosen => tag_at(first + onward * 12.9, cooled, chosen)) == [1, 1, 1]

  // These are on the side that's away from the second.
  expect choices.map(chosen => tag_at(first - onward * 12.9, cooled, chosen)) == [0, 0, 0]
  expect choices.all(chosen => tag_at(first - onward * 13.1, cooled, chosen) is none)
}
