import ./helpers { chill, plan_of, tie }

expect Grip { kind: :tie(:snug), from: 40, to: 30 }.mark() == tie(30, 10)
expect Grip { kind: :tie(:snug), from: 40, to: 44 }.mark() is none

test "cold spreads from where the drag began, for ten edges at most" {
  expect Grip { kind: :chill, from: 115, to: 30 }.mark() == chill(115, 10)
  expect Grip { kind: :chill, from: 30, to: 115 }.mark() == chill(20, 10)
  expect Grip { kind: :chill, from: 30, to: 30 }.mark() == chill(28, 4)
}

test "any drag with the ice cools something" (from: Bead, to: Bead) {
  expect Grip { kind: :chill, from, to }.mark() is not none
}

test "a knot draws a new tie from one bead away, but it doesn't draw the ice" {
  tied = plan_of([tie(30, 10)])
  beads = [38, 39, 40, 41, 42]
  expect beads.map(bead => bead_for(limp.points[bead], :tie(:snug), tied)) == [38, 40, 40, 40, 42]
  expect bead_for(limp.points[41], :chill, tied) == 41
}
