// This L is a 4 by 1 bar with a 1 by 2 foot, so its center isn't the mean of its corners.
const letter_l: List<Point> = [
  vec2(0.0, 0.0),
  vec2(4.0, 0.0),
  vec2(4.0, 1.0),
  vec2(1.0, 1.0),
  vec2(1.0, 3.0),
  vec2(0.0, 3.0),
]

expect area(letter_l) == 6.0
expect center(letter_l) == vec2(1.5, 1.0)
expect center(letter_l.reversed()) == vec2(1.5, 1.0)
expect depth_of(vec2(2.0, 0.25), letter_l) == 0.25 and depth_of(vec2(3.0, 2.0), letter_l) == -1.0
expect center([]) == vec2(0.0, 0.0)
expect Corner.near(vec2(1.5, -2.26)).point() == vec2(1.5, -2.25)

// Walks along both lines in steps of 1/120. On a grid of 3 by 3, any place where two lines cross is
// at one of those steps.
fn share_a_point(a: Corner, b: Corner, c: Corner, d: Corner) -> Bool {
  first = Set.of(List.filled_by(121, step => along(a, b, step)))
  List.filled_by(121, step => along(c, d, step)).any(point => first.has(point))
}

fn along(from: Corner, to: Corner, step: Int) -> (Int, Int) {
  (from.x * 120 + (to.x - from.x) * step, from.y * 120 + (to.y - from.y) * step)
}

test "lines meet just when they share a point, for every pair on a small grid" {
  corners = List.filled_by(9, n => Corner { x: n % 3, y: n / 3 })
  lines = corners.flat_map(from => corners.map(to => (from, to)))
  for (a, b) in lines {
    for (c, d) in lines { expect lines_meet(a, b, c, d) == share_a_point(a, b, c, d) }
  }
}
