// Walks along both lines in steps of 1/120. On a grid of 3 by 3, any place where two lines cross is
// at one of those steps.
fn walks_meet(a: Corner, b: Corner, c: Corner, d: Corner) -> Bool {
  first = Set.of(List.filled_by(121, step => along(a, b, step)))
  List.filled_by(121, step => along(c, d, step)).any(point => first.has(point))
}

fn along(from: Corner, to: Corner, step: Int) -> (Int, Int) {
  (from.x * 120 + (to.x - from.x) * step, from.y * 120 + (to.y - from.y) * step)
}

test "lines meet just when they share a point, for every pair on a small grid" {
  corners = List.filled_by(9, n => Corner { x: n % 3, y: n / 3 })
  lines = corners.flat_map(from => corners.map(to => (from, to)))
  for (a, b) in lines {
    for (c, d) in lines { expect lines_meet(a, b, c, d) == walks_meet(a, b, c, d) }
  }
}
