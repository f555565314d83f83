import vectors { vec2 }

// The corners are given in cells.
fn polygon(corners: [(Int, Int)]) -> List<Corner> {
  corners.map(((x, y)) => Corner.near(vec2(F64(x), F64(y)) * 3.0))
}

fn box(left: Int, top: Int, width: Int, height: Int) -> List<Corner> {
  polygon([(left, top), (left + width, top), (left + width, top + height), (left, top + height)])
}

test "a shape is a perfect likeness of itself, wherever it is" (x: i8, y: i8) {
  found = overlap(box(x, y, 20, 10), box(0, 0, 20, 10))
  expect found == Overlap { shared: 200, spilled: 0, unfilled: 0 }
  expect found.likeness() == 100
}

test "two bars that cross share only their middle" {
  found = overlap(box(500, 0, 40, 10), box(0, -70, 10, 20))
  expect found == Overlap { shared: 100, spilled: 300, unfilled: 100 }
  expect found.likeness() == 20
  expect found.shares() == Overlap { shared: 20, spilled: 60, unfilled: 20 }
}

test "covering the silhouette with a huge ball, or hiding inside it, scores badly" {
  expect overlap(box(0, 0, 40, 40), box(0, 0, 10, 10)).likeness() == 6
  expect overlap(box(0, 0, 10, 10), box(0, 0, 40, 40)).likeness() == 6
}

test "shapes are lined up by their centers of area, and not by their bounds" {
  // This L's center is at (15, 10), so the square covers 5 to 25 across and 0 to 20 down.
  letter_l = polygon([(0, 0), (40, 0), (40, 10), (10, 10), (10, 30), (0, 30)])
  expect overlap(letter_l, box(0, 0, 20, 20))
    == Overlap { shared: 250, spilled: 350, unfilled: 150 }
}

test "the gap between two legs is outside" {
  arch = polygon([(0, 0), (30, 0), (30, 20), (20, 20), (20, 10), (10, 10), (10, 20), (0, 20)])
  expect overlap(arch, arch.reversed()) == Overlap { shared: 500, spilled: 0, unfilled: 0 }
}

expect overlap([], []).likeness() == 0
