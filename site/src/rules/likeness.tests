import math { tau }
import random
import vectors { vec2 }
import ./recipe
import ./show { Show }
import ./silhouette { silhouette_of }

// The corners are given in cells.
fn polygon(corners: [(Int, Int)]) -> List<Corner> {
  corners.map(((x, y)) => Corner.near(vec2(F64(x), F64(y)) * 3.0))
}

fn box(left: Int, top: Int, width: Int, height: Int) -> List<Corner> {
  polygon([(left, top), (left + width, top), (left + width, top + height), (left, top + height)])
}

test "a shape is a perfect likeness of itself, wherever it is" (x: i8, y: i8) {
  found = overlap(box(x, y, 20, 10), box(0, 0, 20, 10))
  expect found == Overlap { shared: 200, spilled: 0, unfilled: 0 }
  expect found.likeness() == 100
}

test "two bars that cross share only their middle" {
  found = overlap(box(500, 0, 40, 10), box(0, -70, 10, 20))
  expect found == Overlap { shared: 100, spilled: 300, unfilled: 100 }
  expect found.likeness() == 20
  expect found.shares() == Overlap { shared: 20, spilled: 60, unfilled: 20 }
}

test "covering the silhouette with a huge ball, or hiding inside it, scores badly" {
  expect overlap(box(0, 0, 40, 40), box(0, 0, 10, 10)).likeness() == 6
  expect overlap(box(0, 0, 10, 10), box(0, 0, 40, 40)).likeness() == 6
}

test "shapes are lined up by their centers of area, and not by their bounds" {
  // This L's center is at (15, 10), so the square covers 5 to 25 across and 0 to 20 down.
  letter_l = polygon([(0, 0), (40, 0), (40, 10), (10, 10), (10, 30), (0, 30)])
  expect overlap(letter_l, box(0, 0, 20, 20))
    == Overlap { shared: 250, spilled: 350, unfilled: 150 }
}

test "the gap between two legs is outside" {
  arch = polygon([(0, 0), (30, 0), (30, 20), (20, 20), (20, 10), (10, 10), (10, 20), (0, 20)])
  expect overlap(arch, arch.reversed()) == Overlap { shared: 500, spilled: 0, unfilled: 0 }
}

expect overlap([], []).likeness() == 0

// A slow model, which shares no code with the judge. It asks of each cell in turn how many times
// the outline winds round its middle, in whole numbers. A cell is 48 steps of the grid.
fn covers(outline: [Corner], column: Int, row: Int, center: (i128, i128, i128)) -> Bool {
  (center_x, center_y, scale) = center
  (x, y) = (center_x + i128(48 * column + 24) * scale, center_y + i128(48 * row + 24) * scale)
  var turns = 0
  for index, from in outline {
    to = outline[(index + 1) % outline.size]
    (from_x, from_y) = (i128(from.x) * scale - x, i128(from.y) * scale - y)
    (to_x, to_y) = (i128(to.x) * scale - x, i128(to.y) * scale - y)
    if from_y <= 0 < to_y and from_x * to_y > from_y * to_x { turns += 1 }
    if to_y <= 0 < from_y and from_x * to_y < from_y * to_x { turns -= 1 }
  }

  turns != 0
}

// The center of area, as two numerators and their denominator, from a fan of triangles.
fn balance_point(outline: [Corner]) -> (i128, i128, i128) {
  var x: i128 = 0, y: i128 = 0, scale: i128 = 0
  for index in 2..outline.size {
    (a, b, c) = (outline[0], outline[index - 1], outline[index])
    weight = i128((b.x - a.x) * (c.y - a.y) - (b.y - a.y) * (c.x - a.x))
    x += weight * i128(a.x + b.x + c.x)
    y += weight * i128(a.y + b.y + c.y)
    scale += 3 * weight
  }

  if scale < 0 { (-x, -y, -scale) } else { (x, y, scale) }
}

// Neither shape may go more than `reach` cells from its center.
fn slow_overlap(sugar: [Corner], silhouette: [Corner], reach: Int) -> Overlap {
  (sugar_center, silhouette_center) = (balance_point(sugar), balance_point(silhouette))
  var found = Overlap { shared: 0, spilled: 0, unfilled: 0 }
  for row in -reach..reach {
    for column in -reach..reach {
      in_sugar = covers(sugar, column, row, sugar_center)
      in_silhouette = covers(silhouette, column, row, silhouette_center)
      if in_sugar and in_silhouette { found.shared += 1 }
      if in_sugar and not in_silhouette { found.spilled += 1 }
      if in_silhouette and not in_sugar { found.unfilled += 1 }
    }
  }

  found
}

// A lopsided star of any size up to 12 cells, somewhere on the page.
fn jagged(seed: Int) -> List<Corner> {
  var chance = random.new(seed)
  middle = vec2(chance.float() - 0.5, chance.float() - 0.5) * 2000.0
  count = 5 + chance.below(12)
  List.filled_by(count, spoke => {
    angle = tau * (F64(spoke) + 0.8 * chance.float()) / F64(count)
    Corner.near(middle + vec2(angle.cos(), angle.sin()) * (3.0 + 33.0 * chance.float()))
  })
}

test "the count of cells agrees with the slow model, for jagged shapes" (first: u16, second: u16) {
  (sugar, silhouette) = (jagged(first), jagged(second))
  expect overlap(sugar, silhouette) == slow_overlap(sugar, silhouette, 24)
}

test "the verdict on a real piece agrees with the slow model" {
  set_time_limit(2m)
  var show = Show(recipe.masters(:horse))
  show.skip_to_end()
  found = slow_overlap(show.bubble.skin.corners, silhouette_of(:horse).corners(), 110)
  expect show.piece?.overlap == found
  expect show.piece?.likeness()
    == 100 * found.shared / (found.shared + found.spilled + found.unfilled)
}
