// Judges a piece by how much of it overlaps the silhouette, once their centers are at one place.
import ./outline { Corner, centered, crossings, grid_point }

// Area is counted in square cells of this size. A horse covers about 12,000 of them.
const cell_size = 3.0

pub type Percent = Int where 0 <= it <= 100

type Cell = (Int, Int)

// How many cells are in both shapes, in the sugar alone, and in the silhouette alone.
pub data Overlap { shared: Size, spilled: Size, unfilled: Size }

// The shared area as a share of all that either shape covers, rounded down.
pub fn Overlap.likeness(self) -> Percent {
  spec either = @shared + @spilled + @unfilled
  claim if either > 0 { result * either <= 100 * @shared < (result + 1) * either }
  claim (result == 100) == (@shared > 0 and @spilled == 0 and @unfilled == 0)
  claim if @shared == 0 { result == 0 }

  if @shared == 0 { return 0 }
  100 * @shared / (@shared + @spilled + @unfilled)
}

// The three areas in whole percents, which add up to 100.
pub fn Overlap.shares(self) -> Overlap {
  claim result.shared == @likeness() and result.shared + result.spilled + result.unfilled == 100

  // What isn't shared is split as the cells are, to within one percent.
  spec missed_cells = @spilled + @unfilled
  claim (result.spilled * missed_cells - (100 - result.shared) * @spilled).abs() <= missed_cells

  missed = 100 - @likeness()
  spilled = missed * @spilled / max(@spilled + @unfilled, 1)
  Overlap { shared: @likeness(), spilled, unfilled: missed - spilled }
}

pub fn overlap(sugar: [Corner], silhouette: [Corner]) -> Overlap {
  overlap_of_cells(cells_covered(shape_of(sugar)), cells_covered(shape_of(silhouette)))
}

// Wherever the sugar and the silhouette are on the page, the score is exactly the same.
pub proof fn position_never_counts(
  sugar: [Corner],
  moved_sugar: [Corner],
  silhouette: [Corner],
  moved_silhouette: [Corner],
) {
  require is_moved_copy(sugar, moved_sugar), is_moved_copy(silhouette, moved_silhouette)
  claim if overlap(sugar, silhouette) returns found {
    overlap(moved_sugar, moved_silhouette) == found
  }

  // A move leaves both shapes as they were, and the cells are counted from those alone.
  prove shape_of(moved_sugar) == shape_of(sugar)
  prove shape_of(moved_silhouette) == shape_of(silhouette)
}

// Every corner has moved by the same amount.
spec fn is_moved_copy(before: [Corner], after: [Corner]) -> Bool {
  before.size == after.size and every i in 0..before.size {
    after[i].x - before[i].x == after[0].x - before[0].x
      and after[i].y - before[i].y == after[0].y - before[0].y
  }
}

// Each corner as seen from the first. Forgetting the position while the numbers are still whole
// means that it can't even change how they're rounded later.
fn shape_of(corners: [Corner]) -> List<(Int, Int)> {
  corners.map(corner => (corner.x - corners[0].x, corner.y - corners[0].y))
}

fn overlap_of_cells(sugar: Set<Cell>, silhouette: Set<Cell>) -> Overlap {
  claim result.shared == sugar.count(cell => silhouette.has(cell))
  claim result.spilled == sugar.count(cell => not silhouette.has(cell))
  claim result.unfilled == silhouette.count(cell => not sugar.has(cell))

  shared = sugar.count(cell => silhouette.has(cell))
  unfilled = silhouette.count(cell => not sugar.has(cell))
  Overlap { shared, spilled: sugar.size - shared, unfilled }
}

// The cells whose middles are inside the shape, once it's centered on (0, 0).
fn cells_covered(shape: [(Int, Int)]) -> Set<Cell> {
  points = centered(shape.map(((x, y)) => grid_point(x, y) / cell_size))
  heights = points.map(point => point.y)
  var cells = Set<Cell>()
  for row in first_cell_from(heights.min() else 0.0)..first_cell_from(heights.max() else 0.0) {
    for run in crossings(points, F64(row) + 0.5).chunks(2) {
      for column in first_cell_from(run[0])..first_cell_from(run[1]) { cells.add((column, row)) }
    }
  }

  cells
}

// The first row or column whose middle is at or after this place.
fn first_cell_from(place: F64) -> Int { (place - 0.5).ceil().to_int_clamped() }
