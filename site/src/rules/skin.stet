// The skin of the bubble, which is always one closed loop. The physics only proposes where it
// should go next, and this file decides.
import ./limp
import ./lines { lines_meet, share_a_point }
import ./outline { Corner, next_index }
import ./ring { Bead, Stretch, bead_count }

// Each bead is joined to the next, and the last to the first, so there's no way to write a gap.
// Since no edge meets another, the loop can't be pinched in two or knotted either.
pub type Skin { pub readonly corners: List<Corner> }
  claim @corners.size == bead_count
  claim is_one_loop(@corners)

// No two edges have a point in common, unless they're neighbors.
spec fn is_one_loop(corners: [Corner]) -> Bool {
  every later in 0..corners.size {
    every earlier in 0..later { not are_touching(corners, earlier, later) }
  }
}

spec fn are_touching(corners: [Corner], earlier: Int, later: Int) -> Bool {
  require 0 <= earlier < later < corners.size

  last = corners.size - 1
  end = if later == last { corners[0] } else { corners[later + 1] }
  1 < later - earlier < last
    and share_a_point(corners[earlier], corners[earlier + 1], corners[later], end)
}

// Neighbors share a bead. Any other two edges clash if they so much as touch.
fn edges_clash(corners: [Corner], earlier: Size, later: Size) -> Bool {
  require earlier < later < corners.size
  claim result == are_touching(corners, earlier, later)

  after_earlier = next_index(earlier, corners.size)
  after_later = next_index(later, corners.size)
  after_earlier != later
    and after_later != earlier
    and lines_meet(corners[earlier], corners[after_earlier], corners[later], corners[after_later])
}

fn find_clash(corners: [Corner]) -> (Size, Size)? {
  claim (result is none) == is_one_loop(corners)
  claim if result is some((earlier, later)) {
    earlier < later < corners.size and are_touching(corners, earlier, later)
  }

  for later in 0..corners.size {
    for earlier in 0..later {
      if edges_clash(corners, earlier, later) { return (earlier, later) }
    }
  }

  none
}

pub fn Skin.limp() -> Skin {
  corners = limp.points.map(Corner.near)
  if corners.size != bead_count or find_clash(corners) is not none {
    panic("the limp loop is tangled")
  }

  Skin { corners }
}

// Moves each bead to its proposed place, apart from those that would tangle the loop, which stay.
// A stiff stretch moves as a whole or not at all, since holding back a part of it would bend it.
pub fn Skin.move_toward(edit self, proposed: [Corner], stiff: [Stretch]) {
  require proposed.size == bead_count
  claim terminates
  claim never panics
  claim if is_one_loop(proposed) { @corners == proposed }
  claim every bead in 0..bead_count {
    @corners[bead] == proposed[bead] or @corners[bead] == old @corners[bead]
  }

  claim every stretch in stiff {
    agree_along(stretch, @corners, proposed) or agree_along(stretch, @corners, old @corners)
  }

  // Nothing was wrong where the beads were, so each round takes back at least one more move.
  var next: List<Corner> = proposed
  while @beads_to_hold(next, proposed, stiff) is some(beads) {
    decreases moved_count(next, @corners, bead_count)

    spec before = next
    for at, bead in beads {
      invariant every other in 0..bead_count {
        next[other] == if beads[..at].has(other) { @corners[other] } else { before[other] }
      }

      next[bead] = @corners[bead]
    }

    proof fewer_moved(before, next, @corners, bead_count)
  }

  @corners = next
}

// The beads of a stiff stretch that has moved only in part, or else the ends of two edges that
// clash.
fn Skin.beads_to_hold(self, next: [Corner], proposed: [Corner], stiff: [Stretch]) -> List<Bead>? {
  require next.size == bead_count, proposed.size == bead_count
  claim if result is some(beads) {
    any bead in beads { next[bead] != @corners[bead] }
  }

  for stretch in stiff {
    if not agree_along(stretch, next, proposed) and not agree_along(stretch, next, @corners) {
      return stretch.beads()
    }
  }

  (earlier, later) = try find_clash(next)
  [earlier, next_index(earlier, bead_count), later, next_index(later, bead_count)]
}

fn agree_along(stretch: Stretch, a: [Corner], b: [Corner]) -> Bool {
  require a.size == bead_count, b.size == bead_count

  stretch.beads().all(bead => a[bead] == b[bead])
}

// How many of the first `count` beads aren't where they were.
spec fn moved_count(next: [Corner], start: [Corner], count: Int) -> Int {
  require 0 <= count <= next.size, count <= start.size
  claim result >= 0

  if count == 0 { return 0 }
  moved_count(next, start, count - 1) + if next[count - 1] == start[count - 1] { 0 } else { 1 }
}

proof fn fewer_moved(before: [Corner], after: [Corner], start: [Corner], count: Int) {
  require 0 <= count <= start.size, before.size == start.size, after.size == start.size
  require every bead in 0..count { after[bead] == before[bead] or after[bead] == start[bead] }
  claim moved_count(after, start, count) <= moved_count(before, start, count)
  claim if any bead in 0..count { after[bead] != before[bead] } {
    moved_count(after, start, count) < moved_count(before, start, count)
  }

  if count > 0 { fewer_moved(before, after, start, count - 1) }
}
