// The skin of the bubble, which is always one closed loop. The physics only proposes where it
// should go next, and this file decides.
import ./limp
import ./outline { Corner, lines_meet, next_index }
import ./ring { Bead, bead_count }

// Each bead is joined to the next, and the last to the first, so there's no way to write a gap.
// Since no edge meets another, the loop can't be pinched in two or knotted either.
pub type Skin { pub readonly corners: List<Corner> }
  claim @corners.size == bead_count
  claim is_one_loop(@corners)

spec fn is_one_loop(corners: [Corner]) -> Bool {
  every later in 0..corners.size {
    every earlier in 0..later { not edges_clash(corners, earlier, later) }
  }
}

// Neighbors share a bead. Any other two edges clash if they so much as touch.
fn edges_clash(corners: [Corner], earlier: Size, later: Size) -> Bool {
  require earlier < later < corners.size

  after_earlier = next_index(earlier, corners.size)
  after_later = next_index(later, corners.size)
  after_earlier != later
    and after_later != earlier
    and lines_meet(corners[earlier], corners[after_earlier], corners[later], corners[after_later])
}

fn find_clash(corners: [Corner]) -> (Size, Size)? {
  claim (result is none) == is_one_loop(corners)

  for later in 0..corners.size {
    for earlier in 0..later {
      if edges_clash(corners, earlier, later) { return (earlier, later) }
    }
  }

  none
}

pub fn Skin.limp() -> Skin {
  corners = limp.points.map(Corner.near)
  if corners.size != bead_count or find_clash(corners) is not none {
    panic("the limp loop is tangled")
  }

  Skin { corners }
}

// Moves each bead to its proposed place, apart from those that would tangle the loop, which stay.
pub fn Skin.move_toward(edit self, proposed: [Corner]) {
  require proposed.size == bead_count
  claim if is_one_loop(proposed) { @corners == proposed }
  claim every bead in 0..bead_count {
    @corners[bead] == proposed[bead] or @corners[bead] == old @corners[bead]
  }

  // Two edges didn't clash where they were, so each round takes back at least one more move.
  var next: List<Corner> = proposed
  while find_clash(next) is some((earlier, later)) {
    for bead in [earlier, next_index(earlier, bead_count), later, next_index(later, bead_count)] {
      next[bead] = @corners[bead]
    }
  }

  @corners = next
}
