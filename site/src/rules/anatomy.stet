// Works out from a plan what each part of the loop will do when the air goes in.
import ./limp
import ./plan { Mark, Plan }
import ./ring { Bead, Stretch, bead_after, bead_count }
import ./thread { Thread }

// A limb is this much narrower at its tip than at its root.
pub const taper = 0.3

// Cold sugar doesn't stretch. Sugar that a tie has pinched off is drawn out long, and the rest
// swells to take whatever air is left.
pub type Sugar = cold | pinched | free

// A thread that's drawn tight as the breath begins, from `first_length` down to its own length.
pub data Cinch { thread: Thread, first_length: F64 }

pub fn Cinch.at(self, tightness: F64) -> Thread {
  claim result.from == @thread.from and result.to == @thread.to

  Thread { ..@thread, length: @first_length + (@thread.length - @first_length) * tightness }
}

pub data Anatomy {
  ties: List<Cinch>,
  // A real limb is a tube, whose front and back keep its sides together. A flat drawing has no
  // front or back, so these stand in for them. They're part of the sugar, and like ties they only
  // pull.
  hoops: List<Cinch>,
  // Each unbroken run of cold sugar. Cooled stretches that overlap or touch have set into one.
  chills: List<Stretch>,
  // What each edge is made of.
  edges: List<Sugar>,
  // The beads that aren't out on any limb.
  trunk: List<Bead>,
}

// There's a thread between the two knots of each of the plan's ties, and there are no others.
pub spec fn are_tied_as(ties: [Cinch], marks: [Mark]) -> Bool {
  ties.size == marks.count(mark => mark.is_tie())
    and every mark in marks {
      mark.is_chill() or any tie in ties { joins(tie.thread, mark) }
    }
    and every tie in ties {
      any mark in marks { mark.is_tie() and joins(tie.thread, mark) }
    }
}

spec fn joins(thread: Thread, mark: Mark) -> Bool {
  (start, end) = (mark.stretch.start, (mark.stretch.start + mark.stretch.span) % bead_count)
  (thread.from == start and thread.to == end) or (thread.from == end and thread.to == start)
}

pub fn Anatomy.of(plan: Plan) -> Anatomy {
  claim are_tied_as(result.ties, plan.marks)
  claim result.ties.size <= plan.animal.ties_allowed

  of_marks(plan.sorted_marks())
}

// Threads are pulled one after another, so the order of these marks affects the piece.
fn of_marks(marks: [Mark]) -> Anatomy {
  claim are_tied_as(result.ties, marks)

  limbs = marks.filter(mark => mark.is_limb())
  chills = marks.filter(mark => mark.is_chill()).map(mark => mark.stretch)
  beads = List.filled_by(bead_count, bead => Bead(bead))
  edges = beads.map(edge => sugar_at(edge, limbs, chills))
  Anatomy {
    ties: marks.filter(mark => mark.is_tie()).map(tie_of),
    hoops: limbs.flat_map(limb => hoops_of(limb, limbs)),
    trunk: beads.filter(bead => not limbs.any(limb => limb.stretch.surrounds(bead))),
    chills: beads.filter_map(bead => cold_run_from(bead, edges)),
    edges,
  }
}

fn tie_of(mark: Mark) -> Cinch {
  claim joins(result.thread, mark)

  :tie(pull) = mark.kind else panic("only a tie has a thread")
  gap = limp.gap(mark.stretch)
  thread = Thread { from: mark.stretch.start, to: mark.stretch.end(), length: gap * pull.length }
  Cinch { thread, first_length: max(gap, thread.length) }
}

fn sugar_at(edge: Bead, limbs: [Mark], chills: [Stretch]) -> Sugar {
  if chills.any(chill => chill.has_edge(edge)) { return :cold }
  if limbs.any(limb => limb.stretch.has_edge(edge)) { :pinched } else { :free }
}

// This is none unless a run of cold sugar begins at that bead.
fn cold_run_from(start: Bead, edges: [Sugar]) -> Stretch? {
  if edges[start] != :cold or edges[bead_after(start, -1)] == :cold { return none }
  var span = 1
  while edges[bead_after(start, span)] == :cold { span += 1 }
  Stretch { start, span }
}

// Pairs the limb's beads from its root to its tip. A smaller limb that grows out of this one, such
// as a muzzle on a neck, has hoops of its own, so its beads are skipped.
fn hoops_of(limb: Mark, limbs: [Mark]) -> List<Cinch> {
  beads = limb.stretch.beads().filter(bead => {
    limb.stretch.surrounds(bead)
      and (owner_of(bead, limbs) == limb or owner_of(bead_after(bead, -1), limbs) == limb)
  })

  tie = tie_of(limb)
  count = beads.size / 2
  List.filled_by(count, step => {
    length = tie.thread.length * (1.0 - taper * F64(step + 1) / F64(count))
    Cinch { ..tie, thread: Thread { from: beads[step], to: beads[beads.size - 1 - step], length } }
  })
}

// An edge belongs to the smallest limb that it's in.
fn owner_of(edge: Bead, limbs: [Mark]) -> Mark? {
  holders = limbs.filter(limb => limb.stretch.has_edge(edge))
  try holders.min_by(limb => (limb.stretch.span, limb.stretch.start))
}
