// The single changes that the master weighs when he's asked for a tip.
import ./plan { Mark, Plan, Pull, differ_only_at }
import ./recipe
import ./ring { Stretch, bead_count }

// What the buttons in a mark's row do to it. A slide is that many beads clockwise.
pub type Adjustment = pull(Pull) | slide(Int) | narrow | widen | remove

pub type Change = adjust(index: Size, how: Adjustment) | add(Mark)

const adjustments: List<Adjustment> = [
  :pull(:slack), :pull(:snug), :pull(:tight), :slide(1), :slide(-1), :slide(2), :slide(-2), :narrow,
  :widen, :remove,
]

const plain_ties: List<Mark> = List.filled_by(bead_count / 5, step => {
  Mark { kind: :tie(:snug), stretch: Stretch { start: 5 * step, span: 10 } }
})

// These are in the order that he weighs them, and include those that can't be made.
pub fn changes_for(plan: Plan) -> List<Change> {
  indexes = List.filled_by(plan.marks.size, index => index)
  indexes.flat_map(index => adjustments.map(how => Change.adjust(index, how)))
    + (recipe.masters(plan.animal).marks + plain_ties).map(mark => Change.add(mark))
}

// This goes through the same edits as the player's hand, and is none if they'd change nothing.
pub fn Change.made_to(self, plan: Plan) -> Plan? {
  claim if result is some(made) {
    made.animal == plan.animal and is_all_that_differs(self, made.marks, plan.marks)
  }

  var changed = copy plan
  match self {
    :add(mark) => changed.add(mark) catch _ { return none }
    :adjust(index, how) => {
      stretch = (try plan.marks.get(index)).stretch
      match how {
        :pull(pull) => changed.set_pull(index, pull)
        :slide(steps) => changed.move(index, stretch.slid(steps))
        :narrow => changed.move(index, stretch.narrower())
        :widen => changed.move(index, stretch.wider())
        :remove => changed.remove(index)
      }
    }
  }

  if changed == plan { none } else { changed }
}

// Just the one mark is new, gone or different, and the others keep their order.
pub spec fn is_all_that_differs(change: Change, marks: [Mark], before: [Mark]) -> Bool {
  match change {
    :add(mark) => marks == before + [mark]
    :adjust(index, :remove) =>
      index < before.size and marks == before[..index] + before[index + 1..]
    :adjust(index, _) =>
      index < before.size and differ_only_at(index, marks, before) and marks[index] != before[index]
  }
}
