// The line under the loop, which says what to do next or what went wrong.
import ./bench
import ./breath
import ./hand
import ./master

live advice = if breath.show is some(show) {
  show.piece.map(piece => "It's {piece.likeness()}% alike.") else "Blowing."
} else if hand.grip?.is_waiting else false {
  "Now pick where the other end goes."
} else if hand.chosen is not none {
  "Drag its number to slide it, or drag either end."
} else if hand.tool == :ice {
  "Drag along the loop to cool it. A limb bends toward its cold side."
} else if breath.last_try is not none and not bench.plan.is_bare() {
  "The dashes show your last try. Drag a number to move that thread."
} else if bench.plan.is_bare() {
  "Drag between any two points on the loop to tie them. Try the two rings."
} else if bench.plan.marks.last() is some(mark) and mark.is_tie() and not mark.is_limb() {
  "A thread across the middle holds the body in, and makes a waist. Drag a number to move it."
} else {
  "The more sugar a thread cuts off, the longer that limb grows. Drag a number to move it."
}

// The verdict is shown in the panel, so here it's only for screen readers. And the caption makes
// way for the master, unless a gesture needs explaining.
live is_shown = breath.show is none
  and (not master.is_speaking or hand.grip is not none or hand.complaint is not none)

pub view Caption() {
  <p
    class={if @is_shown { "caption" } else { "sr-only" }}
    class.complaint={hand.complaint is not none}
    role="status"
  >
    {hand.complaint else @advice}
  </p>
}
