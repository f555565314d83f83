// The line under the loop, which says what to do next or what went wrong.
import ./bench

live advice = if bench.grip?.is_waiting else false {
  "Now pick where the other end goes."
} else if bench.tool == :ice {
  "Drag along the loop to cool it. A limb bends toward its cold side."
} else if bench.plan.marks.is_empty() {
  "Drag between two points on the loop, where a leg should come out."
} else {
  "The more sugar a thread cuts off, the longer that limb grows."
}

pub view Caption() {
  <p class="caption" class.complaint={bench.complaint is not none} role="status">
    {bench.complaint else @advice}
  </p>
}
