// The player's hand: the tool that's in it, the mark that it has chosen, and the gesture that's
// under way. A gesture that ends becomes a change on the bench.
import ./bench
import ./rules/grip { Grip, Hold, bead_for, grip_on_mark, is_near_loop }
import ./rules/outline { Point }
import ./rules/plan { Kind, Plan, Refusal, chills_allowed }
import ./rules/ring { Bead, bead_after }

// A press that moves less than this is a tap, however shaky the finger.
const tremor = 5.0

// Where the keyboard starts.
const top_bead: Bead = 90

pub table Tool | kind: Kind {
  thread       | :tie(:snug)
  ice          | :chill
}

pub var tool = Tool.thread
pub var grip: Grip? = none
pub var chosen: Size? = none

// The bead that the pointer is on.
pub var cursor: Bead? = none

// Why the last gesture did nothing.
pub var complaint: Text? = none

// Where the press was, until the pointer has moved away from there.
var resting_at: Point? = none

// The plan as it would be if the gesture ended now.
pub live draft = with_grip(bench.plan, @grip)

live hold = @grip?.hold else Hold.new_mark(@tool.kind)

// Where the keys act. The cursor comes and goes with the pointer and the focus, but a grip stays.
live keyboard_bead = @grip?.to else @cursor else top_bead

fn with_grip(take changed: Plan, held: Grip?) -> Plan {
  if held is some(gesture) {
    _ = gesture.apply(edit changed) catch _ {}
  }

  changed
}

// The plan stays as it was, and so does the choice.
pub fn forget_gesture() {
  @grip = none
  @complaint = none
  @resting_at = none
}

// The grip and the choice name marks by their positions, so call this before those can change.
pub fn forget_gesture_and_choice() {
  forget_gesture()
  @chosen = none
}

pub fn pick_up(picked: Tool) {
  forget_gesture_and_choice()
  @tool = picked
}

pub fn choose(index: Size?) {
  forget_gesture()
  @chosen = index
}

pub fn hide_cursor() { @cursor = none }

pub fn begin_press(point: Point) {
  if @grip is not none { return point_at(point) }
  forget_gesture()
  @cursor = none
  @resting_at = point
  @grip = grip_on_mark(point, bench.plan, @chosen)
  match @grip?.hold {
    some(:tag(index)) | some(:end(index)) => @chosen = index
    else => begin(bead_for(point, @hold, bench.plan))
  }
}

pub fn point_at(point: Point) {
  if @resting_at is some(start) and (point - start).length() < tremor { return }
  @resting_at = none
  bead = bead_for(point, @hold, bench.plan)
  if edit @grip is some(held) { held.to = bead }
  is_free = @grip is none and grip_on_mark(point, bench.plan, @chosen) is none
  @cursor = if is_free and is_near_loop(point) { bead } else { none }
}

// This finishes the gesture, except that a tap on the loop with the thread fixes one end, and waits
// for a second tap.
pub fn end_press(point: Point) {
  @resting_at = none
  held = @grip else return
  if held.hold is not :new_mark(_) or not held.is_tap() {
    finish()
  } else if held.is_waiting or not is_near_loop(point) {
    forget_gesture()
  } else if @tool == :thread {
    @grip = Grip { ..held, is_waiting: true }
  } else {
    finish()
  }
}

// A tap that's clear of the loop lets go of the chosen mark, but a half-tied thread goes on
// waiting.
pub fn tap_sky() {
  if @grip is none { forget_gesture_and_choice() }
}

// Moves the cursor round the loop, as an arrow key does.
pub fn walk(steps: Int) {
  bead = bead_after(@keyboard_bead, steps)
  @cursor = bead
  if edit @grip is some(held) { held.to = bead }
}

// Fixes one end of a new mark at the cursor, as Enter does.
pub fn pin() {
  bead = @keyboard_bead
  @complaint = none
  if @grip is none { begin(bead) } else { finish() }
  if edit @grip is some(held) { held.is_waiting = true }
  @cursor = bead
}

fn begin(bead: Bead) {
  @chosen = none
  match @tool {
    :thread if bench.plan.ties_left() == 0 => complain(:out_of_ties)
    :ice if bench.plan.chills_left() == 0 => complain(:out_of_chills)
    else => @grip = Grip { hold: :new_mark(@tool.kind), from: bead, to: bead }
  }
}

fn finish() {
  held = @grip.take() else return
  if held.is_too_short() {
    @complaint = "Those knots are too close together. Tie across a little more sugar."
    return
  }

  var changed = copy bench.plan
  held.apply(edit changed) catch refusal { return complain(refusal) }

  // A mark that was dragged stays chosen, and beginning a new one left none chosen.
  bench.adopt(changed, choice: :kept)
}

fn complain(refusal: Refusal) {
  @complaint = match refusal {
    :out_of_ties => "All {bench.plan.animal.ties_allowed} threads are tied. Move one, or cut one."
    :out_of_chills => "Only {chills_allowed} stretches can be cooled. Move one, or warm one."
    :already_there => "You've already done that very stretch."
  }
}
