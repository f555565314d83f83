// What's on the workbench: the plan that the player is making, and the gesture that's under way.
import extra/undo
import ./rules/animal { Animal }
import ./rules/grip { Grip, bead_for, is_near_loop }
import ./rules/outline { Point }
import ./rules/plan { Kind, Plan, Pull, Refusal, chills_allowed }
import ./rules/ring { Bead }

pub table Tool | kind: Kind {
  thread       | :tie(:snug)
  ice          | :chill
}

pub var plan = Plan(:horse)
pub var history = undo.History<Plan>.new()
pub var tool = Tool.thread
pub var grip: Grip? = none

// The bead that the pointer is on.
pub var cursor: Bead? = none

// Why the last gesture did nothing.
pub var complaint: Text? = none

// The plan as it would be if the gesture ended now.
pub live draft = with_grip(@plan, @grip)

fn with_grip(take changed: Plan, held: Grip?) -> Plan {
  if held?.mark() is some(mark) {
    _ = changed.add(mark) catch _ {}
  }

  changed
}

pub fn choose(animal: Animal) {
  let_go()
  if animal == @plan.animal { return }
  @plan = Plan(animal)
  @history.clear()
}

// Every change to the plan comes through here, so each is one step to undo.
pub fn adopt(changed: Plan) {
  let_go()
  if changed == @plan { return }
  @history.record(replace(edit @plan, changed))
}

pub fn take_back() {
  let_go()
  @history.undo(edit @plan)
}

pub fn redo() {
  let_go()
  @history.redo(edit @plan)
}

pub fn start_over() { adopt(Plan(@plan.animal)) }

pub fn remove(index: Size) {
  var changed = copy @plan
  changed.remove(index)
  adopt(changed)
}

pub fn set_pull(index: Size, pull: Pull) {
  var changed = copy @plan
  changed.set_pull(index, pull)
  adopt(changed)
}

pub fn pick_up(chosen: Tool) {
  let_go()
  @tool = chosen
}

// Forgets the gesture, and leaves the plan as it was.
pub fn let_go() {
  @grip = none
  @cursor = none
  @complaint = none
}

pub fn hide_cursor() { @cursor = none }

pub fn press(point: Point) {
  @complaint = none
  if @grip is none { begin(bead_for(point, @tool.kind, @plan)) }
  point_at(point)
}

pub fn point_at(point: Point) {
  if @grip is none and not is_near_loop(point) {
    @cursor = none
  } else {
    aim(bead_for(point, @tool.kind, @plan))
  }
}

// A tap on the loop with the thread fixes one end, and waits for a second tap.
pub fn release(point: Point) {
  held = @grip else return
  if held.is_tap() and (held.is_waiting or not is_near_loop(point)) {
    let_go()
  } else if held.is_tap() and @tool == :thread {
    @grip = Grip { ..held, is_waiting: true }
  } else {
    finish()
  }
}

fn begin(bead: Bead) {
  match @tool {
    :thread if @plan.ties_left() == 0 => complain(:out_of_ties)
    :ice if @plan.chills_left() == 0 => complain(:out_of_chills)
    else => @grip = Grip { kind: @tool.kind, from: bead, to: bead }
  }
}

fn aim(bead: Bead) {
  @cursor = bead
  if edit @grip is some(held) { held.to = bead }
}

fn finish() {
  held = @grip.take() else return
  mark = held.mark() else {
    @complaint = "Those knots are too close together. Tie across a little more sugar."
    return
  }

  var changed = copy @plan
  changed.add(mark) catch refusal { return complain(refusal) }
  adopt(changed)
}

fn complain(refusal: Refusal) {
  @complaint = match refusal {
    :out_of_ties => "All {@plan.animal.ties_allowed} threads are tied. Move one, or cut one."
    :out_of_chills => "Only {chills_allowed} stretches can be cooled. Move one, or warm one."
    :already_there => "You've already done that very stretch."
  }
}
