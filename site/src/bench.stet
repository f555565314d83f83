// What's on the workbench: the plan that the player is making, and its history.
import extra/undo
import ./cupboard
import ./hand
import ./rules/animal { Animal }
import ./rules/plan { Plan, Pull }
import ./rules/ring { Stretch }

pub var plan = cupboard.kept.draft(cupboard.kept.latest_animal())
pub var history = undo.History<Plan>.new()

pub fn choose(animal: Animal) {
  hand.empty()
  if animal == @plan.animal { return }

  // This comes first, since a save also picks up whatever other tabs have saved.
  cupboard.turn_to(animal)
  @plan = cupboard.kept.draft(animal)
  @history.clear()
}

// Every change to the plan comes through here, so each is one step to undo.
pub fn adopt(changed: Plan) {
  if changed.marks.size == @plan.marks.size { hand.let_go() } else { hand.empty() }
  if changed == @plan { return }
  @history.record(replace(edit @plan, changed))
  cupboard.keep_draft(@plan)
}

pub fn take_back() {
  hand.empty()
  if @history.undo(edit @plan) { cupboard.keep_draft(@plan) }
}

pub fn redo() {
  hand.empty()
  if @history.redo(edit @plan) { cupboard.keep_draft(@plan) }
}

pub fn start_over() { adopt(Plan(@plan.animal)) }

pub fn remove(index: Size) {
  var changed = copy @plan
  changed.remove(index)
  adopt(changed)
}

pub fn move(index: Size, stretch: Stretch) {
  var changed = copy @plan
  changed.move(index, stretch)
  adopt(changed)
}

pub fn set_pull(index: Size, pull: Pull) {
  var changed = copy @plan
  changed.set_pull(index, pull)
  adopt(changed)
}
