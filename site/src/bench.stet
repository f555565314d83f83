// What's on the workbench: the plan that the player is making, and its history.
import extra/undo
import ./cupboard
import ./hand
import ./rules/animal { Animal }
import ./rules/plan { Plan, Pull }
import ./rules/ring { Stretch }

pub var plan = cupboard.kept.draft(cupboard.kept.latest_animal())
pub var history = undo.History<Plan>.new()

pub fn choose(animal: Animal) {
  hand.empty()
  if animal == @plan.animal { return }

  // This comes first, since a save also picks up whatever other tabs have saved.
  cupboard.turn_to(animal)
  @plan = cupboard.kept.draft(animal)
  @history.clear()
}

// Every change to the plan comes through here, so each is one step to undo.
pub fn adopt(changed: Plan) {
  if changed.marks.size == @plan.marks.size { hand.let_go() } else { hand.empty() }
  if changed == @plan { return }
  @history.record(@plan)
  keep(changed)
}

pub fn take_back() {
  hand.empty()
  var changed = copy @plan
  if @history.undo(edit changed) { keep(changed) }
}

pub fn redo() {
  hand.empty()
  var changed = copy @plan
  if @history.redo(edit changed) { keep(changed) }
}

// A tab that was frozen may have missed another's threads, and then those win.
fn keep(changed: Plan) {
  shown = replace(edit @plan, changed)
  cupboard.revise(shown, changed)
  catch_up()
}

// Takes up the threads that another tab has saved. The history goes, or Undo would erase them.
pub fn catch_up() {
  saved = cupboard.kept.draft(@plan.animal)
  if saved == @plan { return }
  hand.empty()
  @plan = saved
  @history.clear()
}

pub fn start_over() { adopt(Plan(@plan.animal)) }

pub fn remove(index: Size) {
  var changed = copy @plan
  changed.remove(index)
  adopt(changed)
}

pub fn move(index: Size, stretch: Stretch) {
  var changed = copy @plan
  changed.move(index, stretch)
  adopt(changed)
}

pub fn set_pull(index: Size, pull: Pull) {
  var changed = copy @plan
  changed.set_pull(index, pull)
  adopt(changed)
}
