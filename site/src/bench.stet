// What's on the workbench: the plan that the player is making, what's aside, and their history.
import extra/undo
import ./cupboard
import ./hand
import ./master
import ./rules/animal { Animal }
import ./rules/plan { Plan, Pull }
import ./rules/ring { Stretch }
import ./rules/work { Work }

pub var work = cupboard.kept.work(cupboard.kept.latest_animal())
pub var history = undo.History<Work>.new()

pub live plan = @work.plan

pub fn choose(animal: Animal) {
  hand.forget_gesture_and_choice()
  if animal == @plan.animal { return }

  // This comes first, since a save also picks up whatever other tabs have saved.
  cupboard.turn_to(animal)
  lay_out(cupboard.kept.work(animal))
  @history.clear()
}

// This is for the player's edits. It keeps nothing, so someone else's threads go through `borrow`.
pub fn adopt(changed: Plan) {
  if changed.marks.size == @plan.marks.size { hand.forget_gesture() } else { hand.forget_gesture_and_choice() }
  step_to(@work.with_plan(changed))
}

// Returns false if that would drop earlier threads other than those that were given up.
pub fn borrow(taken: Plan, is_from_link: Bool, given_up: Plan?) -> Bool {
  hand.forget_gesture_and_choice()
  var changed = copy @work
  if not changed.borrow(taken, is_from_link, given_up) { return false }
  step_to(changed)
  true
}

pub fn swap() {
  hand.forget_gesture_and_choice()
  var changed = copy @work
  changed.swap()
  step_to(changed)
}

// Every change to the work comes through here, so each is one step to undo.
fn step_to(changed: Work) {
  if changed == @work { return }
  @history.record(@work)
  keep(changed)
}

pub fn take_back() {
  hand.forget_gesture_and_choice()
  var changed = copy @work
  if @history.undo(edit changed) { keep(changed) }
}

pub fn redo() {
  hand.forget_gesture_and_choice()
  var changed = copy @work
  if @history.redo(edit changed) { keep(changed) }
}

// A tab that was frozen may have missed another's threads, and then those win.
fn keep(changed: Work) {
  shown = copy @work
  lay_out(changed)
  cupboard.revise(shown, changed)
  catch_up()
}

// Takes up the threads that another tab has saved. The history goes, or Undo would erase them.
pub fn catch_up() {
  saved = cupboard.kept.work(@plan.animal)
  if saved == @work { return }
  hand.forget_gesture_and_choice()
  lay_out(saved)
  @history.clear()
}

// Nothing else sets the work, so no tip outlasts the threads that it's for.
fn lay_out(changed: Work) {
  @work = changed
  master.notice(changed)
}

pub fn start_over() { adopt(Plan(@plan.animal)) }

pub fn remove(index: Size) {
  var changed = copy @plan
  changed.remove(index)
  adopt(changed)
}

pub fn move(index: Size, stretch: Stretch) {
  var changed = copy @plan
  changed.move(index, stretch)
  adopt(changed)
}

// No mark changes its number, so unlike other edits that add one, this keeps the choice.
pub fn split(index: Size) {
  var changed = copy @plan
  changed.split(index)
  hand.forget_gesture()
  step_to(@work.with_plan(changed))
}

pub fn set_pull(index: Size, pull: Pull) {
  var changed = copy @plan
  changed.set_pull(index, pull)
  adopt(changed)
}
