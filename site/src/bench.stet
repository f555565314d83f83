// What's on the workbench: the plan that the player is making, what's aside, and their history.
import extra/undo
import ./cupboard
import ./hand
import ./master
import ./rules/animal { Animal }
import ./rules/plan { Plan, Pull }
import ./rules/ring { Stretch }
import ./rules/work { Work }

// What an edit does to the choice of a mark. An edit that removes any mark has to drop it, since
// the hand knows marks by their positions.
pub type Choice = kept | dropped

pub var work = cupboard.kept.work(cupboard.kept.latest_animal())
pub var history = undo.History<Work>.new()

pub live plan = @work.plan

pub fn choose(animal: Animal) {
  hand.forget_gesture_and_choice()
  if animal == @plan.animal { return }

  // This comes first, since a save also picks up whatever other tabs have saved.
  cupboard.turn_to(animal)
  lay_out(cupboard.kept.work(animal))
  @history.clear()
}

// This is for the player's edits. It sets nothing aside, so other threads go through `borrow`.
pub fn adopt(changed: Plan, choice: Choice) {
  match choice {
    :kept => hand.forget_gesture()
    :dropped => hand.forget_gesture_and_choice()
  }

  step_to(@work.with_plan(changed))
}

// Returns false if that would drop earlier threads other than those that were given up.
pub fn borrow(taken: Plan, is_from_link: Bool, given_up: Plan?) -> Bool {
  hand.forget_gesture_and_choice()
  var changed = copy @work
  if not changed.borrow(taken, is_from_link, given_up) { return false }
  step_to(changed)
  true
}

pub fn swap() {
  hand.forget_gesture_and_choice()
  var changed = copy @work
  changed.swap()
  step_to(changed)
}

// Makes an edit, a borrowing or a swap one step to undo, unless it changes nothing.
fn step_to(changed: Work) {
  if changed == @work { return }
  @history.record(@work)
  save(changed)
}

pub fn take_back() {
  hand.forget_gesture_and_choice()
  var changed = copy @work
  if @history.undo(edit changed) { save(changed) }
}

pub fn redo() {
  hand.forget_gesture_and_choice()
  var changed = copy @work
  if @history.redo(edit changed) { save(changed) }
}

// A tab that was frozen may have missed another's threads, and then those win.
fn save(changed: Work) {
  shown = copy @work
  lay_out(changed)
  cupboard.revise(shown, changed)
  catch_up()
}

// Takes up the threads that another tab has saved. The history goes, or Undo would erase them.
pub fn catch_up() {
  saved = cupboard.kept.work(@plan.animal)
  if saved == @work { return }
  hand.forget_gesture_and_choice()
  lay_out(saved)
  @history.clear()
}

// Nothing else sets the work, so no tip outlasts the threads that it's for.
fn lay_out(changed: Work) {
  @work = changed
  master.notice(changed)
}

pub fn start_over() { adopt(Plan(@plan.animal), choice: :dropped) }

pub fn remove(index: Size) {
  var changed = copy @plan
  changed.remove(index)
  adopt(changed, choice: :dropped)
}

pub fn move(index: Size, stretch: Stretch) {
  var changed = copy @plan
  changed.move(index, stretch)
  adopt(changed, choice: :kept)
}

// The first half takes the limb's place in the list, so it stays chosen.
pub fn split(index: Size) {
  var changed = copy @plan
  changed.split(index)
  adopt(changed, choice: :kept)
}

pub fn set_pull(index: Size, pull: Pull) {
  var changed = copy @plan
  changed.set_pull(index, pull)
  adopt(changed, choice: :kept)
}
