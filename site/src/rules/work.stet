// The threads that a player has for one animal, and what borrowing and swapping do to them.
import ./plan { Plan, have_same_marks }
import ./recipe

// `plan` is on the loop, `aside` is the player's earlier threads, and `friends` is what was last
// taken from a link. Where there's no such thing, that plan is bare.
pub type Work { pub readonly plan: Plan, pub readonly aside: Plan, pub readonly friends: Plan }
  claim @aside.animal == @plan.animal and @friends.animal == @plan.animal

pub fn Work.new(plan: Plan, aside: Plan, friends: Plan) -> Work {
  require aside.animal == plan.animal and friends.animal == plan.animal

  Work { plan, aside, friends }
}

pub fn Work.with_plan(self, plan: Plan) -> Work {
  require plan.animal == @plan.animal
  claim result.plan == plan and result.aside == @aside and result.friends == @friends

  Work { ..self, plan }
}

pub fn Work.is_borrowed(self, plan: Plan) -> Bool {
  claim result
    == (not plan.marks.is_empty()
      and (have_same_marks(plan, recipe.masters(@plan.animal)) or have_same_marks(plan, @friends)))

  not plan.is_bare() and (plan.is_like(recipe.masters(@plan.animal)) or plan.is_like(@friends))
}

// Whether the two have the same loop, and count the same marks as borrowed. What's aside may
// differ.
pub fn Work.gets_same_tip_as(self, other: Work) -> Bool {
  @plan == other.plan and @friends.is_like(other.friends)
}

fn Work.has_own_on_loop(self) -> Bool { not @plan.is_bare() and not @is_borrowed(@plan) }

// Whether the player has these marks as their own, on the loop or aside.
spec fn holds_own(work: Work, marks: Plan) -> Bool {
  not marks.is_bare()
    and not work.is_borrowed(marks)
    and (marks.is_like(work.plan) or marks.is_like(work.aside))
}

// The earlier threads that starting from these would drop, which the player has to be asked about.
pub fn Work.dropped_by(self, taken: Plan) -> Plan? {
  is_replaced = @has_own_on_loop() and not taken.is_like(@plan)
  is_kept = @aside.is_like(@plan) or @aside.is_like(taken)
  if is_replaced and not is_kept and not @aside.is_bare() { @aside } else { none }
}

// Puts someone's threads on the loop. `given_up` is what the player has agreed to lose, and if
// anything else would be dropped, this does nothing and returns false.
pub fn Work.borrow(edit self, taken: Plan, is_from_link: Bool, given_up: Plan?) -> Bool {
  require taken.animal == @plan.animal
  spec before = old self
  claim result == (before.dropped_by(taken) is none or before.dropped_by(taken) == given_up)
  claim if result { @plan == taken } else { identical(self, before) }
  spec sets_aside = result and holds_own(before, before.plan) and not taken.is_like(before.plan)
  claim @aside == if sets_aside { before.plan } else { before.aside }

  // A link's marks count as borrowed from now on, unless the player already had them.
  claim if result and is_from_link and not taken.is_bare() and not taken.is_like(before.aside) {
    @is_borrowed(taken) != holds_own(before, taken)
  }

  claim @friends == before.friends or (is_from_link and @friends == taken)

  // The player's own threads are neither lost nor made someone else's, unless they were given up.
  claim every marks in [before.plan, before.aside] {
    if holds_own(before, marks) { holds_own(self, marks) or given_up == marks }
  }

  if @dropped_by(taken) is some(dropped) and given_up != dropped { return false }
  is_own = @has_own_on_loop()
  repeats_own = taken.is_bare() or taken.is_like(@aside) or (is_own and taken.is_like(@plan))
  if is_own and not taken.is_like(@plan) { @aside = @plan }
  if is_from_link and not repeats_own { @friends = taken }
  @plan = taken
  true
}

pub fn Work.can_swap(self) -> Bool { not @aside.is_bare() and not @aside.is_like(@plan) }

// Does nothing unless there's something else aside.
pub fn Work.swap(edit self) {
  spec before = old self
  claim if before.can_swap() { @plan == before.aside } else { identical(self, before) }
  claim if before.can_swap() {
    if holds_own(before, before.plan) { @aside == before.plan } else { @aside.is_bare() }
  }

  claim @friends == before.friends

  // None of the player's own threads are lost.
  claim every marks in [before.plan, before.aside] {
    if holds_own(before, marks) { holds_own(self, marks) }
  }

  if not @can_swap() { return }
  put_by = if @has_own_on_loop() { copy @plan } else { Plan(@plan.animal) }
  @plan = replace(edit @aside, put_by)
}
