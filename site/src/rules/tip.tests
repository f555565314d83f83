import ./helpers { chill, plan_of, tie }
import ./recipe

fn fresh(plan: Plan) -> Work { Work(plan, Plan(plan.animal), Plan(plan.animal)) }

fn tip_for(work: Work) -> Tip? {
  var weighing = Weighing(work)
  while not weighing.is_done() { weighing.advance() }
  weighing.tip()
}

// Takes the tip, and returns what it said.
fn follow(edit work: Work) -> (Change, Int, Int) {
  tip = tip_for(work) else panic("there's no tip")
  work = work.with_plan(tip.plan_for(work) else panic("the tip is for other threads"))
  (tip.change, tip.to_beat, tip.piece.likeness())
}

const five_ties = [tie(3, 9), tie(14, 10), tie(36, 11), tie(47, 9), tie(62, 22)]

test "a tip can change a pull, and the next can add a plain tie" {
  set_time_limit(2m)
  var work = fresh(plan_of(five_ties + [tie(106, 12)]))
  expect follow(edit work) == (:adjust(5, :pull(:slack)), 64, 69)
  expect follow(edit work) == (:add(tie(80, 10)), 69, 71)
}

test "tips can cool, slide and cut, and of two equal slides he gives the earlier" {
  set_time_limit(2m)
  var work =
    fresh(plan_of([tie(12, 10), tie(23, 8), tie(34, 10), tie(46, 10), tie(62, 22), tie(108, 10)]))
  expect follow(edit work) == (:add(chill(67, 7)), 53, 62)
  expect Change.adjust(1, :slide(-2)).made_to(work.plan).map(plan => blow(plan).likeness()) == 66
  expect follow(edit work) == (:adjust(0, :slide(2)), 62, 66)
  expect follow(edit work) == (:adjust(4, :slide(2)), 66, 67)
  expect follow(edit work) == (:adjust(1, :remove), 67, 70)
}

test "one of his own marks comes before a plain tie that does as well" {
  var work = fresh(Plan(:goldfish))
  expect blow(plan_of([tie(5, 10)], animal: :goldfish)).likeness() == 70
  expect follow(edit work) == (:add(tie(105, 13)), 67, 70)
}

test "he has no tip if nothing beats the loop" {
  set_time_limit(2m)
  ties = [tie(10, 5), tie(20, 5), tie(30, 5)]
  var work = fresh(plan_of(ties, animal: :swan))
  expect follow(edit work) == (:add(tie(70, 10)), 58, 63)
  expect tip_for(fresh(plan_of(ties + [tie(40, 5)], animal: :swan))) is none
}

test "he improves on his own horse, and never leads back to it" {
  set_time_limit(2m)
  var plan = recipe.masters(:horse)
  var work = fresh(plan)
  expect follow(edit work) == (:adjust(6, :slide(1)), 81, 82)
  plan.set_pull(0, :snug)
  work = fresh(plan)
  expect follow(edit work) == (:adjust(0, :slide(-1)), 79, 80)
}

test "he never leads back to a friend's marks" {
  set_time_limit(2m)
  friends = plan_of(five_ties + [tie(106, 12, pull: :slack)])
  var work = Work(plan_of(five_ties + [tie(106, 12)]), Plan(:horse), friends)
  expect follow(edit work) == (:adjust(0, :pull(:slack)), 64, 68)
}

test "a tip is only for the loop and the borrowed marks that he saw, whatever is aside" {
  (bare, other) = (Plan(:horse), plan_of([tie(5, 10)]))
  tip = tip_for(fresh(bare)) else panic("there's no tip")
  expect tip.plan_for(Work(bare, other, bare)) == tip.piece.plan
  for work in [fresh(other), fresh(Plan(:swan)), Work(bare, bare, other)] {
    expect tip.plan_for(work) is none
  }
}
