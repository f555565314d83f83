import ./animal { Animal }
import ./helpers { chill, crowded_plan, plan_of, tie }
import ./recipe
import ./show { Show }

fn fresh(plan: Plan) -> Work { Work(plan, Plan(plan.animal), Plan(plan.animal)) }

fn tip_for(work: Work) -> Tip? {
  var weighing = Weighing(work)
  while not weighing.is_done() { weighing.advance() }
  weighing.tip()
}

// Takes the tip, and returns what it said.
fn follow(edit work: Work) -> (Change, Int, Int) {
  tip = tip_for(work) else panic("there's no tip")
  work = work.with_plan(tip.plan_for(work) else panic("the tip is for other threads"))
  (tip.change, tip.to_beat, tip.piece.likeness())
}

const five_ties = [tie(3, 9), tie(14, 10), tie(36, 11), tie(47, 9), tie(62, 22)]

test "a tip can change a pull, and the next can add a plain tie" {
  set_time_limit(2m)
  var work = fresh(plan_of(five_ties + [tie(106, 12)]))
  expect follow(edit work) == (:adjust(5, :pull(:slack)), 64, 69)
  expect follow(edit work) == (:add(tie(80, 10)), 69, 71)
}

test "tips can cool, slide and cut, and of two equal slides he gives the earlier" {
  set_time_limit(2m)
  var work =
    fresh(plan_of([tie(12, 10), tie(23, 8), tie(34, 10), tie(46, 10), tie(62, 22), tie(108, 10)]))
  expect follow(edit work) == (:add(chill(67, 7)), 53, 62)
  expect Change.adjust(1, :slide(-2)).made_to(work.plan).map(plan => blow(plan).likeness()) == 66
  expect follow(edit work) == (:adjust(0, :slide(2)), 62, 66)
  expect follow(edit work) == (:adjust(4, :slide(2)), 66, 67)
  expect follow(edit work) == (:adjust(1, :remove), 67, 70)
}

test "one of his own marks comes before a plain tie that does as well" {
  var work = fresh(Plan(:goldfish))
  expect blow(plan_of([tie(5, 10)], animal: :goldfish)).likeness() == 70
  expect follow(edit work) == (:add(tie(105, 13)), 67, 70)
}

test "he has no tip if nothing beats the loop" {
  set_time_limit(2m)
  ties = [tie(10, 5), tie(20, 5), tie(30, 5)]
  var work = fresh(plan_of(ties, animal: :swan))
  expect follow(edit work) == (:add(tie(70, 10)), 58, 63)
  expect tip_for(fresh(plan_of(ties + [tie(40, 5)], animal: :swan))) is none
}

test "he improves on his own horse, and never leads back to it" {
  set_time_limit(2m)
  var plan = recipe.masters(:horse)
  var work = fresh(plan)
  expect follow(edit work) == (:adjust(6, :slide(1)), 81, 82)
  plan.set_pull(0, :snug)
  work = fresh(plan)
  expect follow(edit work) == (:adjust(0, :slide(-1)), 79, 80)
}

test "he never leads back to a friend's marks" {
  set_time_limit(2m)
  friends = plan_of(five_ties + [tie(106, 12, pull: :slack)])
  var work = Work(plan_of(five_ties + [tie(106, 12)]), Plan(:horse), friends)
  expect follow(edit work) == (:adjust(0, :pull(:slack)), 64, 68)
}

test "a tip is only for the loop and the borrowed marks that he saw, whatever is aside" {
  (bare, other) = (Plan(:horse), plan_of([tie(5, 10)]))
  tip = tip_for(fresh(bare)) else panic("there's no tip")
  expect tip.plan_for(Work(bare, other, bare)) == tip.piece.plan
  for work in [fresh(other), fresh(Plan(:swan)), Work(bare, bare, other)] {
    expect tip.plan_for(work) is none
  }
}

// A slow model of README.md's rules. A mark is the three parts of its recipe, and a figure is the
// verdict of a show.
type Written = (Text, Int, Int)

fn written_marks(plan: Plan) -> List<Written> {
  plan.marks.map(mark => {
    kind = if mark.kind is :tie(pull) { Text(pull.name) } else { "chill" }
    (kind, Int(mark.stretch.start), Int(mark.stretch.span))
  })
}

fn neighbors(plan: Plan) -> List<List<Written>> {
  marks = written_marks(plan)
  var found = List<List<Written>>()
  for index, (kind, start, span) in marks {
    var others = List<Written>()
    for pull in ["slack", "snug", "tight"] {
      if kind != "chill" and kind != pull { others.push((pull, start, span)) }
    }

    for steps in [1, -1, 2, -2] { others.push((kind, start + steps, span)) }
    others.push((kind, if span % 2 == 0 { start + 1 } else { start }, span - 1))
    others.push((kind, if span % 2 == 0 { start } else { start - 1 }, span + 1))
    for other in others { found.push(marks[..index] + [other] + marks[index + 1..]) }
    found.push(marks[..index] + marks[index + 1..])
  }

  for mark in written_marks(recipe.masters(plan.animal)) { found.push(marks + [mark]) }
  for start in 0..120 by 5 { found.push(marks + [(Text("snug"), Int(start), 10)]) }
  found
}

fn verdict_on(plan: Plan) -> Int {
  var show = Show(plan)
  show.skip_to_end()
  show.piece?.likeness() else panic("it hasn't set")
}

fn models_tip(work: Work) -> (Plan, Int, Int)? {
  own = verdict_on(work.plan)
  var highest = own, best: (Plan, Int, Int)? = none
  for marks in neighbors(work.plan) {
    text = marks.map(((kind, start, span)) => "{kind}.{start.floor_mod(120)}.{span}").join("-")
    plan = recipe.parse(work.plan.animal, text) else continue
    figure = verdict_on(plan)
    if figure > highest and not work.is_borrowed(plan) {
      highest = figure
      best = (plan, own, figure)
    }
  }

  best
}

test "his tip is the slow model's, on crowded loops, and again once that tip is a friend's" {
  set_time_limit(5m)
  seed = each(0..4)
  plan = plan_of(
    crowded_plan(seed).marks[2 * seed..],
    animal: [Animal.giraffe, :elephant, :swan, :rabbit][seed],
  )
  var work = fresh(plan)
  for _ in 0..2 {
    tip = tip_for(work) else panic("there's no tip")
    expect models_tip(work) == (tip.piece.plan, Int(tip.to_beat), Int(tip.piece.likeness()))
    work = Work(plan, Plan(plan.animal), tip.piece.plan)
  }
}
