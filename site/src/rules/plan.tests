import ./helpers { chill, plan_of, tie }

test "a swan takes four ties, and a fifth only once one has been cut" {
  var plan = Plan(:swan)
  for start in [0, 20, 40, 80] { plan.add(tie(start, 10)) }
  expect plan.add(tie(60, 10)) fails Refusal.out_of_ties
  plan.remove(1)
  plan.add(tie(60, 10))
  expect plan.marks == [tie(0, 10), tie(40, 10), tie(80, 10), tie(60, 10)]
}

test "cooled stretches have their own allowance" {
  var plan = Plan(:horse)
  for start in [0, 20, 40] { plan.add(chill(start, 4)) }
  expect plan.add(chill(60, 4)) fails Refusal.out_of_chills
  expect plan.ties_left() == 7
}

test "the same two beads can't be tied twice, but a tied stretch can be cooled" {
  var plan = Plan(:horse)
  plan.add(tie(5, 8))
  expect plan.add(tie(5, 8, pull: :tight)) fails Refusal.already_there
  plan.add(chill(5, 8))
  plan.add(tie(6, 8))
  plan.move(2, Stretch { start: 5, span: 8 })
  expect plan.marks == [tie(5, 8), chill(5, 8), tie(6, 8)]
}

test "two opposite beads can't be tied twice, by drawing the other way or by moving a tie" {
  var plan = Plan(:horse)
  plan.add(tie(30, 60))
  expect plan.add(tie(90, 60)) fails Refusal.already_there
  plan.add(tie(89, 60))
  plan.move(1, Stretch { start: 90, span: 60 })
  expect plan.marks == [tie(30, 60), tie(89, 60)]
}

test "a tie that's slid half way round isn't its own twin" {
  var plan = Plan(:horse)
  plan.add(tie(30, 60))
  plan.move(0, Stretch { start: 90, span: 60 })
  expect plan.marks == [tie(90, 60)]
}

test "a mark isn't moved to a stretch that it can't span" {
  var plan = Plan(:horse)
  plan.add(tie(5, 8))
  plan.add(chill(30, 4))
  plan.move(0, Stretch { start: 5, span: 4 })
  plan.move(1, Stretch { start: 30, span: 11 })
  expect plan.marks == [tie(5, 8), chill(30, 4)]
  plan.move(0, Stretch { start: 6, span: 5 })
  plan.move(1, Stretch { start: 31, span: 10 })
  expect plan.marks == [tie(6, 5), chill(31, 10)]
}

test "only a tie has a pull" {
  var plan = Plan(:horse)
  plan.add(tie(5, 8))
  plan.add(chill(30, 4))
  for index in 0..2 { plan.set_pull(index, :tight) }
  expect plan.marks == [tie(5, 8, pull: :tight), chill(30, 4)]
}

test "a split leaves the first half in the limb's place, and puts the second last" {
  (limb, first, second) = each(
    (tie(12, 10), tie(12, 5), tie(17, 5)),
    (tie(71, 23, pull: :tight), tie(71, 12, pull: :tight), tie(83, 11, pull: :tight)),
    (tie(110, 26, pull: :slack), tie(110, 13, pull: :slack), tie(3, 13, pull: :slack)),
    (tie(100, 40), tie(100, 20), tie(0, 20)),
  )

  var plan = plan_of([tie(30, 60), limb, chill(43, 10)])
  plan.split(1)
  expect plan.marks == [tie(30, 60), first, chill(43, 10), second]
}

test "a limb of fewer than ten edges isn't split" {
  limb = tie(40, each(5..10))
  var plan = plan_of([limb])
  expect plan.split(0) fails SplitRefusal.too_narrow
  expect plan.marks == [limb]
}

test "a split can take the last thread, but no more, and a narrow limb is still too narrow" {
  var plan = plan_of([tie(0, 20), tie(40, 20), tie(80, 9)], animal: :swan)
  plan.split(0)
  expect plan.split(1) fails SplitRefusal.out_of_ties
  expect plan.split(2) fails SplitRefusal.too_narrow
  expect plan.marks == [tie(0, 10), tie(40, 20), tie(80, 9), tie(10, 10)]
}

test "a limb isn't split if either half is already tied, though it may be cooled" {
  start = each(36, 46)
  marks = [tie(36, 20), tie(start, 10, pull: :tight)]
  var tied = plan_of(marks), cooled = plan_of([tie(36, 20), chill(start, 10)])
  expect tied.split(0) fails SplitRefusal.half_is_tied
  expect tied.marks == marks
  cooled.split(0)
  expect cooled.marks == [tie(36, 10), chill(start, 10), tie(46, 10)]
}

expect tie(0, 40).is_limb() and not tie(0, 41).is_limb() and not chill(0, 5).is_limb()
