import ./helpers { chill, tie }

test "a swan takes four ties, and a fifth only once one has been cut" {
  var plan = Plan(:swan)
  for start in [0, 20, 40, 80] { plan.add(tie(start, 10)) }
  expect plan.add(tie(60, 10)) fails Refusal.out_of_ties
  plan.remove(1)
  plan.add(tie(60, 10))
  expect plan.marks == [tie(0, 10), tie(40, 10), tie(80, 10), tie(60, 10)]
}

test "cooled stretches have their own allowance" {
  var plan = Plan(:horse)
  for start in [0, 20, 40] { plan.add(chill(start, 4)) }
  expect plan.add(chill(60, 4)) fails Refusal.out_of_chills
  expect plan.ties_left() == 7
}

test "the same two beads can't be tied twice, but a tied stretch can be cooled" {
  var plan = Plan(:horse)
  plan.add(tie(5, 8))
  expect plan.add(tie(5, 8, pull: :tight)) fails Refusal.already_there
  plan.add(chill(5, 8))
  plan.add(tie(6, 8))
  plan.move(2, Stretch { start: 5, span: 8 })
  expect plan.marks == [tie(5, 8), chill(5, 8), tie(6, 8)]
}

test "two opposite beads can't be tied twice, by drawing the other way or by moving a tie" {
  var plan = Plan(:horse)
  plan.add(tie(30, 60))
  expect plan.add(tie(90, 60)) fails Refusal.already_there
  plan.add(tie(89, 60))
  plan.move(1, Stretch { start: 90, span: 60 })
  expect plan.marks == [tie(30, 60), tie(89, 60)]
}

test "a tie that's slid half way round isn't its own twin" {
  var plan = Plan(:horse)
  plan.add(tie(30, 60))
  plan.move(0, Stretch { start: 90, span: 60 })
  expect plan.marks == [tie(90, 60)]
}

test "a mark isn't moved to a stretch that it can't span" {
  var plan = Plan(:horse)
  plan.add(tie(5, 8))
  plan.add(chill(30, 4))
  plan.move(0, Stretch { start: 5, span: 4 })
  plan.move(1, Stretch { start: 30, span: 11 })
  expect plan.marks == [tie(5, 8), chill(30, 4)]
  plan.move(0, Stretch { start: 6, span: 5 })
  plan.move(1, Stretch { start: 31, span: 10 })
  expect plan.marks == [tie(6, 5), chill(31, 10)]
}

test "only a tie has a pull" {
  var plan = Plan(:horse)
  plan.add(tie(5, 8))
  plan.add(chill(30, 4))
  for index in 0..2 { plan.set_pull(index, :tight) }
  expect plan.marks == [tie(5, 8, pull: :tight), chill(30, 4)]
}

expect tie(0, 40).is_limb() and not tie(0, 41).is_limb() and not chill(0, 5).is_limb()
