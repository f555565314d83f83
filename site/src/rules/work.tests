import ./helpers { chill, plan_of, tie }

const bare = Plan(:horse)
const masters = recipe.masters(:horse)
const mine = plan_of([tie(12, 10), tie(30, 60), chill(3, 4)])
const mine_backward = plan_of([chill(3, 4), tie(90, 60), tie(12, 10)])
const earlier = plan_of([tie(25, 10)])
const friends = plan_of([tie(55, 10), tie(10, 60)])

fn after_link(take work: Work, taken: Plan, given_up: Plan? = none) -> Work {
  expect work.borrow(taken, true, given_up)
  work
}

test "the master's marks and the last link's are borrowed, in any order or direction" {
  work = Work(bare, bare, friends)
  expect work.is_borrowed(plan_of(masters.marks.reversed()))
  expect work.is_borrowed(plan_of([tie(70, 60), tie(55, 10)]))
  expect not work.is_borrowed(plan_of([tie(55, 10, pull: :tight), tie(10, 60)]))
  expect not work.is_borrowed(plan_of(masters.marks[1..]))
  expect not Work(bare, bare, bare).is_borrowed(bare)
}

test "a bare loop or borrowed marks leave what's aside alone" {
  work = Work(each(bare, masters, friends), earlier, friends)
  expect after_link(work, mine) == Work(mine, earlier, mine)
}

test "a link that repeats the loop changes neither what's aside nor what's borrowed" {
  expect after_link(Work(mine, earlier, friends), mine_backward)
    == Work(mine_backward, earlier, friends)
}

test "a link that repeats what's aside brings it back as my own, and there's nothing to ask" {
  expect after_link(Work(earlier, mine, friends), mine_backward)
    == Work(mine_backward, earlier, friends)
}

test "a bare link sets my threads aside, and the last link's marks stay borrowed" {
  expect after_link(Work(mine, bare, friends), bare) == Work(bare, mine, friends)
}

test "there's nothing to ask if the loop and what's aside are the same marks" {
  work = Work(mine, mine_backward, bare)
  expect not work.can_swap() and after_link(work, friends) == Work(friends, mine, friends)
}

test "earlier threads are dropped only if they're the very ones that were given up" {
  var work = Work(mine, earlier, bare)
  expect work.dropped_by(masters) == earlier
  expect not work.borrow(masters, false, each(none, some(friends)))
  expect work == Work(mine, earlier, bare)
  expect work.borrow(masters, false, earlier) and work == Work(masters, mine, bare)
}

test "a swap leaves the loop's marks aside only if they're my own" {
  (on_loop, left) = each((mine, mine), (bare, bare), (masters, bare), (friends, bare))
  var work = Work(on_loop, earlier, friends)
  work.swap()
  expect work == Work(earlier, left, friends)
}
