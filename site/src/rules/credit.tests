import ./helpers { plan_of, tie }

const bare = Plan(:horse)
const masters = recipe.masters(:horse)
const mine = plan_of([tie(12, 10)])
const friends = plan_of([tie(55, 10), tie(10, 60)])

fn maker_on_loop(plan: Plan, work: Work) -> Maker { Credit.of(plan, :loop, work).maker }

test "the master's marks are his, even if they came in a link" {
  var work = Work(bare, bare, friends)
  expect maker_on_loop(friends, work) == :friend
  expect work.borrow(masters, true, none)
  expect [masters, friends, bare].map(plan => maker_on_loop(plan, work))
    == [:master, :player, :player]
}

fn byline_of(plan: Plan, source: Source) -> Text {
  Credit.of(plan, source, Work(mine, bare, friends)).byline()
}

test byline_of {
  bare, :loop      => "Your piece"
  mine, :loop      => "Your piece"
  friends, :loop   => "A friend's piece"
  masters, :loop   => "The old master's piece"
  mine, :shelf     => "Your best piece"
  friends, :shelf  => "Your best piece"
  masters, :shelf  => "Your best piece"
  masters, :master => "The old master's piece"
  bare, :link      => "A friend's piece"
  mine, :link      => "A friend's piece"
  friends, :link   => "A friend's piece"
  masters, :link   => "The old master's piece"
}
