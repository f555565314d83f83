import ./helpers { chill, plan_of, tie }
import ./plan { Pull }

fn hoop_ends(anatomy: Anatomy) -> List<(Int, Int)> {
  anatomy.hoops.map(hoop => (Int(hoop.thread.from), Int(hoop.thread.to)))
}

test "a short tie pinches off the edges between its ends, unless they're cooled" {
  anatomy = Anatomy.of(plan_of([tie(10, 6), chill(14, 3)]))
  expect anatomy.edges[9..18]
    == [:free, :pinched, :pinched, :pinched, :pinched, :cold, :cold, :cold, :free]
  expect anatomy.trunk[9..13] == [9, 10, 16, 17]
  expect hoop_ends(anatomy) == [(11, 15), (12, 14)]
}

test "cooled stretches that overlap or touch set into one, even where the numbers start again" {
  expect Anatomy.of(plan_of([chill(116, 6), chill(0, 4), chill(4, 3)])).chills
    == [Stretch { start: 116, span: 11 }]
  expect Anatomy.of(plan_of([chill(15, 2), chill(10, 4), chill(11, 2)])).chills
    == [Stretch { start: 10, span: 4 }, Stretch { start: 15, span: 2 }]
}

test "a tie across the middle is only a thread" {
  anatomy = Anatomy.of(plan_of([tie(30, 60, pull: :tight)]))
  expect anatomy.hoops.is_empty() and anatomy.edges.all(sugar => sugar == :free)
  gap = (limp.points[90] - limp.points[30]).length()
  expect anatomy.ties[0].at(0.0) == Thread { from: 30, to: 90, length: gap }
  expect anatomy.ties[0].at(1.0).length.is_near(gap * 0.62, 1e-9)
}

test "every tie that can be drawn has a thread of its pull's share of the gap" {
  (pull, share) = each((Pull.slack, 1.3), (Pull.snug, 0.92), (Pull.tight, 0.62))
  for start in 0..120 {
    for span in 5..=60 {
      mark = tie(start, span, pull: pull)
      gap = (limp.points[start] - limp.points[(start + span) % 120]).length()
      cinch = tie_of(mark)
      expect cinch.at(1.0).length.is_near(gap * share, 1e-9)

      // The narrowest hoop of its limb is still well over the least that a Thread may be.
      expect cinch.thread.length * (1.0 - taper) > 10.0 and cinch.first_length >= gap
    }
  }
}

test "a neck's hoops skip the muzzle that grows out of it" {
  anatomy = Anatomy.of(plan_of([tie(60, 12), tie(62, 5)]))
  expect hoop_ends(anatomy) == [(61, 71), (62, 70), (67, 69), (63, 66), (64, 65)]
}
