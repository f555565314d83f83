import vectors { vec2 }

test "the whole skin can swell" {
  var skin = Skin.limp()
  doubled = limp.points.map(point => Corner.near(point * 2.0))
  skin.move_toward(doubled, [])
  expect skin.corners == doubled
}

test "a bead that would go through the far side stays, and the others move" {
  var skin = Skin.limp()
  var proposed = copy skin.corners
  proposed[30] = Corner.near(vec2(0.0, -200.0))
  proposed[0] = Corner.near(vec2(200.0, 0.0))
  skin.move_toward(proposed, [])
  expect skin.corners[30] == Skin.limp().corners[30]
  expect skin.corners[0] == proposed[0]
}

test "a stiff stretch stays as a whole if one of its beads has to, and another still moves" {
  var skin = Skin.limp()
  var proposed = limp.points.map(point => Corner.near(point * 1.01))
  proposed[30] = Corner.near(vec2(0.0, -200.0))
  skin.move_toward(proposed, [Stretch { start: 28, span: 8 }, Stretch { start: 115, span: 10 }])
  expect skin.corners[28..37] == Skin.limp().corners[28..37]
  expect skin.corners[37..60] == proposed[37..60] and skin.corners[..28] == proposed[..28]
}

test "the loop can't be pinched into two" {
  var skin = Skin.limp()
  var proposed = copy skin.corners
  proposed[30] = proposed[90]
  skin.move_toward(proposed, [])
  expect skin == Skin.limp()
}

test "an edge can't fold back along its neighbor, or shrink to a point" {
  var skin = Skin.limp()
  var proposed = copy skin.corners
  proposed[31] = proposed[each(29, 30)]
  skin.move_toward(proposed, [])
  expect skin == Skin.limp()
}

test "any proposal is settled, however wild" (moves: List<(Bead, Corner)>, stiff: List<Stretch>) {
  var skin = Skin.limp()
  var proposed = copy skin.corners
  for (bead, corner) in moves { proposed[bead] = corner }
  skin.move_toward(proposed, stiff)
  expect find_clash(skin.corners) is none
}
