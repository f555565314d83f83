import ./recipe

test "a slow screen, a fast one and one with no animation all blow the same piece" {
  var skipped = Show(recipe.masters(:horse))
  skipped.skip_to_end()
  rate = each(7.0, 144.0)
  var played = Show(recipe.masters(:horse))
  while not played.is_over() { played.advance(1.0 / rate) }
  expect played.piece is not none and played.piece == skipped.piece
}

test "a piece is judged before it goes on its stick, where it ends up still" {
  var played = Show(Plan(:swan))
  played.advance(2.0)
  expect played.piece is none
  played.advance(1.0)
  expect played.piece is not none and played.mounting() == 0.0
  played.skip_to_end()
  expect played.mounting() == 1.0 and played.sway() == 0.0
}
