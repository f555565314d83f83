expect Stretch.between(10, 25) == Stretch { start: 10, span: 15 }
expect Stretch.between(25, 10) == Stretch { start: 10, span: 15 }
expect Stretch.between(7, 7) == Stretch { start: 7, span: 0 }

test "a stretch can run past the place where the numbers start again" {
  stretch = Stretch.between(2, 118)
  expect stretch.beads() == [118, 119, 0, 1, 2]
  expect stretch.middle() == 0
  expect stretch.beads().filter(bead => stretch.has_edge(bead)) == [118, 119, 0, 1]
  expect stretch.beads().filter(bead => stretch.surrounds(bead)) == [119, 0, 1]
}

test "widening keeps a stretch's middle, and narrowing undoes it" (stretch: Stretch) {
  expect stretch.wider().middle() == stretch.middle()
  expect stretch.wider().span == min(stretch.span + 1, 60)
  if stretch.span < 60 { expect stretch.wider().narrower() == stretch }
}
