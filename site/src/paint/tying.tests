import test_tabs { BrowserTab }
import ../helpers { open_still, paint_at }
import ../rules/show { Show }

with test_tabs

// How many of some places just above the horse's back are amber. A ball's outline passes there.
fn dashes_over_back(tab: BrowserTab) -> Int {
  var ball = Show(Plan(:horse))
  ball.skip_to_end()
  ball.points()[86..98].count(point => paint_at(tab, point) == :amber)
}

test "the last try is drawn in dashes where it was blown" {
  tab = open_still()
  expect dashes_over_back(tab) == 0
  tab.click("Blow")
  tab.click("Back to my threads")
  expect dashes_over_back(tab) >= 3
}
