// Which touches on the picture scroll the page, and which work on the loop.
import test_tabs { BrowserTab, wait }
import vectors { vec2 }
import ./helpers { ends, ice, likeness, open_touch_screen, pixel_of, scrolled, stage }
import ./rules/helpers as marks { chill }
import ./rules/lie { tag_of }
import ./rules/limp
import ./rules/outline { Point }

with test_tabs

// This goes from one of the canvas's pixels to another, and gives how far the page scrolled.
fn swipe(tab: BrowserTab, from: Point, to: Point) -> F64 {
  tab.finger_down(stage, from.x, from.y)
  before = scrolled(tab)
  if to != from { tab.finger_move(stage, to.x, to.y) }
  tab.finger_up()
  wait(600ms)
  scrolled(tab) - before
}

fn at_bead(tab: BrowserTab, bead: Int) -> Point { pixel_of(tab, limp.points[bead]) }

fn tap_bead(tab: BrowserTab, bead: Int) { _ = swipe(tab, at_bead(tab, bead), at_bead(tab, bead)) }

fn scroll_to_top(tab: BrowserTab) {
  tab.scroll_by(stage, 0.0, -2000.0)
  wait(1s)
  expect scrolled(tab) == 0.0
}

test "a swipe from below the loop or over a piece scrolls, and a drag across the loop ties" {
  tab = open_touch_screen(390, 664)
  box = tab.bounding_box(stage)
  (middle, top) = (vec2(box.width, box.height) / 2.0, vec2(box.width / 2.0, 30.0))
  distance = swipe(tab, vec2(middle.x, box.height - 20.0), top)
  expect ends(tab) == [] and tab.is_disabled("Undo") and distance > 100.0

  scroll_to_top(tab)
  expect swipe(tab, at_bead(tab, 30), at_bead(tab, 90)) == 0.0 and ends(tab) == ["30 to 90"]

  tab.tap("Blow")
  expect likeness(tab).size == 1 and swipe(tab, middle, top) > 100.0
}

test "a finger drags a number that lies outside the loop, and the page doesn't scroll" {
  tab = open_touch_screen(390, 664)
  tab.tap(ice)
  scroll_to_top(tab)
  tap_bead(tab, 100)
  expect ends(tab) == ["98 to 102"]
  (from, to) = (pixel_of(tab, tag_of(chill(98, 4))), pixel_of(tab, tag_of(chill(108, 4))))
  expect swipe(tab, from, to) == 0.0 and ends(tab) == ["108 to 112"]
}
