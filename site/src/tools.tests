import test_tabs { BrowserTab, css, wait }
import vectors { vec2 }
import ./helpers {
  borrow_masters, drag_beads, ends, likeness, open_touch_screen, scrolled, swap_button, tie_mine,
}
import ./rules/outline { Point }

with test_tabs

const mine: List<Text> = ["12 to 22", "36 to 47", "63 to 83"]

// Scrolls no further than it takes to see a button, and gives its middle in the window.
fn reveal_button(tab: BrowserTab, button: Str, height: Int) -> Point {
  hidden = tab.bounding_box(button)
  tab.scroll_by(css("#main"), 0.0, max(hidden.y + hidden.height - F64(height), 0.0).ceil())
  wait(1s)
  box = tab.bounding_box(button)
  vec2(box.x + box.width / 2.0, box.y + box.height / 2.0)
}

// Taps whatever is at that spot of the window.
fn tap_spot(tab: BrowserTab, spot: Point) {
  tab.finger_down(css("html"), spot.x, spot.y + scrolled(tab))
  tab.finger_up()
}

test "two taps in one place redo two ties, and don't swap with the earlier threads" {
  set_time_limit(2m)
  (height, gap) = each((844, 600ms), (664, 600ms), (844, 300ms), (664, 300ms))
  tab = open_touch_screen(390, height)
  drag_beads(tab, 3, 23)
  borrow_masters(tab)
  tab.click("Start over")
  tie_mine(tab)
  for _ in 0..2 { tab.click("Undo") }
  spot = reveal_button(tab, "Redo", height)
  for _ in 0..2 {
    tap_spot(tab, spot)
    wait(gap)
  }

  expect ends(tab) == mine
  wait(1s)
  tab.click(swap_button)
  expect ends(tab) == ["3 to 23"]
}

test "taps in one place undo each tie and then do nothing, and taps in another redo them" {
  tab = open_touch_screen(390, 844)
  tie_mine(tab)
  (undo, redo) = (reveal_button(tab, "Undo", 844), reveal_button(tab, "Redo", 844))
  for (spot, count) in [
    (undo, 2),
    (undo, 1),
    (undo, 0),
    (undo, 0),
    (redo, 1),
    (redo, 2),
    (redo, 3),
  ] {
    tap_spot(tab, spot)
    wait(700ms)
    expect ends(tab) == mine[..count] and likeness(tab) == []
  }
}
