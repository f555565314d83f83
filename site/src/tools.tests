import test_tabs { BoundingBox, BrowserTab, css, wait }
import vectors { vec2 }
import ./helpers {
  ask_for_tip, borrow_masters, drag_beads, ends, likeness, open_touch_screen, scrolled, swap_button,
  tie_mine,
}
import ./rules/outline { Point }
import ./save_helpers { put_on_loop }

with test_tabs

const edits = css(".edits")
const mine: List<Text> = ["12 to 22", "36 to 47", "63 to 83"]

fn middle_of(box: BoundingBox) -> Point { vec2(box.x + box.width / 2.0, box.y + box.height / 2.0) }

// Scrolls the row of Undo and Redo as near as it will go to that height in the window.
fn scroll_edits_to(tab: BrowserTab, y: F64) {
  // The first turn of the wheel may be spent on the panel.
  for _ in 0..2 {
    tab.hover(edits)
    tab.scroll_by(edits, 0.0, (tab.bounding_box(edits).y - y).round())
    wait(1s)
  }
}

// Scrolls no further than it takes to see them, in a window of that height.
fn reveal_edits(tab: BrowserTab, height: Int) {
  scroll_edits_to(tab, F64(height - 1) - tab.bounding_box(edits).height)
}

// Taps whatever is at that spot of the window.
fn tap_spot(tab: BrowserTab, spot: Point) {
  tab.finger_down(css("html"), spot.x, spot.y + scrolled(tab))
  tab.finger_up()
}

test "two taps in one place redo two ties, and don't swap with the earlier threads" {
  set_time_limit(2m)
  (height, gap) = each((844, 600ms), (664, 600ms), (844, 300ms), (664, 300ms))
  tab = open_touch_screen(390, height)
  drag_beads(tab, 3, 23)
  borrow_masters(tab)
  tab.click("Start over")
  tie_mine(tab)
  for _ in 0..2 { tab.click("Undo") }
  reveal_edits(tab, height)
  spot = middle_of(tab.bounding_box("Redo"))
  for _ in 0..2 {
    tap_spot(tab, spot)
    wait(gap)
  }

  expect ends(tab) == mine
  wait(1s)
  tab.click(swap_button)
  expect ends(tab) == ["3 to 23"]
}

test "taps in one place undo each tie and then do nothing, and taps in another redo them" {
  tab = open_touch_screen(390, 844)
  tie_mine(tab)
  reveal_edits(tab, 844)
  (undo, redo) = (middle_of(tab.bounding_box("Undo")), middle_of(tab.bounding_box("Redo")))
  for (spot, count) in [
    (undo, 2),
    (undo, 1),
    (undo, 0),
    (undo, 0),
    (redo, 1),
    (redo, 2),
    (redo, 3),
  ] {
    tap_spot(tab, spot)
    wait(700ms)
    expect ends(tab) == mine[..count] and likeness(tab) == []
  }
}

// The loop, and whether there's anything to swap it with.
fn work_on(tab: BrowserTab) -> (List<Text>, Bool) { (ends(tab), tab.is_visible(swap_button)) }

// Takes steps that empty and fill the list, and bring and take away the swap button. It gives the
// work as it was before each, and after the last.
fn make_history(tab: BrowserTab) -> List<(List<Text>, Bool)> {
  ten = "snug.0.5-snug.6.5-snug.12.5-snug.18.5-snug.24.5-snug.70.9-snug.90.9"
    + "-chill.40.4-chill.50.4-chill.60.4"
  put_on_loop(tab, ten)
  var history: List<(List<Text>, Bool)> = [work_on(tab)]
  for step in ["Start from these threads", "Start over", swap_button, "Start over", "tie", "tie"] {
    wait(600ms)
    match step {
      "Start from these threads" => borrow_masters(tab)
      "tie" => drag_beads(tab, 15 * history.size, 15 * history.size + 10)
      else => tab.click(step)
    }

    history.push(work_on(tab))
  }

  history
}

fn places(tab: BrowserTab) -> List<BoundingBox> {
  ["Undo", "Redo"].map(button => tab.bounding_box(button))
}

// Taps Undo and then Redo, each once more than it has steps.
fn tap_through(tab: BrowserTab, history: [(List<Text>, Bool)]) {
  before = places(tab)
  row = tab.bounding_box(edits)
  var now = history.size - 1
  for (button, step) in [(before[0], -1), (before[1], 1)] {
    for press in 0..history.size {
      tab.finger_down(edits, middle_of(button).x - row.x, middle_of(button).y - row.y)
      tab.finger_up()
      wait([100ms, 300ms, 700ms][press % 3])
      if 0 <= now + step < history.size { now += step }
      expect places(tab) == before and work_on(tab) == history[now]
    }
  }
}

test "no step moves Undo or Redo, in any window and however far it's scrolled" {
  set_time_limit(8m)
  (width, height) = each((320, 480), (390, 844), (820, 1180), (844, 390), (1200, 760))
  tab = open_touch_screen(1200, 760)
  history = make_history(tab)
  tab.resize(width, height)

  // The first step also sends away a tip, and closes a chosen row.
  _ = ask_for_tip(tab)
  tab.click("Adjust 2")

  // The buttons are as high in the window as they'll go, and then as low.
  scroll_edits_to(tab, 1.0)
  tap_through(tab, history)
  reveal_edits(tab, height)
  tap_through(tab, history)
}
