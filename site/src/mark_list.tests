import test_tabs { css, wait }
import ./helpers {
  caption, chosen, drag_beads, ice, knots, listed, open_stall, paint_at, pulls, supplies, tie_mine,
}
import ./rules/limp

with test_tabs

test "each mark is listed with what it makes and where it is" {
  tab = open_stall()
  expect tab.is_visible("Tie near the edge") and listed(tab) == []
  drag_beads(tab, 25, 35)
  drag_beads(tab, 90, 20)
  tab.click(ice)
  drag_beads(tab, 60, 60)
  expect listed(tab) == ["Limb 6 o'clock", "Waist 12 o'clock", "Cooled 9 o'clock"]
  expect not tab.is_visible("Tie near the edge")
}

test "a thread's pull can be changed, and cutting another leaves it as it was" {
  tab = open_stall()
  for start in [5, 25, 45] { drag_beads(tab, start, start + 10) }
  tab.click(css("[aria-label='Pull of thread 3'] button", text: "Tight"))
  tab.click("Cut thread 2")
  expect listed(tab) == ["Limb 4 o'clock", "Limb 8 o'clock"]
  expect tab.texts(css(".segmented [aria-pressed=true]")) == ["Snug", "Tight"]
  expect supplies(tab)[0] == "5 of 7 left" and paint_at(tab, limp.points[25]) == :amber
}

test "starting over can be undone and redone, but undo doesn't reach another animal" {
  tab = open_stall()
  expect tab.is_disabled("Undo") and tab.is_disabled("Start over")
  drag_beads(tab, 25, 35)
  tab.click("Start over")
  expect listed(tab) == []
  tab.click("Undo")
  expect listed(tab) == ["Limb 6 o'clock"]
  tab.click("Redo")
  expect listed(tab) == []
  tab.click("Swan")
  expect tab.is_disabled("Undo")
}

test "the buttons nudge the chosen thread a bead at a time" {
  tab = open_stall()
  drag_beads(tab, 25, 35)
  tab.click("Adjust 1")
  for _ in 0..5 { tab.click("Slide clockwise") }
  tab.click("Slide counterclockwise")
  for _ in 0..7 { tab.click("Wider") }
  tab.click("Narrower")
  tab.click("Adjust 1")
  expect knots(tab) == [26, 42] and not tab.is_visible("Wider")
}

test "cutting a thread, or undoing one, leaves no other chosen in its place" {
  tab = open_stall()
  for start in [5, 25, 45] { drag_beads(tab, start, start + 10) }
  tab.click("Adjust 3")
  expect tab.is_visible("Wider")
  tab.click("Undo")
  expect not tab.is_visible("Wider")
  tab.click("Adjust 1")
  tab.click("Cut thread 1")
  expect not tab.is_visible("Wider") and knots(tab) == [25, 35]
}

test "a double click on the scissors cuts just one thread" {
  tab = open_stall()
  for start in [25, 55] { drag_beads(tab, start, start + 10) }
  tab.double_click("Cut thread 1")
  expect listed(tab) == ["Limb 9 o'clock"]
}

test "a row's button keeps the focus as it adjusts its mark, and the list gets it after a cut" {
  tab = open_stall()
  for start in [25, 55] { drag_beads(tab, start, start + 10) }
  tab.press_in("Adjust 1", "enter")
  tab.press_in("Wider", "enter")
  expect tab.is_focused("Wider")
  tab.press_in("Cut thread 1", "enter")
  expect listed(tab) == ["Limb 9 o'clock"] and tab.is_focused(css(".marks"))
}

test "another thread's pull leaves the chosen one chosen, and pressing it again is no step" {
  tab = open_stall()
  tie_mine(tab)
  tab.click("Adjust 2")
  for _ in 0..2 {
    tab.click(css("[aria-label='Pull of thread 1'] button", text: "Tight"))
    expect pulls(tab) == ["Tight", "Snug", "Snug"] and chosen(tab) == ["2"]
    wait(1s)
  }

  tab.click("Undo")
  expect pulls(tab) == ["Snug", "Snug", "Snug"] and chosen(tab) == []
}

test "starting over leaves nothing chosen" {
  tab = open_stall()
  drag_beads(tab, 25, 35)
  for button in ["Adjust 1", "Start over"] { tab.click(button) }
  expect caption(tab).starts_with("Drag between any two points")
}
