import test_tabs { wait }
import ./helpers {
  blow, borrow_masters, caption, drag_beads, likeness, listed, open_stall, open_still,
}

with test_tabs

test "the threads can't be touched during a breath, and are all there afterward" {
  tab = open_stall()
  drag_beads(tab, 25, 35)
  tab.double_click("Blow")
  drag_beads(tab, 85, 95)
  wait(3s)
  expect likeness(tab).size == 1
  tab.click("Back to my threads")
  expect listed(tab) == ["Limb 6 o'clock"] and likeness(tab) == []
}

test "the last try stays as a guide, but only for that animal" {
  tab = open_stall()
  drag_beads(tab, 25, 35)
  blow(tab)
  tab.click("Back to my threads")
  expect caption(tab) == "The dashes show your last try. Drag a number to move that thread."
  tab.click("Swan")
  drag_beads(tab, 25, 35, animal: :swan)
  expect caption(tab).starts_with("The more sugar a thread cuts off")
}

test "a borrowed piece leaves its dashes too, and doesn't offer the threads that are on the loop" {
  tab = open_still()
  borrow_masters(tab)
  tab.click("Blow")
  expect likeness(tab) == ["81%"] and not tab.is_visible("Start from these threads")
  tab.click("Back to my threads")
  expect caption(tab) == "The dashes show your last try. Drag a number to move that thread."
}

test "choosing another animal during a breath drops the piece" {
  tab = open_stall()
  tab.click("Blow")
  wait(1s)
  tab.click("Swan")
  wait(5s)
  expect likeness(tab) == [] and tab.is_visible("Tie near the edge")
}

test "someone who asks for less motion gets the finished piece at once" {
  tab = open_still()
  tab.click("Blow")
  expect likeness(tab) == ["47%"]
}
