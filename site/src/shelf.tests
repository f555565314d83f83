import test_tabs { css, wait }
import ./helpers {
  blow, borrow_masters, caption, drag_beads, ends, horse_label, likeness, listed,
  make_first_thread_snug, makes_it_yours, open_stall, open_still, swap_button, tie_mine,
}
import ./save_helpers { Saved, only, store }

with test_tabs

test "the shelf shows the best piece, and a worse one doesn't replace it" {
  tab = open_still()
  expect horse_label(tab) == "Horse" and tab.count(css(".shelf .candy")) == 0
  for (from, to) in [(0, 11), (11, 22), (36, 47), (47, 58), (63, 86), (104, 116)] {
    drag_beads(tab, from, to)
  }

  blow(tab)
  shape = tab.attribute(css(".shelf .candy"), "d")
  tab.click("Back to my threads")
  tab.click("Start over")
  blow(tab)
  expect likeness(tab) == ["47%"]
  tab.reload()
  expect horse_label(tab) == "Horse, best 62%" and tab.count(css(".shelf .won")) == 1
  expect tab.attribute(css(".shelf .candy"), "d") == shape
}

test "a better piece takes the place of the one on the shelf" {
  tab = open_still()
  tab.click("Blow")
  expect horse_label(tab) == "Horse, best 47%"
  tab.click("Back to my threads")
  tie_mine(tab)
  tab.click("Blow")
  expect horse_label(tab) == "Horse, best 56%"
}

test "the master's marks blow his piece, which stays off the shelf until a mark is changed" {
  tab = open_still()
  tie_mine(tab)
  for button in ["Blow", "Back to my threads"] { tab.click(button) }
  borrow_masters(tab)
  tab.click("Blow")
  expect horse_label(tab) == "Horse, best 56%" and tab.count(css(".shelf .won")) == 1
  expect likeness(tab) == ["81%"] and tab.count(css(".verdict .won")) == 3
  expect tab.is_visible("The old master's piece") and tab.is_visible(makes_it_yours)

  tab.click("Back to my threads")
  make_first_thread_snug(tab)
  tab.click("Blow")
  expect likeness(tab) == ["79%"] and tab.is_visible("Your piece")
  expect not tab.is_visible(makes_it_yours)
  expect horse_label(tab) == "Horse, best 79%" and tab.count(css(".shelf .won")) == 3
}

test "a friend's marks are still theirs after a reload, and aren't set aside in place of mine" {
  tab = open_still()
  tie_mine(tab)
  mine = listed(tab)
  tab.visit(
    "/?animal=horse&threads=snug.3.9-snug.14.10-snug.36.11-snug.47.9-snug.62.22-snug.106.12"
  )
  tab.click("Start from these threads")
  tab.reload()
  tab.click("Blow")
  expect horse_label(tab) == "Horse" and tab.count(css(".shelf .candy")) == 0
  expect likeness(tab) == ["64%"]
  expect tab.is_visible("A friend's piece") and tab.is_visible(makes_it_yours)

  tab.click("Back to my threads")
  borrow_masters(tab)
  expect not tab.is_visible(css("dialog")) and listed(tab).size == 9
  tab.click(swap_button)
  expect listed(tab) == mine
}

test "a friend's piece stays theirs, though another tab takes a new link while it's blown" {
  (first, second) = (open_stall(), open_still())
  second.visit("/?animal=horse&threads=snug.25.10")
  second.click("Start from these threads")

  // This setting is the whole browser's, and only the first tab's breath is to take time.
  first.set_reduced_motion(false)
  first.click("Blow")
  second.set_reduced_motion(true)
  second.visit("/?animal=horse&threads=snug.55.10")
  second.click("Start from these threads")
  expect likeness(first) == []
  wait(4s)
  expect first.is_visible("A friend's piece") and horse_label(first) == "Horse"
}

test "a tab that slept through a borrowing doesn't shelve those marks" {
  tab = open_still()
  drag_beads(tab, 25, 35)
  newer = Saved { drafts: only(:horse, "snug.25.10"), friends: only(:horse, "snug.25.10") }
  store(tab, newer, is_heard: false)
  tab.click("Blow")
  expect tab.is_visible("A friend's piece") and horse_label(tab) == "Horse"
}

test "two tabs that blow at the same time both get their piece on the shelf" {
  (first, second) = (open_stall(), open_stall())
  second.click("Swan")
  first.click("Blow")
  second.click("Blow")
  wait(4s)
  first.reload()
  expect horse_label(first) == "Horse, best 47%" and first.is_visible("Swan, best 60%")
}

test "pressing the animal that's shown goes back to the loop, and keeps the last try and Undo" {
  tab = open_still()
  tie_mine(tab)
  for button in ["Watch the master", "Horse"] { tab.click(button) }
  expect likeness(tab) == [] and caption(tab).starts_with("The more sugar a thread cuts off")
  for button in ["Blow", "Horse, best 56%"] { tab.click(button) }
  expect caption(tab).starts_with("The dashes show your last try")
  tab.click("Undo")
  expect ends(tab) == ["12 to 22", "36 to 47"]
}
