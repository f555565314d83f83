import test_tabs { css }
import ./helpers {
  blow, byline, drag_beads, horse_label, knots, likeness, masters_horse, open_stall, open_still,
  supplies,
}
import ./save_helpers { Saved, best_horse, store }

with test_tabs

test "watching the master changes neither the player's threads nor the shelf" {
  tab = open_stall()
  drag_beads(tab, 25, 35)
  blow(tab, button: "Watch the master")
  expect likeness(tab) == ["81%"] and tab.is_visible("The old master's piece")
  expect tab.is_visible("A horse to be proud of") and tab.count(css(".verdict .won")) == 3
  expect tab.count(css(".verdict .next")) == 0 and tab.is_focused("Back to my threads")
  tab.click("Back to my threads")
  expect knots(tab) == [25, 35] and tab.count(css(".shelf .candy")) == 0
}

test "the master's threads can be borrowed, and undo gives the player's own back" {
  tab = open_still()
  drag_beads(tab, 25, 35)
  tab.click("Watch the master")
  tab.click("Start from these threads")
  expect supplies(tab) == ["0 of 7 left", "1 of 3 left"]
  tab.click("Undo")
  expect knots(tab) == [25, 35]
}

test "the best piece can be blown again after its threads are gone" {
  tab = open_still()
  drag_beads(tab, 63, 86)
  tab.click("Blow")
  score = likeness(tab)
  tab.click("Back to my threads")
  tab.click("Start over")
  tab.click("My best, {score[0]}")
  expect likeness(tab) == score and tab.is_visible("Your best piece")
  tab.click("Start from these threads")
  expect knots(tab) == [63, 86]
}

test "a double click on Blow leaves the verdict showing, for someone who asks for less motion" {
  tab = open_still()
  tab.double_click("Blow")
  expect likeness(tab) == ["47%"]
}

test "an old best with the master's marks is my best while it's watched, and his on the loop" {
  tab = open_still()
  store(tab, Saved { bests: best_horse(masters_horse, 50) })
  tab.reload()
  tab.click("My best, 50%")
  expect byline(tab) == ["Your best piece"] and likeness(tab) == ["81%"]
  expect not tab.is_visible("Ask for a tip") and horse_label(tab) == "Horse, best 50%"
  tab.click("Start from these threads")
  expect horse_label(tab) == "Horse, best 50%"
  tab.click("Blow")
  expect byline(tab) == ["The old master's piece"] and tab.is_visible("Ask for a tip")
  expect horse_label(tab) == "Horse, best 50%"
}
