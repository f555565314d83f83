import test_tabs { BrowserTab, css, wait }
import ./helpers { ask_for_tip, drag_beads, hear_out, likeness, open_stall, pulls, said }

with test_tabs

// Pieces are ready at once in this tab.
fn open_still() -> BrowserTab {
  tab = open_stall()
  tab.set_reduced_motion(true)
  tab
}

fn tie_six(tab: BrowserTab) {
  for (from, to) in [(3, 12), (14, 24), (36, 47), (47, 56), (62, 84), (106, 118)] {
    drag_beads(tab, from, to)
  }
}

test "a tip that's tried blows to its figure and goes on the shelf, and the verdict offers the next" {
  set_time_limit(3m)
  tab = open_still()
  tie_six(tab)
  expect ask_for_tip(tab) == "Make thread 6 slack: from 64% to 69%."
  expect tab.count(css(".shelf .candy")) == 0
  tab.click("Try it")
  expect pulls(tab) == ["Snug", "Snug", "Snug", "Snug", "Snug", "Slack"]
  expect said(tab) == "" and tab.is_focused("Blow")
  tab.click("Blow")
  expect likeness(tab) == ["69%"] and tab.is_visible("Your piece")
  expect tab.is_visible("Horse, best 69%") and tab.count(css(".shelf .won")) == 2
  expect ask_for_tip(tab) == "Add a snug tie at 12 o'clock: from 69% to 71%."
  expect likeness(tab) == [] and pulls(tab).size == 6
}

test "H asks for a tip, and Escape dismisses it" {
  set_time_limit(2m)
  tab = open_still()
  tab.click("Goldfish")
  tab.press("h")
  expect hear_out(tab) == "Add a snug tie at 2 o'clock: from 67% to 70%."
  tab.press("escape")
  expect said(tab) == "" and not tab.is_visible("Try it")
}
