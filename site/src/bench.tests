import test_tabs { BrowserTab, css, wait }
import ./helpers {
  borrow_masters, knots, listed, make_first_thread_snug, open_stall, pulls, swap, tie_mine,
}

with test_tabs

const masters_pulls: List<Text> = ["Tight", "Snug", "Tight", "Snug", "Snug", "Slack", "Slack"]
const question = css("dialog")

fn has_mine(tab: BrowserTab) -> Bool {
  wait(400ms)
  knots(tab) == [12, 22, 36, 47, 63, 83] and pulls(tab) == ["Snug", "Snug", "Snug"]
}

fn has_masters(tab: BrowserTab, first_pull: Text = "Tight") -> Bool {
  listed(tab).size == 9 and pulls(tab) == [first_pull] + masters_pulls[1..]
}

// The master's marks are on the loop, and mine were there before.
fn open_borrowed() -> BrowserTab {
  tab = open_stall()
  tab.set_reduced_motion(true)
  tie_mine(tab)
  borrow_masters(tab)
  tab
}

test "my threads outlast a borrowing, a look at the swan and a reload" {
  tab = open_borrowed()
  for animal in ["Swan", "Horse"] { tab.click(animal) }
  tab.reload()
  expect has_masters(tab) and tab.is_visible(swap)
  tab.click(swap)
  expect has_mine(tab) and not tab.is_visible(swap)
}

test "a swap keeps the master's marks once I've changed one, and so does undoing it" {
  tab = open_borrowed()
  make_first_thread_snug(tab)
  tab.click(swap)
  expect has_mine(tab)
  tab.click("Undo")
  tab.reload()
  expect has_masters(tab, first_pull: "Snug")
  tab.click(swap)
  expect has_mine(tab) and tab.is_visible(swap)
}

test "the page asks before it drops what's aside, and a no changes nothing" {
  tab = open_borrowed()
  make_first_thread_snug(tab)
  saved = tab.stored(:local, "sugar-horse")
  borrow_masters(tab)
  expect tab.is_visible(question)
  if each(true, false) { tab.click("Keep them") } else { tab.press("escape") }
  expect not tab.is_visible(question) and tab.stored(:local, "sugar-horse") == saved
  tab.click("Back to my threads")
  expect has_masters(tab, first_pull: "Snug")
  tab.click(swap)
  expect has_mine(tab)
}

test "a yes sets the loop's threads aside, in place of the earlier ones" {
  tab = open_borrowed()
  make_first_thread_snug(tab)
  borrow_masters(tab)
  tab.click("Drop them")
  expect has_masters(tab) and tab.is_focused("Blow")
  tab.click(swap)
  expect has_masters(tab, first_pull: "Snug") and not tab.is_visible(swap)
}
