import test_tabs { BrowserTab, css, wait }
import ./helpers {
  borrow_masters, drag_beads, knots, listed, make_first_thread_snug, open_still, pulls, swap_button,
  tie_mine,
}
import ./save_helpers { saved }

with test_tabs

const masters_pulls: List<Text> = ["Tight", "Snug", "Tight", "Snug", "Snug", "Slack", "Slack"]
const question = css("dialog")

fn has_mine(tab: BrowserTab) -> Bool {
  listed(tab) == ["Limb 5 o'clock", "Limb 7 o'clock", "Limb 10 o'clock"]
    and pulls(tab) == ["Snug", "Snug", "Snug"]
}

fn has_masters(tab: BrowserTab, first_pull: Text = "Tight") -> Bool {
  listed(tab).size == 9 and pulls(tab) == [first_pull] + masters_pulls[1..]
}

// The master's marks are on the loop, and mine were there before.
fn open_borrowed() -> BrowserTab {
  tab = open_still()
  tie_mine(tab)
  borrow_masters(tab)
  tab
}

test "my threads outlast a borrowing, a look at the swan and a reload" {
  tab = open_borrowed()
  for animal in ["Swan", "Horse"] { tab.click(animal) }
  tab.reload()
  expect has_masters(tab) and tab.is_visible(swap_button)
  tab.click(swap_button)
  expect has_mine(tab) and not tab.is_visible(swap_button)
  wait(400ms)
  expect knots(tab) == [12, 22, 36, 47, 63, 83]
}

test "a swap keeps the master's marks once I've changed one, and so does undoing it" {
  tab = open_borrowed()
  make_first_thread_snug(tab)
  tab.click(swap_button)
  expect has_mine(tab)
  tab.click("Undo")
  tab.reload()
  expect has_masters(tab, first_pull: "Snug")
  tab.click(swap_button)
  expect has_mine(tab) and tab.is_visible(swap_button)
}

test "the page asks before it drops what's aside, and a no changes nothing" {
  tab = open_borrowed()
  make_first_thread_snug(tab)
  before = saved(tab)
  borrow_masters(tab)
  expect tab.is_visible(question)
  if each(true, false) { tab.click("Keep them") } else { tab.press("escape") }
  expect not tab.is_visible(question) and saved(tab) == before
  tab.click("Back to my threads")
  expect has_masters(tab, first_pull: "Snug")
  tab.click(swap_button)
  expect has_mine(tab)
}

test "a yes sets the loop's threads aside, in place of the earlier ones" {
  tab = open_borrowed()
  make_first_thread_snug(tab)
  borrow_masters(tab)
  tab.click("Drop them")
  expect has_masters(tab) and tab.is_focused("Blow")
  tab.click(swap_button)
  expect has_masters(tab, first_pull: "Snug") and not tab.is_visible(swap_button)
}

test "one undo takes back a borrowing and what it dropped, and one redo does it again" {
  tab = open_borrowed()
  make_first_thread_snug(tab)
  borrow_masters(tab)
  tab.click("Drop them")
  tab.click("Undo")
  is_redone = each(false, true)
  if is_redone { tab.click("Redo") }
  tab.reload()
  expect has_masters(tab, first_pull: if is_redone { "Tight" } else { "Snug" })
  tab.click(swap_button)
  expect if is_redone { has_masters(tab, first_pull: "Snug") } else { has_mine(tab) }
}

test "undoing a borrowing from a link puts back which marks are borrowed" {
  tab = open_still()
  for threads in ["snug.25.10", "snug.55.10"] {
    tab.visit("/?animal=horse&threads={threads}")
    tab.click("Start from these threads")
  }

  tab.click("Undo")
  tab.reload()
  tab.click("Blow")
  expect tab.is_visible("A friend's piece")
  for button in ["Back to my threads", "Start over"] { tab.click(button) }
  drag_beads(tab, 55, 65)
  tab.click("Blow")
  expect tab.is_visible("Your piece")
}

test "each animal has its own threads aside" {
  tab = open_borrowed()
  tab.click("Swan")
  expect not tab.is_visible(swap_button)
  drag_beads(tab, 25, 35, animal: :swan)
  borrow_masters(tab)
  tab.click(swap_button)
  expect listed(tab) == ["Limb 6 o'clock"]
  tab.click("Horse")
  tab.click(swap_button)
  expect has_mine(tab)
}

test "starting from my best piece sets the loop's threads aside too" {
  tab = open_still()
  tie_mine(tab)
  for button in ["Blow", "Back to my threads", "Start over"] { tab.click(button) }
  drag_beads(tab, 25, 35)
  for button in ["My best, 56%", "Start from these threads", swap_button] { tab.click(button) }
  expect listed(tab) == ["Limb 6 o'clock"]
  tab.click(swap_button)
  expect has_mine(tab)
}

test "a swap lets go of the chosen mark, and passes the focus on if its button goes" {
  tab = open_borrowed()
  tab.click("Adjust 9")
  tab.click(swap_button)
  expect has_mine(tab) and tab.count(css(".marks .chosen")) == 0 and tab.is_focused("Blow")
}
