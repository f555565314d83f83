import test_tabs { BrowserTab, css, wait }
import ./helpers {
  ask_for_tip, chosen, drag_beads, ends, ice, knots, likeness, listed, open_copied_link, open_still,
  open_with, pulls, said, stage, supplies, swap_button,
}
import ./rules/recipe
import ./save_helpers { Saved, only, saved, store }

with test_tabs

const split_button = "Split in two"
const toast = css(".toasts [data-kind]")

fn split(tab: BrowserTab, number: Int) {
  for button in ["Adjust {number}", split_button] { tab.click(button) }
}

fn blows_to(tab: BrowserTab) -> Text {
  tab.click("Blow")
  figure = likeness(tab)[0]
  tab.click("Back to my threads")
  figure
}

test "two splits give a horse four legs, and each is one step to undo, and is saved" {
  set_time_limit(2m)
  tab = open_still()
  for (from, to) in [(3, 23), (36, 58), (62, 84)] { drag_beads(tab, from, to) }
  expect blows_to(tab) == "46%" and not tab.is_visible(split_button)
  split(tab, 2)
  expect ends(tab) == ["3 to 23", "36 to 47", "62 to 84", "47 to 58"] and chosen(tab) == ["2"]
  expect blows_to(tab) == "56%"
  split(tab, 1)
  five: List<Text> = ["3 to 13", "36 to 47", "62 to 84", "47 to 58", "13 to 23"]
  expect ends(tab) == five and blows_to(tab) == "58%"
  for _ in 0..2 { tab.click("Undo") }
  expect ends(tab) == ["3 to 23", "36 to 58", "62 to 84"] and listed(tab).size == 3
  for _ in 0..2 { tab.click("Redo") }
  tab.reload()
  wait(400ms)
  expect ends(tab) == five and supplies(tab)[0] == "2 of 7 left"
  expect knots(tab) == [3, 13, 23, 36, 47, 58, 62, 84]
}

test "both of a rabbit's ears stay tight, and the first gets the odd edge" {
  tab = open_still()
  tab.click("Rabbit")
  drag_beads(tab, 71, 94, animal: :rabbit)
  for button in ["Tight", ice] { tab.click(button) }
  drag_beads(tab, 43, 53, animal: :rabbit)
  expect blows_to(tab) == "58%"
  split(tab, 1)
  expect ends(tab, animal: :rabbit) == ["71 to 83", "43 to 53", "83 to 94"]
  expect pulls(tab) == ["Tight", "Tight"] and listed(tab)[1] == "Cooled 8 o'clock"
  expect blows_to(tab) == "63%"
}

test "a goldfish's tail splits across bead 0, and its link blows the same" {
  tab = open_still()
  tab.click("Goldfish")
  drag_beads(tab, 110, 16, animal: :goldfish)
  expect blows_to(tab) == "54%"
  split(tab, 1)
  expect ends(tab, animal: :goldfish) == ["110 to 3", "3 to 16"]
  for button in ["Blow", "Copy link"] { tab.click(button) }
  friend = open_copied_link(tab)
  expect likeness(tab) == ["68%"] and likeness(friend) == ["68%"]
}

test "a double click splits the widest limb once, and a waist or a cooled stretch has no button" {
  tab = open_still()
  tab.click("Elephant")
  drag_beads(tab, 10, 50, animal: :elephant)
  expect blows_to(tab) == "29%"
  tab.click("Adjust 1")
  tab.double_click(split_button)
  expect ends(tab, animal: :elephant) == ["10 to 30", "30 to 50"] and blows_to(tab) == "50%"
  for button in ["Undo", "Adjust 1", "Wider"] { tab.click(button) }
  expect listed(tab) == ["Waist 4 o'clock"] and chosen(tab) == ["1"]
  expect not tab.is_visible(split_button)
  tab.click(ice)
  drag_beads(tab, 70, 80, animal: :elephant)
  tab.click("Adjust 2")
  expect ends(tab, animal: :elephant)[1] == "70 to 80" and chosen(tab) == ["2"]
  expect not tab.is_visible(split_button)
}

fn tab_to(tab: BrowserTab, target: Str) {
  for _ in 0..20 {
    if not tab.is_focused(target) { tab.press("tab") }
  }

  expect tab.is_focused(target)
}

test "the keyboard splits ten edges and keeps its place, and nine are too narrow" {
  tab = open_still()
  drag_beads(tab, 12, 22)
  tab.focus(stage)
  key = each("enter", "space")
  for button in ["Adjust 1", split_button] {
    tab_to(tab, button)
    tab.press(key)
  }

  expect ends(tab) == ["12 to 17", "17 to 22"] and tab.is_focused(split_button)
  drag_beads(tab, 40, 49)
  split(tab, 3)
  expect tab.is_visible("That limb is too narrow to split.") and chosen(tab) == ["3"]
  expect ends(tab) == ["12 to 17", "17 to 22", "40 to 49"]
  tab.click("Undo")
  expect ends(tab) == ["12 to 17", "17 to 22"]
}

test "the master doesn't weigh a split, and making one dismisses his tip" {
  set_time_limit(2m)
  tab = open_still()
  for (from, to) in [(36, 58), (62, 84)] { drag_beads(tab, from, to) }
  expect ask_for_tip(tab) == "Add a snug tie at 8 o'clock: from 45% to 57%."
  tab.click("Try it")
  expect ends(tab) == ["36 to 58", "62 to 84", "47 to 58"]
  tab.click("Undo")
  _ = ask_for_tip(tab)
  tab.click("Adjust 1")
  expect tab.is_visible("Try it")
  tab.click(split_button)
  expect said(tab) == "" and not tab.is_visible("Try it") and blows_to(tab) == "59%"
}

test "a split makes a friend's threads mine, and leaves what's aside alone" {
  tab = open_still()
  drag_beads(tab, 12, 22)
  tab.visit("/?animal=horse&threads=snug.36.22-snug.62.22")
  wait(600ms)
  tab.click("Start from these threads")
  split(tab, 1)
  tab.click("Blow")
  expect likeness(tab) == ["59%"] and tab.is_visible("Your piece")
  expect tab.is_visible("Horse, best 59%")
  for button in ["Back to my threads", swap_button] { tab.click(button) }
  expect ends(tab) == ["12 to 22"] and listed(tab).size == 1
}

test "a split that has no thread to spare, or would tie one twice, says why and leaves the tip" {
  set_time_limit(3m)
  (threads, reason) = each(
    (
      "snug.36.22-snug.0.5-snug.10.5-snug.20.5-snug.70.5-snug.80.5-snug.90.5",
      "All 7 threads are tied. Cut one, to split that limb.",
    ),
    ("snug.36.22-tight.47.11", "Half of that limb is already tied. Move that thread, or cut it."),
  )

  tab = open_with(threads)
  (before, tip) = (saved(tab), ask_for_tip(tab))
  tab.click("Adjust 1")
  tab.double_click(split_button)
  expect tab.is_visible(reason) and tab.count(toast) == 1 and chosen(tab) == ["1"]
  expect saved(tab) == before and tab.is_disabled("Undo")
  expect said(tab) == tip and tab.is_visible("Try it")
}

test "a held Enter splits once, and a second press splits the first half" {
  tab = open_with("snug.10.40")
  tab.click("Adjust 1")
  tab.focus(split_button)
  tab.key_down("enter")
  for _ in 0..3 { tab.key_repeat("enter") }
  tab.key_up("enter")
  expect ends(tab) == ["10 to 30", "30 to 50"]
  tab.press("enter")
  expect ends(tab) == ["10 to 20", "30 to 50", "20 to 30"]
}

test "the button comes when a waist is narrowed to a limb, and moves no other" {
  tab = open_with("snug.10.41")
  tab.click("Adjust 1")
  before = tab.bounding_box("Narrower")
  tab.click("Narrower")
  expect tab.is_visible(split_button) and tab.bounding_box("Narrower") == before
}

// A page scrolls by whole pixels, so a part of one may be left below the window.
fn is_in_window(tab: BrowserTab, target: Str, width: Int, height: Int) -> Bool {
  box = tab.bounding_box(target)
  box.x >= 0.0
    and box.x + box.width <= F64(width)
    and box.y >= 0.0
    and box.y + box.height <= F64(height) + 1.0
}

test "at the foot of a phone's longest list, a double tap splits once, and a refusal is in sight" {
  set_time_limit(2m)
  (width, height) = each((320, 480), (390, 750), (568, 300))
  tab = open_with(
    "snug.0.5-snug.6.5-snug.12.5-snug.18.5-snug.24.5-chill.40.4-chill.50.4-chill.60.4-snug.70.40"
  )

  tab.resize(width, height)
  tab.tap("Adjust 9")
  wait(1s)
  for _ in 0..2 { tab.tap(split_button) }
  wait(1s)
  expect ends(tab)[8..] == ["70 to 90", "90 to 110"] and tab.count(toast) == 0
  expect is_in_window(tab, split_button, width, height)
  expect not tab.overflows_horizontally(css("html"))
    and not tab.overflows_horizontally(css(".marks"))
  tab.tap(split_button)
  wait(1s)
  expect tab.count(toast) == 1
  expect is_in_window(tab, toast, width, height)
}

test "a split shows in another tab, which can split the new half" {
  (first, second) = (open_with("snug.10.40"), open_still())
  second.click("Adjust 1")
  split(first, 1)
  expect listed(second).size == 2 and chosen(second) == []
  split(second, 2)
  expect ends(first) == ["10 to 30", "30 to 40", "40 to 50"] and listed(first).size == 3
}

test "in a tab that slept, a split is dropped for the newer threads, and nothing stays chosen" {
  tab = open_with("snug.10.20-snug.60.20")
  tab.click("Adjust 2")
  store(tab, Saved { drafts: only(:horse, "snug.25.10") }, is_heard: false)
  tab.click(split_button)
  wait(400ms)
  expect ends(tab) == ["25 to 35"] and knots(tab) == [25, 35] and chosen(tab) == []
}
