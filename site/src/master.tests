import test_tabs { BrowserTab, css, wait }
import vectors { vec2 }
import ./helpers {
  ask_for_tip, borrow_masters, caption, chosen, drag_beads, hear_out, ice, knots, likeness, listed,
  make_first_thread_snug, open_still, open_with, paint_at, pixel_of, point_to, pulls, said, stage,
  swap_button, thinking,
}
import ./rules/animal { Animal }
import ./rules/helpers as marks { tie }
import ./rules/lie { tag_of }
import ./rules/limp
import ./rules/outline { Point }
import ./rules/piece
import ./rules/recipe
import ./rules/silhouette { silhouette_of }
import ./save_helpers { Saved, only, saved, store }

with test_tabs

fn tie_six(tab: BrowserTab) {
  for (from, to) in [(3, 12), (14, 24), (36, 47), (47, 56), (62, 84), (106, 118)] {
    drag_beads(tab, from, to)
  }
}

test "a tip that's tried blows to its figure and goes on the shelf, and the verdict offers the next" {
  set_time_limit(3m)
  tab = open_still()
  tie_six(tab)
  expect ask_for_tip(tab) == "Make thread 6 slack: from 64% to 69%."
  expect tab.count(css(".shelf .candy")) == 0
  tab.click("Try it")
  expect pulls(tab) == ["Snug", "Snug", "Snug", "Snug", "Snug", "Slack"]
  expect said(tab) == "" and tab.is_focused("Blow")
  tab.click("Blow")
  expect likeness(tab) == ["69%"] and tab.is_visible("Your piece")
  expect tab.is_visible("Horse, best 69%") and tab.count(css(".shelf .won")) == 2
  expect ask_for_tip(tab) == "Add a snug tie at 12 o'clock: from 69% to 71%."
  expect likeness(tab) == [] and pulls(tab).size == 6
}

test "H asks for a tip, and Escape dismisses it" {
  set_time_limit(2m)
  tab = open_still()
  tab.click("Goldfish")
  tab.click("Blow")
  expect likeness(tab) == ["67%"] and tab.is_visible("A handsome potato")
  tab.press("h")
  expect hear_out(tab) == "Add a snug tie at 2 o'clock: from 67% to 70%."
  tab.press("escape")
  expect said(tab) == "" and not tab.is_visible("Try it")
}

fn is_green_at(tab: BrowserTab, point: Point) -> Bool {
  pixel = pixel_of(tab, point)
  color = tab.color_at(stage, pixel.x, pixel.y)
  color.g > color.r + 40 and color.g > color.b + 20
}

// A painted outline rounds each corner, and passes through the middle of each edge.
fn outline_of(threads: Str) -> List<Point> {
  corners = piece.blow(recipe.parse(:horse, threads) else panic("not a plan")).points
  List.filled_by(corners.size - 1, edge => corners[edge].mix(corners[edge + 1], 0.5))
}

test "the canvas shows a new tie's place, and its piece in another color than the last try" {
  set_time_limit(2m)
  tab = open_still()
  tab.click("Blow")
  expect ask_for_tip(tab) == "Add a slack tie at 10 o'clock: from 47% to 55%."
  expect [65, 68, 74, 80, 83].filter(bead => is_green_at(tab, limp.points[bead])) == [68, 80]
  promised = outline_of("slack.68.12")
  expect (promised[20..40] + promised[72..77]).all(point => is_green_at(tab, point))
  expect outline_of("")[86..98].count(point => paint_at(tab, point) == :amber) >= 3
  tab.click("No thanks")
  expect not (promised[20..40] + [limp.points[68]]).any(point => is_green_at(tab, point))
}

test "the canvas rings the thread to slide, and shows where its knots would go" {
  set_time_limit(2m)
  tab = open_with("snug.12.10-snug.23.8-snug.34.10-snug.46.10-snug.62.22-snug.108.10-chill.67.7")
  expect ask_for_tip(tab) == "Slide thread 1 two beads clockwise: from 62% to 66%."
  expect [12, 14, 22, 24].filter(bead => is_green_at(tab, limp.points[bead])) == [14, 24]
  above = vec2(0.0, -13.5)
  expect [tie(12, 10), tie(34, 10)].map(mark => is_green_at(tab, tag_of(mark) + above))
    == [true, false]
}

test "on a phone, the tip, its buttons and the whole loop are in the window together" {
  set_time_limit(3m)
  (width, height) = each((320, 480), (390, 750), (568, 300), (844, 340))
  tab = open_still()
  tab.resize(width, height)
  _ = ask_for_tip(tab)
  (card, canvas) = (tab.bounding_box(css("#tip")), tab.bounding_box(stage))
  for target in [css("#tip p"), "Try it", "No thanks"] {
    box = tab.bounding_box(target)
    expect box.x >= 0.0 and box.x + box.width <= F64(width)
    expect box.y >= card.y and box.y + box.height <= F64(height)
  }

  for bead in [30, 90] {
    expect 6.0 < canvas.y + pixel_of(tab, limp.points[bead]).y < card.y - 6.0
  }
}

test "at 1200 by 760, the card covers none of any silhouette, and the loop doesn't move" {
  set_time_limit(5m)
  animal = each(Animal.all)
  tab = open_with("snug.36.22-snug.62.22")
  tab.click(animal.title)
  canvas = tab.bounding_box(stage)
  expect ask_for_tip(tab).ends_with("%.") and tab.bounding_box(stage) == canvas
  lowest = silhouette_of(animal).points.max_by(point => point.y) else panic("no silhouette")
  expect canvas.y + pixel_of(tab, lowest, animal: animal).y + 4.0 < tab.bounding_box(css("#tip")).y

  // His new tie is painted over the knot at 58.
  if animal == :horse { expect knots(tab) == [36, 62, 84] }
}

// The pointer would draw a tie to a knot that's one bead away, and the keyboard doesn't.
fn tie_by_keys(tab: BrowserTab, from: Int, to: Int) {
  point_to(tab, limp.points[from + 3])
  tab.focus(stage)
  for key in ["left", "left", "left", "enter"] { tab.press(key) }
  for _ in from..to { tab.press("right") }
  tab.press("enter")
}

test "four tips in a row are four steps to undo" {
  set_time_limit(5m)
  tab = open_still()
  for (from, to) in [(12, 22), (23, 31), (34, 44), (46, 56), (62, 84), (108, 118)] {
    tie_by_keys(tab, from, to)
  }

  tab.click("Blow")
  expect likeness(tab) == ["53%"] and tab.is_visible("A creature new to science")
  before = saved(tab)
  for words in [
    "Cool a stretch at 10 o'clock: from 53% to 62%.",
    "Slide thread 1 two beads clockwise: from 62% to 66%.",
    "Slide thread 5 two beads clockwise: from 66% to 67%.",
  ] {
    expect ask_for_tip(tab) == words
    tab.click("Try it")
    expect listed(tab)[6..] == ["Cooled 10 o'clock"]
  }

  expect ask_for_tip(tab) == "Cut thread 2: from 67% to 70%."
  expect [14, 23, 31, 34].filter(bead => is_green_at(tab, limp.points[bead])) == [23, 31]
  tab.click("Try it")
  expect saved(tab).contains(`"snug.14.10-snug.34.10-snug.46.10-snug.64.22-snug.108.10-chill.67.7"`)
  for _ in 0..4 { tab.click("Undo") }
  expect saved(tab) == before
}

test "a tie by hand sends the tip away, and if no change helps there's nothing to try" {
  set_time_limit(3m)
  tab = open_still()
  tab.click("Swan")
  for start in [10, 20, 30] { drag_beads(tab, start, start + 5, animal: :swan) }
  expect ask_for_tip(tab) == "Add a snug tie at 11 o'clock: from 58% to 63%."
  drag_beads(tab, 40, 45, animal: :swan)
  expect said(tab) == "" and not tab.is_visible("Try it")
  expect ask_for_tip(tab) == "No one small change helps." and not tab.is_visible("Try it")
}

test "he has a tip for his own horse, and doesn't lead back to it" {
  set_time_limit(3m)
  tab = open_still()
  borrow_masters(tab)
  expect ask_for_tip(tab) == "Slide thread 7 one bead clockwise: from 81% to 82%."
  tab.click("No thanks")
  expect said(tab) == ""
  make_first_thread_snug(tab)
  expect ask_for_tip(tab) == "Slide thread 1 one bead counterclockwise: from 79% to 80%."
}

test "a friend's piece offers no tip, none leads back to it, and what's aside stays" {
  set_time_limit(2m)
  tab = open_still()
  drag_beads(tab, 12, 22)
  tab.visit(
    "/?animal=horse&threads=snug.3.9-snug.14.10-snug.36.11-snug.47.9-snug.62.22-slack.106.12"
  )
  wait(600ms)
  tab.press("h")
  expect likeness(tab) == ["69%"] and not tab.is_visible("Ask for a tip") and said(tab) == ""
  tab.click("Start from these threads")
  tab.click(css(".marks li:last-child button", text: "Snug"))
  expect ask_for_tip(tab) == "Make thread 1 slack: from 64% to 68%."
  tab.click("Try it")
  tab.click(swap_button)
  expect knots(tab) == [12, 22]
}

test "he shows his progress, ignores a second asking, and changes nothing" {
  set_time_limit(2m)
  tab = open_still()
  drag_beads(tab, 12, 22)
  tab.click("Undo")
  before = saved(tab)
  tab.click("Ask for a tip")
  var shown: List<Int> = [0]
  for key in ["h", "c", "h"] {
    tab.press(key)
    wait(60ms)
    shown.push(tab.attribute(css("#tip progress"), "value")?.to_int() else panic("no progress"))
  }

  expect shown[0] <= shown[1] < shown[2] < shown[3] and said(tab) == thinking
  expect tab.attribute(ice, "aria-pressed") == "true"
  _ = hear_out(tab)
  tab.press("tab")
  expect tab.is_focused("Try it")
  expect saved(tab) == before and tab.is_disabled("Undo") and tab.is_enabled("Redo")
}

// Either waits for the tip, or leaves him part of the way there.
fn start_asking(tab: BrowserTab, waits: Bool) {
  tab.click("Ask for a tip")
  if waits { _ = hear_out(tab) } else { wait(50ms) }
  expect tab.is_visible(if waits { "Try it" } else { thinking })
}

fn expect_silence(tab: BrowserTab) {
  expect said(tab) == ""
  wait(5s)
  expect said(tab) == "" and not tab.is_visible("Try it") and not tab.is_visible("No thanks")
}

test "a cut in another tab dismisses the tip, or stops his thinking" {
  set_time_limit(3m)
  (first, second) = (open_still(), open_still())
  tie_six(first)
  start_asking(first, each(true, false))
  second.click("Cut thread 1")
  expect listed(first).size == 5
  expect_silence(first)
}

test "he stops thinking at a refusal, a breath, another animal or a change, even one that's undone" {
  set_time_limit(3m)
  tab = open_still()
  store(tab, Saved { asides: only(:horse, "snug.5.10") })
  for start in [55, 85] { drag_beads(tab, start, start + 10) }
  tab.click("Undo")
  start_asking(tab, false)
  steps = each(
    "escape",
    "No thanks",
    "Blow",
    "Watch the master",
    "Swan",
    "Swan > Horse",
    "Undo > Redo",
    "Redo",
    "Tight > Snug",
    swap_button,
  )

  for step in steps.split_text(" > ") {
    if step == "escape" { tab.press(step) } else { tab.click(step) }
  }

  expect_silence(tab)
}

test "a tip outlasts another tab's save, unless that changes which marks are borrowed" {
  set_time_limit(2m)
  tab = open_still()
  start_asking(tab, true)
  store(tab, Saved { drafts: only(:swan, "snug.5.10"), asides: only(:horse, "snug.5.10") })
  tab.click("Horse")
  expect tab.is_visible(swap_button) and tab.is_visible("Try it")
  store(tab, Saved { friends: only(:horse, "slack.68.12") })
  expect_silence(tab)
}

test "in a tab that slept, a tip isn't made on threads that it wasn't worked out for" {
  set_time_limit(2m)
  tab = open_still()
  start_asking(tab, true)
  (newer, marks_left) = each(
    (Saved { drafts: only(:horse, "snug.25.10") }, 1),
    (Saved { friends: only(:horse, "slack.68.12") }, 0),
  )
  store(tab, newer, is_heard: false)
  tab.click("Try it")
  expect listed(tab).size == marks_left and not pulls(tab).has("Slack")
  expect_silence(tab)
}

test "asking just after he was stopped gives the tip for the new threads" {
  set_time_limit(2m)
  tab = open_still()
  drag_beads(tab, 12, 22)
  start_asking(tab, false)
  for key in ["ctrl+z", "h"] { tab.press(key) }
  expect hear_out(tab) == "Add a slack tie at 10 o'clock: from 47% to 55%."
}

test "on a phone, a double tap asks once and tries once, and presses nothing behind the card" {
  set_time_limit(2m)
  tab = open_still()
  tab.resize(375, each(480, 600))
  tab.double_click("Ask for a tip")
  _ = hear_out(tab)
  tab.double_click("Try it")
  expect listed(tab) == ["Limb 10 o'clock"] and tab.attribute(ice, "aria-pressed") == "false"
  expect caption(tab).starts_with("The more sugar")
}

test "asking lets go of a half-tied thread, and beginning another leaves the tip" {
  set_time_limit(2m)
  tab = open_still()
  drag_beads(tab, 36, 36)
  expect caption(tab) == "Now pick where the other end goes."
  tip = ask_for_tip(tab)
  expect tip == "Add a slack tie at 10 o'clock: from 47% to 55%."
  drag_beads(tab, 47, 47)
  expect listed(tab) == [] and caption(tab) == "Now pick where the other end goes."
  expect said(tab) == tip and tab.is_visible("Try it")
}

test "a tip that adjusts a mark keeps the choice, and one that adds or cuts a mark drops it" {
  set_time_limit(3m)
  (threads, verb, stays_chosen) = each(
    ("snug.3.9-snug.14.10-snug.36.11-snug.47.9-snug.62.22-snug.106.12", "Make", true),
    ("snug.36.22-snug.62.22", "Add", false),
    ("snug.20.20-snug.26.8", "Cut", false),
  )

  tab = open_with(threads)
  expect ask_for_tip(tab).starts_with(verb)
  tab.click("Adjust 1")
  expect chosen(tab) == ["1"]
  tab.click("Try it")
  expect said(tab) == "" and chosen(tab).has("1") == stays_chosen
}
