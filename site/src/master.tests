import test_tabs { BrowserTab, css, wait }
import vectors { vec2 }
import ./helpers {
  ask_for_tip, drag_beads, hear_out, likeness, open_stall, paint_at, pixel_of, pulls, said, stage,
}
import ./rules/helpers as marks { tie }
import ./rules/lie { tag_of }
import ./rules/limp
import ./rules/outline { Point }
import ./rules/piece
import ./rules/recipe

with test_tabs

// Pieces are ready at once in this tab.
fn open_still() -> BrowserTab {
  tab = open_stall()
  tab.set_reduced_motion(true)
  tab
}

fn tie_six(tab: BrowserTab) {
  for (from, to) in [(3, 12), (14, 24), (36, 47), (47, 56), (62, 84), (106, 118)] {
    drag_beads(tab, from, to)
  }
}

test "a tip that's tried blows to its figure and goes on the shelf, and the verdict offers the next" {
  set_time_limit(3m)
  tab = open_still()
  tie_six(tab)
  expect ask_for_tip(tab) == "Make thread 6 slack: from 64% to 69%."
  expect tab.count(css(".shelf .candy")) == 0
  tab.click("Try it")
  expect pulls(tab) == ["Snug", "Snug", "Snug", "Snug", "Snug", "Slack"]
  expect said(tab) == "" and tab.is_focused("Blow")
  tab.click("Blow")
  expect likeness(tab) == ["69%"] and tab.is_visible("Your piece")
  expect tab.is_visible("Horse, best 69%") and tab.count(css(".shelf .won")) == 2
  expect ask_for_tip(tab) == "Add a snug tie at 12 o'clock: from 69% to 71%."
  expect likeness(tab) == [] and pulls(tab).size == 6
}

test "H asks for a tip, and Escape dismisses it" {
  set_time_limit(2m)
  tab = open_still()
  tab.click("Goldfish")
  tab.press("h")
  expect hear_out(tab) == "Add a snug tie at 2 o'clock: from 67% to 70%."
  tab.press("escape")
  expect said(tab) == "" and not tab.is_visible("Try it")
}

// Shows these threads on the horse.
fn open_with(threads: Str) -> BrowserTab {
  tab = open_still()
  tab.store(:local, "sugar-horse", `{"drafts":{"horse":"` + threads + `"}}`)
  wait(400ms)
  tab
}

fn is_green_at(tab: BrowserTab, point: Point) -> Bool {
  pixel = pixel_of(tab, point)
  color = tab.color_at(stage, pixel.x, pixel.y)
  color.g > color.r + 40 and color.g > color.b + 20
}

// A painted outline rounds each corner, and passes through the middle of each edge.
fn outline_of(threads: Str) -> List<Point> {
  corners = piece.blow(recipe.parse(:horse, threads) else panic("not a plan")).points
  List.filled_by(corners.size - 1, edge => corners[edge].mix(corners[edge + 1], 0.5))
}

test "the canvas shows a new tie's place, and its piece in another color than the last try" {
  set_time_limit(2m)
  tab = open_still()
  tab.click("Blow")
  expect ask_for_tip(tab) == "Add a slack tie at 10 o'clock: from 47% to 55%."
  expect [65, 68, 74, 80, 83].filter(bead => is_green_at(tab, limp.points[bead])) == [68, 80]
  promised = outline_of("slack.68.12")
  expect (promised[20..40] + promised[72..77]).all(point => is_green_at(tab, point))
  expect outline_of("")[86..98].count(point => paint_at(tab, point) == :amber) >= 3
  tab.click("No thanks")
  expect not (promised[20..40] + [limp.points[68]]).any(point => is_green_at(tab, point))
}

test "the canvas rings the thread to slide, and shows where its knots would go" {
  set_time_limit(2m)
  tab = open_with("snug.12.10-snug.23.8-snug.34.10-snug.46.10-snug.62.22-snug.108.10-chill.67.7")
  expect ask_for_tip(tab) == "Slide thread 1 two beads clockwise: from 62% to 66%."
  expect [12, 14, 22, 24].filter(bead => is_green_at(tab, limp.points[bead])) == [14, 24]
  above = vec2(0.0, -13.5)
  expect [tie(12, 10), tie(34, 10)].map(mark => is_green_at(tab, tag_of(mark) + above))
    == [true, false]
}

test "on a phone, the tip, its buttons and the whole loop are in the window together" {
  set_time_limit(3m)
  (width, height) = each((320, 480), (390, 750), (568, 300), (844, 340))
  tab = open_still()
  tab.resize(width, height)
  _ = ask_for_tip(tab)
  (card, canvas) = (tab.bounding_box(css("#tip")), tab.bounding_box(stage))
  for target in [css("#tip p"), "Try it", "No thanks"] {
    box = tab.bounding_box(target)
    expect box.x >= 0.0 and box.x + box.width <= F64(width)
    expect box.y >= card.y and box.y + box.height <= F64(height)
  }

  for bead in [30, 90] {
    expect 6.0 < canvas.y + pixel_of(tab, limp.points[bead]).y < card.y - 6.0
  }
}
