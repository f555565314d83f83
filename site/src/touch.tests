// Which touches on the picture scroll the page, and which work on the loop.
import random
import test_tabs { BrowserTab, wait }
import vectors { vec2 }
import ./helpers {
  caption, chosen, drag, ends, ice, likeness, open_touch_screen, pixel_of, scrolled, stage,
}
import ./rules/helpers as marks { chill }
import ./rules/lie { tag_of }
import ./rules/limp
import ./rules/outline { Point, inward_at }
import ./save_helpers { put_on_loop, saved }

with test_tabs

// This goes from one of the canvas's pixels to another, and gives how far the page scrolled.
fn swipe(tab: BrowserTab, from: Point, to: Point) -> F64 {
  tab.finger_down(stage, from.x, from.y)
  before = scrolled(tab)
  if to != from { tab.finger_move(stage, to.x, to.y) }
  tab.finger_up()
  wait(600ms)
  scrolled(tab) - before
}

fn at_bead(tab: BrowserTab, bead: Int) -> Point { pixel_of(tab, limp.points[bead]) }

fn tap_bead(tab: BrowserTab, bead: Int) { _ = swipe(tab, at_bead(tab, bead), at_bead(tab, bead)) }

fn scroll_to_top(tab: BrowserTab) {
  tab.scroll_by(stage, 0.0, -2000.0)
  wait(1s)
  expect scrolled(tab) == 0.0
}

test "a swipe from below the loop or over a piece scrolls, and a drag across the loop ties" {
  tab = open_touch_screen(390, 664)
  box = tab.bounding_box(stage)
  (middle, top) = (vec2(box.width, box.height) / 2.0, vec2(box.width / 2.0, 30.0))
  distance = swipe(tab, vec2(middle.x, box.height - 20.0), top)
  expect ends(tab) == [] and tab.is_disabled("Undo") and distance > 100.0

  scroll_to_top(tab)
  expect swipe(tab, at_bead(tab, 30), at_bead(tab, 90)) == 0.0 and ends(tab) == ["30 to 90"]

  tab.tap("Blow")
  expect likeness(tab).size == 1 and swipe(tab, middle, top) > 100.0
}

test "a finger drags a number that lies outside the loop, and the page doesn't scroll" {
  tab = open_touch_screen(390, 664)
  tab.tap(ice)
  scroll_to_top(tab)
  tap_bead(tab, 100)
  expect ends(tab) == ["98 to 102"]
  (from, to) = (pixel_of(tab, tag_of(chill(98, 4))), pixel_of(tab, tag_of(chill(108, 4))))
  expect swipe(tab, from, to) == 0.0 and ends(tab) == ["108 to 112"]
}

// A phone that shows a limb, and a cooled stretch whose number lies outside the loop.
fn open_marked() -> BrowserTab {
  tab = open_touch_screen(390, 664)
  put_on_loop(tab, "snug.36.11-chill.88.4")
  tab
}

// That many units outside the loop, or inside it if that's negative.
fn off_bead(bead: Int, distance: F64) -> Point {
  limp.points[bead] - inward_at(limp.points, bead) * distance
}

// A tap counts as on the loop within 32 units of it, and as on a number within 13.
fn draw_clear_start(tab: BrowserTab, edit chance: random.Rng) -> Point {
  box = tab.bounding_box(stage)
  loop {
    point =
      off_bead(chance.below(120), 33.0 + 150.0 * chance.float() * chance.float() * chance.float())
    pixel = pixel_of(tab, point)
    is_on_canvas = 2.0 < pixel.x < box.width - 2.0 and 2.0 < pixel.y < box.height - 2.0
    if is_on_canvas and (point - tag_of(chill(88, 4))).length() > 14.0 { return pixel }
  }
}

const upward = vec2(0.0, -100.0)

type Doing = tying | cooling | half_tied | adjusting

test "a clear touch scrolls the page, and changes no mark wherever it ends" {
  set_time_limit(4m)
  doing = each(Doing.all)
  tab = open_marked()
  match doing {
    :tying => {}
    :cooling => tab.tap(ice)
    :half_tied => tap_bead(tab, 10)
    :adjusting => tab.tap("Adjust 2")
  }

  var chance = random.new(Int(doing))
  (before, advice) = (saved(tab), caption(tab))
  starts = List.filled_by(4, _ => draw_clear_start(tab, edit chance))
  for start in starts {
    scroll_to_top(tab)
    _ = swipe(tab, start, at_bead(tab, chance.below(120)))
    scroll_to_top(tab)
    expect swipe(tab, start, start + upward) > 50.0
    expect saved(tab) == before and caption(tab) == advice
  }

  // A tap on the sky lets go of the chosen mark, as a click does.
  scroll_to_top(tab)
  for start in starts {
    expect swipe(tab, start, start) == 0.0 and saved(tab) == before
  }

  expect tab.is_disabled("Undo") and chosen(tab) == []
  if doing == :half_tied {
    tap_bead(tab, 22)
    expect ends(tab) == ["36 to 47", "88 to 92", "10 to 22"]
  }
}

test "a touch in the loop, near it or on a number never scrolls the page" {
  set_time_limit(2m)
  tab = open_marked()
  var chance = random.new(0)
  starts = [off_bead(30, 31.0), off_bead(90, 36.0), vec2(0.0, 0.0)][..]
    + List.filled_by(8, _ => off_bead(chance.below(120), 31.0 - 100.0 * chance.float()))

  for start in starts {
    before = saved(tab)
    expect swipe(tab, pixel_of(tab, start), pixel_of(tab, start) + upward) == 0.0
    if saved(tab) != before { tab.press("ctrl+z") }
  }
}

test "while a piece is blown or shown, a touch where the loop was scrolls the page" {
  set_time_limit(2m)
  tab = open_marked()

  // The page is short during a breath, so this leaves it somewhere to scroll to.
  tab.resize(390, 450)
  is_shown = each(false, true)
  tab.set_reduced_motion(is_shown)
  tab.tap("Blow")
  before = saved(tab)
  for start in [at_bead(tab, 30), pixel_of(tab, tag_of(chill(88, 4)))] {
    expect swipe(tab, start, start + vec2(0.0, -60.0)) > 20.0 and saved(tab) == before
  }

  expect likeness(tab).is_empty() != is_shown
}

test "a mouse still ties from the sky" {
  tab = open_marked()
  drag(tab, off_bead(30, 60.0), limp.points[90])
  expect ends(tab)[2..] == ["30 to 90"]
}

test "a finger that rests on the sky keeps a second from tying, until it lifts" {
  tab = open_touch_screen(390, 664)
  (box, bead) = (tab.bounding_box(stage), at_bead(tab, 36))
  tab.finger_down(stage, box.width / 2.0, box.height - 20.0)
  tab.finger_down(stage, bead.x, bead.y, finger: 2)
  tab.finger_up(finger: 2)
  expect caption(tab).starts_with("Drag between any two points")
  tab.finger_up()
  tap_bead(tab, 36)
  expect caption(tab) == "Now pick where the other end goes."
}

test "a finger that stays after the first has lifted scrolls only if the first was clear" {
  tab = open_touch_screen(390, 664)
  box = tab.bounding_box(stage)
  sky = vec2(box.width / 2.0, box.height - 20.0)
  was_clear = each(true, false)
  first = if was_clear { sky + vec2(60.0, 0.0) } else { at_bead(tab, 36) }
  tab.finger_down(stage, first.x, first.y)
  tab.finger_down(stage, sky.x, sky.y, finger: 2)
  tab.finger_up()
  tab.finger_move(stage, sky.x, 30.0, finger: 2)
  tab.finger_up(finger: 2)
  wait(600ms)
  expect ends(tab) == []
  expect if was_clear { scrolled(tab) > 100.0 } else { scrolled(tab) == 0.0 }
}
