// Marks whose numbers lie on each other.
import test_tabs { BrowserTab, TestColor, wait }
import vectors { vec2 }
import ./helpers {
  ask_for_tip, chosen, drag_beads, ends, ice, open_stall, open_with, pixel_of, stage,
}
import ./rules/helpers as marks { chill, tie }
import ./rules/lie { tag_of }
import ./rules/plan { Mark }
import ./rules/outline { Point }

with test_tabs

// Presses that many pixels from the middle of a mark's number, and slides it by some beads.
fn drag_tag(tab: BrowserTab, mark: Mark, offset: Point, beads: Int) {
  slid = Mark { ..mark, stretch: mark.stretch.slid(beads) }
  (from, to) = (pixel_of(tab, tag_of(mark)) + offset, pixel_of(tab, tag_of(slid)) + offset)
  tab.point_at(stage, from.x, from.y)
  tab.pointer_down()
  tab.point_at(stage, to.x, to.y)
  tab.pointer_up()
}

// Two rows of pixels across the place where a mark's digit is.
fn digit_at(tab: BrowserTab, mark: Mark) -> List<TestColor> {
  wait(400ms)
  middle = pixel_of(tab, tag_of(mark))
  [-3.0, 3.0].flat_map(down => {
    List.filled_by(9, across => tab.color_at(stage, middle.x + F64(across - 4), middle.y + down))
  })
}

test "dragging the chosen stretch's number slides that stretch, and not one that's under it" {
  tab = open_stall()
  tab.click(ice)
  drag_beads(tab, 100, 100)
  one = digit_at(tab, chill(98, 4))
  drag_beads(tab, 96, 104)
  tab.click("Adjust 2")
  expect digit_at(tab, chill(98, 4)) != one
  drag_tag(tab, chill(96, 8), vec2(-3.0, 0.0), 10)
  expect ends(tab) == ["98 to 102", "106 to 114"] and chosen(tab) == ["2"]

  for button in ["Undo", "Adjust 1"] { tab.click(button) }
  expect digit_at(tab, chill(98, 4)) == one
  drag_tag(tab, chill(98, 4), vec2(3.0, 0.0), 10)
  expect ends(tab) == ["108 to 112", "96 to 104"]
}

test "a click on a thread's number chooses that thread, and not one that's under it" {
  tab = open_stall()
  for (from, to) in [(80, 100), (82, 98)] { drag_beads(tab, from, to) }
  drag_tag(tab, tie(82, 16), vec2(0.0, 4.0), 0)
  expect chosen(tab) == ["2"] and ends(tab) == ["80 to 100", "82 to 98"]
}

test "of three numbers in one place, the chosen or else the last shows, and a press takes it" {
  set_time_limit(3m)
  (choice, top) = each((0, 3), (1, 1), (2, 2), (3, 3))
  (stacked, elsewhere) = (["chill.98.4", "chill.96.8", "chill.97.6"], ["chill.20.4", "chill.40.4"])
  alone = open_with((elsewhere[..top - 1] + [stacked[top - 1]]).join("-"))
  digit = digit_at(alone, chill(98, 4))
  alone.close()

  tab = open_with(stacked.join("-"))
  for offset in [
    vec2(-9.0, 0.0), vec2(9.0, 0.0), vec2(0.0, -9.0), vec2(0.0, 9.0), vec2(-14.0, 0.0),
  ] {
    tab.press("escape")
    if choice > 0 { tab.click("Adjust {choice}") }
    expect digit_at(tab, chill(98, 4)) == digit
    drag_tag(tab, chill(98, 4), offset, 0)
    expect chosen(tab) == ["{top}"]
  }
}

test "a tip about a mark doesn't bring its number on top of one that a press would take" {
  set_time_limit(2m)
  tab = open_with("snug.20.20-snug.26.8")
  two = digit_at(tab, tie(26, 8))
  expect ask_for_tip(tab) == "Cut thread 1: from 39% to 46%."
  expect digit_at(tab, tie(26, 8)) == two
  drag_tag(tab, tie(26, 8), vec2(0.0, -3.0), 0)
  expect chosen(tab) == ["2"]
}
