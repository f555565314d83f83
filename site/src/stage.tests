import test_tabs { BrowserTab }
import ./helpers {
  caption, drag, drag_beads, ice, knots, listed, open_stall, open_touch_screen, paint_at, pixel_of,
  stage, supplies,
}
import ./rules/helpers as marks { tie }
import ./rules/lie { tag_of }
import ./rules/limp

with test_tabs

test "a drag between two beads ties them, and the knots are painted there" {
  tab = open_stall()
  drag_beads(tab, 36, 47)
  expect supplies(tab) == ["6 of 7 left", "3 of 3 left"]
  expect [33, 36, 41, 47, 50].map(bead => paint_at(tab, limp.points[bead]))
    == [:amber, :thread, :amber, :thread, :amber]
}

test "two taps tie a thread too, and a second tap in the same place calls it off" {
  tab = open_stall()
  drag_beads(tab, 36, 36)
  expect caption(tab) == "Now pick where the other end goes."
  drag_beads(tab, 36, 36)
  expect paint_at(tab, limp.points[36]) == :amber
  drag_beads(tab, 10, 10)
  drag_beads(tab, 22, 22)
  expect supplies(tab)[0] == "6 of 7 left" and paint_at(tab, limp.points[10]) == :thread
}

test "a stray tap on the sky does nothing, with either tool" {
  tab = open_stall()
  sky = vec2(60.0, -200.0)
  drag(tab, sky, sky)
  expect caption(tab) == "Drag between any two points on the loop to tie them. Try the two rings."
  tab.click(ice)
  drag(tab, sky, sky)
  expect supplies(tab) == ["7 of 7 left", "3 of 3 left"]
}

test "a thread that's too short, or tied twice, is refused with a reason" {
  tab = open_stall()
  drag_beads(tab, 36, 39)
  expect caption(tab) == "Those knots are too close together. Tie across a little more sugar."
  drag_beads(tab, 36, 47)
  drag_beads(tab, 47, 36)
  expect caption(tab) == "You've already done that very stretch."
  expect supplies(tab)[0] == "6 of 7 left"
}

test "dragging across the middle and back again spends only one thread" {
  tab = open_stall()
  drag_beads(tab, 30, 90)
  drag_beads(tab, 90, 30)
  expect caption(tab) == "You've already done that very stretch."
  expect supplies(tab)[0] == "6 of 7 left"
}

test "the caption speaks of a waist only while the last mark is one" {
  tab = open_stall()
  drag_beads(tab, 30, 85)
  expect caption(tab)
    == "A thread across the middle holds the body in, and makes a waist. Drag a number to move it."
  drag_beads(tab, 5, 15)
  expect caption(tab).starts_with("The more sugar a thread cuts off")
}

test "a swan has no fifth thread" {
  tab = open_stall()
  tab.click("Swan")
  for start in [0, 20, 40, 60, 80] { drag_beads(tab, start, start + 10, animal: :swan) }
  expect supplies(tab)[0] == "0 of 4 left"
  expect caption(tab) == "All 4 threads are tied. Move one, or cut one."
  expect paint_at(tab, limp.points[80], animal: :swan) == :amber
}

test "each animal starts with its own number of threads" {
  tab = open_stall()
  for (title, count) in [
    ("Goldfish", 4), ("Swan", 4), ("Rabbit", 5), ("Elephant", 5), ("Giraffe", 7), ("Horse", 7),
  ] {
    tab.click(title)
    expect supplies(tab)[0] == "{count} of {count} left"
  }
}

test "there's no fourth stretch to cool" {
  tab = open_stall()
  tab.click(ice)
  for start in [0, 30, 60, 90] { drag_beads(tab, start, start + 5) }
  expect supplies(tab) == ["7 of 7 left", "0 of 3 left"]
  expect caption(tab) == "Only 3 stretches can be cooled. Move one, or warm one."
}

test "the ice cools only a short stretch, however far it's dragged" {
  tab = open_stall()
  tab.click(ice)
  drag_beads(tab, 80, 110)
  expect supplies(tab) == ["7 of 7 left", "2 of 3 left"]
  expect [77, 80, 90, 93].map(bead => paint_at(tab, limp.points[bead]))
    == [:amber, :frost, :frost, :amber]
}

test "dragging a tag slides its thread, and dragging an end then moves just that end" {
  tab = open_stall()
  drag_beads(tab, 24, 36)
  drag(tab, limp.points[30] - vec2(0.0, 26.0), limp.points[90])
  drag_beads(tab, 96, 104)
  tab.click("Adjust 1")
  expect knots(tab) == [84, 104] and supplies(tab)[0] == "6 of 7 left"
  tab.click("Undo")
  expect knots(tab) == [84, 96]
}

test "a shaky tap on a tag chooses its thread without moving it" {
  tab = open_stall()
  drag_beads(tab, 24, 36)
  tag = limp.points[30] - vec2(0.0, 26.0)
  drag(tab, tag, tag + vec2(4.0, 0.0))
  expect caption(tab) == "Drag its number to slide it, or drag either end."
  tab.click("Undo")
  expect knots(tab) == []
}

fn touch(tab: BrowserTab, from: Int, to: Int, finger: Int = 1) {
  (start, end) = (pixel_of(tab, limp.points[from]), pixel_of(tab, limp.points[to]))
  tab.finger_down(stage, start.x, start.y, finger: finger)
  tab.finger_move(stage, end.x, end.y, finger: finger)
}

test "a touch that's interrupted ties nothing, and the next one works" {
  tab = open_touch_screen(390, 800)
  touch(tab, 36, 47)
  tab.cancel_touch()
  expect supplies(tab)[0] == "7 of 7 left" and paint_at(tab, limp.points[36]) == :amber
  touch(tab, 36, 47)
  tab.finger_up()
  expect supplies(tab)[0] == "6 of 7 left"
}

test "a second finger doesn't take over the thread" {
  tab = open_touch_screen(390, 800)
  touch(tab, 36, 47)
  touch(tab, 80, 100, finger: 2)
  tab.finger_up(finger: 2)
  tab.finger_up()
  expect [36, 47, 80, 100].map(bead => paint_at(tab, limp.points[bead]))
    == [:thread, :thread, :amber, :amber]
}

test "a short drag on a long limb's tag slides it a short way" {
  tab = open_stall()
  drag_beads(tab, 105, 15)
  tag = tag_of(tie(105, 30)) + vec2(0.0, 3.0)
  drag(tab, tag, tag - vec2(0.0, 7.0))
  expect listed(tab) == ["Limb 3 o'clock"]
}
