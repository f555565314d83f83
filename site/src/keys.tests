import test_tabs { wait }
import ./helpers { drag_beads, knots, likeness, listed, open_stall, point_to, stage, supplies }
import ./rules/limp

with test_tabs

test "a piece can be tied, cooled and blown with only the keyboard" {
  tab = open_stall()
  tab.focus(stage)
  for key in ["enter", "shift+right", "shift+right", "left", "enter"] { tab.press(key) }
  expect knots(tab) == [90, 99]
  for key in ["c", "shift+left", "space", "left", "left", "space"] { tab.press(key) }
  expect listed(tab) == ["Limb 12 o'clock", "Cooled 12 o'clock"]
  tab.press("b")
  wait(3s)
  expect likeness(tab).size == 1
  tab.press("ctrl+z")
  tab.press("escape")
  expect listed(tab).size == 2
  tab.press("ctrl+z")
  expect listed(tab).size == 1
  tab.press("ctrl+shift+z")
  expect listed(tab).size == 2
}

test "the keyboard can't tie a fifth thread on a swan" {
  tab = open_stall()
  tab.click("Swan")
  tab.focus(stage)
  for key in ["c", "t"] { tab.press(key) }
  for _ in 0..5 {
    for key in ["shift+right", "enter", "shift+right", "enter"] { tab.press(key) }
  }

  expect listed(tab).size == 4 and supplies(tab) == ["0 of 4 left", "3 of 3 left"]
}

test "a key in the middle of a drag calls the drag off" {
  set_time_limit(2m)
  tab = open_stall()
  drag_beads(tab, 5, 15)
  point_to(tab, limp.points[60])
  tab.pointer_down()
  point_to(tab, limp.points[75])
  tab.press(each("escape", "b", "c"))
  tab.pointer_up()
  tab.press("escape")
  expect knots(tab) == [5, 15] and listed(tab).size == 1
}

test "undoing a thread while its end is being dragged drops it" {
  tab = open_stall()
  drag_beads(tab, 5, 15)
  tab.click("Adjust 1")
  point_to(tab, limp.points[15])
  tab.pointer_down()
  point_to(tab, limp.points[25])
  tab.press("ctrl+z")
  point_to(tab, limp.points[30])
  tab.pointer_up()
  expect knots(tab) == [] and listed(tab) == []
}

test "the arrows go on from a thread's loose end, after tabbing away and back" {
  tab = open_stall()
  tab.focus(stage)
  for key in ["shift+right", "enter", "shift+right", "shift+right", "tab", "shift+tab"] {
    tab.press(key)
  }

  for key in ["right", "enter"] { tab.press(key) }
  expect knots(tab) == [95, 106]
}

type Interruption = nothing | tab_away | pointer_leaves | pointer_returns

test "an arrow moves the loose end one bead, however it got there and whatever came between" {
  set_time_limit(2m)
  tab = open_stall()
  if each(true, false) {
    drag_beads(tab, 30, 30)
    point_to(tab, limp.points[40])
  } else {
    point_to(tab, limp.points[30])
    tab.focus(stage)
    for key in ["enter", "shift+right", "shift+right"] { tab.press(key) }
  }

  match each(Interruption.all) {
    :nothing => {}
    :tab_away => for key in ["tab", "shift+tab"] { tab.press(key) }
    :pointer_leaves => tab.hover("Blow")
    :pointer_returns => for bead in [70, 40] { point_to(tab, limp.points[bead]) }
  }

  for key in ["right", "enter"] { tab.press(key) }
  expect knots(tab) == [30, 41]
}
