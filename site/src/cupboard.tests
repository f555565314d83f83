import random
import test_tabs { BrowserTab, css, wait }
import ./helpers {
  borrow_masters, drag_beads, knots, listed, open_stall, open_still, point_to, stage, swap_button,
}
import ./rules/limp
import ./rules/animal { Animal }
import ./save_helpers { Saved, has_drafts, only, store, store_text }

with test_tabs

test "choosing an animal shows the threads that were saved while this tab slept, and keeps them" {
  tab = open_stall()
  drafts = only(:swan, "snug.25.10")
  store(tab, Saved { drafts }, is_heard: false)
  tab.click("Swan")
  expect has_drafts(tab, drafts) and listed(tab) == ["Limb 6 o'clock"]
}

test "choosing an animal keeps saved threads that this version can't read" {
  tab = open_stall()
  drafts = only(:swan, "springy.25.10")
  store(tab, Saved { drafts })
  tab.click("Swan")
  expect has_drafts(tab, drafts) and listed(tab) == []
}

// Everything that a player can do without changing a mark.
type Look = animal | tool | blow | master | link | reload | undo | redo | tap

fn look(tab: BrowserTab, how: Look, animal: Animal) {
  match how {
    :animal => tab.click(css(".shelf button:nth-child({Int(animal) + 1})"))
    :tool => for key in ["c", "t"] { tab.press(key) }
    :blow => tab.click("Blow")
    :master => tab.click("Watch the master")
    :link => tab.visit("/?animal={animal.name}&threads=snug.60.20")
    :reload => tab.reload()
    :undo => tab.press("ctrl+z")
    :redo => tab.press("ctrl+shift+z")
    :tap => drag_beads(tab, 100, 100)
  }

  wait(600ms)
  tab.press("escape")
}

test "only a change to a mark changes any saved threads, whatever was saved and whenever" {
  set_time_limit(2m)
  var chance = random.new(each(0..3)), looks = Look.all[..] + Look.all
  chance.shuffle(edit looks)
  tab = open_still()
  for how in looks {
    drafts = Map.of(Animal.all, animal => {
      (Text(animal.name), "{["snug", "springy"][chance.below(2)]}.{chance.below(60)}.10")
    })

    store(tab, Saved { drafts }, is_heard: chance.below(2) == 0)
    look(tab, how, Animal.all[chance.below(6)])
    expect has_drafts(tab, drafts)
  }
}

test "a tie in one tab is added to the threads that another has tied" {
  (first, second) = (open_stall(), open_stall())
  drag_beads(second, 25, 35)
  drag_beads(first, 85, 95)
  second.reload()
  expect listed(second) == ["Limb 6 o'clock", "Limb 12 o'clock"]
}

test "an undo in one tab doesn't erase the threads that another has tied since" {
  (first, second) = (open_stall(), open_stall())
  drag_beads(first, 85, 95)
  second.reload()
  wait(400ms)
  drag_beads(second, 25, 35)
  first.press("ctrl+z")
  second.reload()
  expect listed(second) == ["Limb 12 o'clock", "Limb 6 o'clock"]
}

// Every way to change the marks.
type Edit = tie | cut | start_over | undo | redo | borrow | swap

fn make(tab: BrowserTab, how: Edit, start: Int) {
  match how {
    :tie => drag_beads(tab, start, start + 10)
    :cut => if tab.is_visible("Cut thread 1") { tab.click("Cut thread 1") }
    :start_over => if not tab.is_disabled("Start over") { tab.click("Start over") }
    :undo => tab.press("ctrl+z")
    :redo => tab.press("ctrl+shift+z")
    :borrow => {
      borrow_masters(tab)
      if tab.is_visible("Drop them") { tab.click("Drop them") }
    }
    :swap => if tab.is_visible(swap_button) { tab.click(swap_button) }
  }

  wait(600ms)
}

test "whichever of three tabs changes the marks, they all show what's saved" {
  set_time_limit(2m)
  var chance = random.new(each(0..2)), edits = Edit.all[..] + Edit.all + [:tie, :tie, :tie]
  chance.shuffle(edit edits)
  tabs = [open_still(), open_still(), open_still()]
  for how in edits {
    make(tabs[chance.below(3)], how, chance.below(110))
    expect tabs.all(tab => listed(tab) == listed(tabs[0]))
    expect tabs.all(tab => tab.is_visible(swap_button) == tabs[0].is_visible(swap_button))
  }

  expect listed(open_stall()) == listed(tabs[0])
}

test "no change in a tab that slept replaces threads that it hasn't shown" {
  set_time_limit(2m)
  tab = open_still()
  store(tab, Saved { asides: only(:horse, "snug.5.10") })
  for start in [55, 85] { drag_beads(tab, start, start + 10) }
  tab.click("Undo")
  drafts = only(:horse, "snug.25.10")
  store(tab, Saved { drafts }, is_heard: false)
  make(tab, each(Edit.all), 100)
  expect has_drafts(tab, drafts) and listed(tab) == ["Limb 6 o'clock"]
}

test "no change in a tab that slept replaces threads that were set aside meanwhile" {
  set_time_limit(2m)
  tab = open_still()
  store(tab, Saved { asides: only(:horse, "snug.5.10") })
  for start in [55, 85] { drag_beads(tab, start, start + 10) }
  tab.click("Undo")
  newer = Saved { drafts: only(:horse, "snug.55.10"), asides: only(:horse, "snug.25.10") }
  store(tab, newer, is_heard: false)
  make(tab, each(Edit.all), 100)
  expect listed(tab) == ["Limb 9 o'clock"] and tab.is_disabled("Undo")
  tab.click(swap_button)
  expect listed(tab) == ["Limb 6 o'clock"]
}

test "a yes doesn't drop threads that another tab set aside while the question was open" {
  (first, second) = (open_still(), open_stall())
  drag_beads(first, 25, 35)
  borrow_masters(first)
  first.click("Start over")
  drag_beads(first, 55, 65)
  borrow_masters(first)
  second.click(swap_button)
  first.click("Drop them")
  expect first.is_visible("Another tab changed your threads, so nothing was dropped.")
  expect listed(first) == ["Limb 6 o'clock"]
  first.click(swap_button)
  expect listed(first) == ["Limb 9 o'clock"]
}

test "a save from before threads could be set aside opens with nothing aside" {
  tab = open_stall()
  best = `{"recipe":"","likeness":50,"outline":[{"x":0,"y":0},{"x":90,"y":0},{"x":0,"y":90}]}`
  before = `{"latest":"horse","drafts":{"horse":"snug.25.10"},"bests":{"horse":` + best + `}}`
  store_text(tab, before)
  tab.reload()
  expect listed(tab) == ["Limb 6 o'clock"] and tab.is_visible("My best, 50%")
  expect not tab.is_visible(swap_button)
}

test "work on another animal in another tab leaves this one's gesture and its undo alone" {
  (first, second) = (open_stall(), open_stall())
  drag_beads(first, 25, 35)
  drag_beads(first, 85, 85)
  second.click("Swan")
  drag_beads(second, 55, 65, animal: :swan)
  drag_beads(first, 95, 95)
  expect listed(first) == ["Limb 6 o'clock", "Limb 12 o'clock"]
  for _ in 0..2 { first.click("Undo") }
  expect listed(first) == []
}

test "a thread that another tab cuts is let go, if it's being dragged" {
  (first, second) = (open_stall(), open_stall())
  drag_beads(first, 25, 35)
  first.click("Adjust 1")
  point_to(first, limp.points[35])
  first.pointer_down()
  second.click("Cut thread 1")
  point_to(first, limp.points[45])
  first.pointer_up()
  expect knots(first) == [] and listed(first) == []
}

test "threads that couldn't be saved stay on the bench, even when another tab saves" {
  tab = open_stall()
  tab.set_storage_full(true)
  for start in [25, 55, 85] { drag_beads(tab, start, start + 10) }
  tab.click("Undo")
  expect listed(tab) == ["Limb 6 o'clock", "Limb 9 o'clock"]
  tab.set_storage_full(false)
  store(tab, Saved { drafts: only(:swan, "snug.25.10") }, is_heard: each(true, false))
  wait(400ms)
  for animal in ["Swan", "Horse"] { tab.click(animal) }
  drag_beads(tab, 85, 95)
  expect listed(tab) == ["Limb 6 o'clock", "Limb 9 o'clock", "Limb 12 o'clock"]
  expect tab.has_text(css("[role=alert]"), "couldn't be saved")
}

test "threads that couldn't be saved are saved with the next change, once there's room" {
  tab = open_stall()
  tab.set_storage_full(true)
  drag_beads(tab, 25, 35)
  tab.set_storage_full(false)
  drag_beads(tab, 85, 95)
  tab.reload()
  expect listed(tab) == ["Limb 6 o'clock", "Limb 12 o'clock"]
}

test "each animal keeps its own threads, through a reload too" {
  tab = open_stall()
  drag_beads(tab, 25, 35)
  drag_beads(tab, 55, 65)
  tab.click("Undo")
  tab.click("Swan")
  drag_beads(tab, 85, 95, animal: :swan)
  tab.reload()
  wait(400ms)
  expect tab.texts(css(".shelf [aria-pressed=true] .title")) == ["Swan"]
  expect listed(tab) == ["Limb 12 o'clock"]
  tab.click("Horse")
  expect knots(tab) == [25, 35]
}

test "a redo is kept too" {
  tab = open_stall()
  drag_beads(tab, 25, 35)
  tab.click("Undo")
  tab.click("Redo")
  tab.reload()
  expect listed(tab) == ["Limb 6 o'clock"]
}

test "an undo or a redo that has nothing to do doesn't overwrite another tab's threads" {
  (idle, busy) = (open_stall(), open_stall())
  drag_beads(busy, 25, 35)
  idle.focus(stage)
  idle.press(each("ctrl+z", "ctrl+shift+z"))
  wait(400ms)
  busy.reload()
  expect listed(busy) == ["Limb 6 o'clock"]
}

test "a saved plan with too many ties, or damaged text, gives a bare loop" {
  tab = open_stall()
  five = "snug.0.9-snug.20.9-snug.40.9-snug.60.9-snug.80.9"
  if each(true, false) {
    store(tab, Saved { latest: "swan", drafts: only(:swan, five) })
  } else {
    store_text(tab, "?")
  }

  tab.reload()
  expect listed(tab) == [] and tab.is_visible("Blow")
}
