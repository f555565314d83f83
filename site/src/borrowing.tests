// Plays at random, and compares the page with a slow model of README.md's rules for borrowing. The
// model knows a set of marks only as the sorted parts of its recipe.
import random
import test_tabs { BrowserTab, css, wait }
import ./helpers { byline, drag_beads, horse_label, likeness, listed, open_still, swap_button }
import ./rules/recipe
import ./save_helpers { saved_threads }

with test_tabs

type Marks = List<Text>

fn marks_in(written: Str) -> Marks {
  written.split('-').list().filter(part => not part.is_empty()).map(part => Text(part)).sorted()
}

fn masters_marks() -> Marks { marks_in(recipe.write(recipe.masters(:horse))) }

data Model { on_loop: Marks = [], aside: Marks = [], friends: Marks = [] }

fn Model.has_own_on_loop(self) -> Bool {
  not @on_loop.is_empty() and @on_loop != masters_marks() and @on_loop != @friends
}

fn Model.after_taking(self, marks: Marks, is_from_link: Bool) -> Model {
  repeats_own = marks.is_empty() or marks == @aside or (marks == @on_loop and @has_own_on_loop())
  Model {
    on_loop: marks,
    aside: if @has_own_on_loop() and marks != @on_loop { @on_loop } else { @aside },
    friends: if is_from_link and not repeats_own { marks } else { @friends },
  }
}

fn Model.byline(self) -> Text {
  if @on_loop == masters_marks() { return "The old master's piece" }
  if @on_loop.is_empty() or @has_own_on_loop() { "Your piece" } else { "A friend's piece" }
}

fn Model.can_swap(self) -> Bool { not @aside.is_empty() and @aside != @on_loop }

fn Model.after_swap(self) -> Model {
  Model { ..self, on_loop: @aside, aside: if @has_own_on_loop() { @on_loop } else { [] } }
}

// The model as it has been at each step, and as Redo would make it.
data Game { now: Model = Model {}, past: List<Model> = [], future: List<Model> = [] }

fn Game.go_to(edit self, next: Model) {
  if next == @now { return }
  @past.push(replace(edit @now, next))
  @future.clear()
}

fn saved_loop(tab: BrowserTab) -> Marks { marks_in(saved_threads(tab, :horse)) }

fn press_start(tab: BrowserTab, edit game: Game, marks: Marks, is_from_link: Bool, agrees: Bool) {
  next = game.now.after_taking(marks, is_from_link)
  earlier = game.now.aside
  must_ask = not earlier.is_empty() and earlier != next.aside and earlier != next.on_loop
  tab.click("Start from these threads")
  expect tab.is_visible(css("dialog")) == must_ask
  if must_ask {
    tab.click(if agrees { "Drop them" } else { "Keep them" })
  }

  if agrees or not must_ask { game.go_to(next) } else { tab.click("Back to my threads") }
}

fn blow_loop(tab: BrowserTab, model: Model) {
  before = horse_label(tab)
  tab.click("Blow")

  // Every likeness here has two digits, so the labels compare as text.
  best = max(before, "Horse, best {likeness(tab)[0]}")
  expect horse_label(tab) == if model.byline() == "Your piece" { best } else { before }
  expect byline(tab) == [model.byline()]
  tab.click("Back to my threads")
}

type Step =
  | tie
  | cut
  | split
  | start_over
  | master
  | link
  | swap
  | undo
  | redo
  | reload
  | other_animal

fn play(tab: BrowserTab, edit game: Game, step: Step, edit chance: random.Rng) {
  match step {
    :tie => {
      start = 25 + 30 * chance.below(3)
      drag_beads(tab, start, start + 10)
    }
    :cut => if tab.is_visible("Cut thread 1") { tab.click("Cut thread 1") }
    :split => if tab.is_visible("Adjust 1") {
      tab.click("Adjust 1")
      if tab.is_visible("Split in two") { tab.click("Split in two") }
      tab.press("escape")
    }
    :start_over => if not tab.is_disabled("Start over") { tab.click("Start over") }
    :master => {
      tab.click("Watch the master")
      press_start(tab, edit game, masters_marks(), false, chance.below(3) > 0)
    }
    :link => {
      Model { on_loop, aside, friends } = copy game.now
      others = ["snug.25.10", "snug.55.10-chill.3.4", "tight.85.10"].map(marks_in)
      marks = ([on_loop, aside, friends] + others)[chance.below(6)]
      tab.visit("/?animal=horse&threads={marks.reversed().join("-")}")
      wait(600ms)
      game = Game { now: game.now }
      press_start(tab, edit game, marks, true, chance.below(3) > 0)
    }
    :swap => if game.now.can_swap() {
      tab.click(swap_button)
      game.go_to(game.now.after_swap())
    }
    :undo => {
      tab.press("ctrl+z")
      if game.past.pop() is some(before) { game.future.push(replace(edit game.now, before)) }
    }
    :redo => {
      tab.press("ctrl+shift+z")
      if game.future.pop() is some(after) { game.past.push(replace(edit game.now, after)) }
    }
    :reload => tab.reload()
    :other_animal => for animal in ["Swan", "Horse"] { tab.click(animal) }
  }

  wait(600ms)
  if step is :reload | :other_animal { game = Game { now: game.now } }

  // What an ordinary edit does to the loop is tested elsewhere.
  if step is :tie | :cut | :split | :start_over {
    game.go_to(Model { ..game.now, on_loop: saved_loop(tab) })
  }
}

test "whatever has been borrowed, only the player's own marks bear their name or reach the shelf" {
  set_time_limit(3m)
  var chance = random.new(each(0..2)), game = Game {}
  var steps: List<Step> = [
    :tie, :cut, :master, :link, :link, :link, :swap, :undo, :undo, :redo, :reload,
  ]
  chance.shuffle(edit steps)
  tab = open_still()
  for step in [Step.tie] + steps {
    play(tab, edit game, step, edit chance)
    blow_loop(tab, game.now)
  }
}

test "whatever is borrowed, swapped or undone, the page keeps the threads that the model does" {
  set_time_limit(3m)
  var chance = random.new(each(0..4)), game = Game {}
  often: List<Step> = [:tie, :tie, :split, :master, :link, :link, :swap, :undo]
  var steps = Step.all[..] + Step.all + often + often + often
  chance.shuffle(edit steps)
  tab = open_still()
  for step in steps {
    play(tab, edit game, step, edit chance)
    expect saved_loop(tab) == game.now.on_loop and listed(tab).size == game.now.on_loop.size
    expect tab.is_visible(swap_button) == game.now.can_swap()
  }
}
