import random
import test_tabs { BrowserTab, TestColor, becomes_true, css, wait }
import ./helpers {
  byline, copied_query, drag_beads, horse_label, ice, knots, likeness, makes_it_yours,
  masters_horse, open_copied_link, open_stall, open_still, paint_of, swap_button, tie_mine,
}
import ./png_helpers { Picture }
import ./rules/animal { Animal }
import ./rules/recipe

with test_tabs

test "a copied link blows the same piece for a friend, and leaves their shelf alone" {
  tab = open_still()
  tab.click("Swan")
  drag_beads(tab, 68, 90, animal: :swan)
  tab.click(ice)
  drag_beads(tab, 72, 76, animal: :swan)
  tab.click("Blow")
  tab.click("Copy link")
  expect copied_query(tab) == "animal=swan&threads=snug.68.22-chill.72.4"

  friend = open_copied_link(tab)
  expect likeness(friend) == likeness(tab) and friend.is_visible("A friend's piece")
  expect friend.count(css(".shelf .candy")) == 0
}

test "a copied link blows the piece that's shown, and not the threads on the loop" {
  tab = open_still()
  tab.click("Blow")
  tab.click("Back to my threads")
  tie_mine(tab)
  (button, expected) = each(("Watch the master", "81%"), ("My best, 47%", "47%"))
  tab.click(button)
  tab.click("Copy link")
  friend = open_copied_link(tab)
  expect likeness(friend) == [expected]
}

test "a link doesn't overwrite the player's threads, or open again at a reload" {
  tab = open_stall()
  drag_beads(tab, 25, 35)
  tab.visit("/?animal=horse&threads=snug.60.20")
  wait(3s)
  expect tab.is_visible("A friend's piece")
  tab.reload()
  wait(400ms)
  expect knots(tab) == [25, 35] and tab.is_visible("Watch the master")
}

test "a link with an unknown animal, or one tie too many, is refused" {
  five = "snug.0.9-snug.20.9-snug.40.9-snug.60.9-snug.80.9"
  tab = open_stall(address: each("/?animal=dragon", "/?animal=swan&threads={five}"))
  expect tab.is_visible("That link is damaged, so here's your own loop.")
  expect tab.is_visible("Watch the master")
}

test "the picture is a square PNG that's named for the animal" {
  tab = open_stall()
  tab.click("Blow")
  wait(3s)
  tab.click("Save picture")
  wait(1s)
  [picture] = tab.downloads() else panic("there wasn't exactly one download")
  expect picture.name == "sugar-horse.png" and picture.body[1..4] == "PNG".bytes
  expect picture.body.be32(16) == 1400 and picture.body.be32(20) == 1400
}

// This is narrower than `paint_of`, to which the dark rim of the sugar is red too.
fn is_thread_red(color: TestColor) -> Bool { color.r > 190 and color.g < 65 and color.b > 30 }

test "a picture that's saved as soon as it's offered shows the finished piece on its stick" {
  set_time_limit(2m)
  tab = open_stall()
  tab.click("Watch the master")
  expect becomes_true(5s, () => tab.is_visible("Save picture"))
  tab.click("Save picture")
  wait(1s)
  picture = Picture(tab.downloads()[0].body)

  // These are the head, and the four hooves.
  for (x, y) in [(220, 330), (290, 880), (530, 1020), (950, 970), (1220, 890)] {
    expect paint_of(picture.color_at(x, y)) == :amber
  }

  // The stick runs from the belly to the bottom, with the night on either side.
  for y in [900, 1150, 1390] {
    expect [650, 690, 730].map(x => paint_of(picture.color_at(x, y))) == [:night, :amber, :night]
  }

  // There are red lanterns above this.
  for y in 250..1400 by 2 {
    for x in 0..1400 by 2 { expect not is_thread_red(picture.color_at(x, y)) }
  }
}

// The byline and the likeness of the piece that a link blows.
fn follow(tab: BrowserTab, marks: [Str], animal: Str = "horse") -> List<Text> {
  tab.visit("/?animal={animal}&threads={marks.join("-")}")
  wait(400ms)
  byline(tab) + likeness(tab)
}

test "a link to the master's horse bears his name, unless a mark is changed" {
  tab = open_still()
  var marks = masters_horse.split('-').list()
  expect follow(tab, marks) == ["The old master's piece", "81%"]
  expect tab.count(css(".shelf .candy")) == 0
  expect follow(tab, marks.reversed()) == ["The old master's piece", "81%"]
  marks[0] = "snug.36.11"
  expect follow(tab, marks) == ["A friend's piece", "79%"]
}

test "a link is the master's just when it has his marks for that animal, in any order" {
  set_time_limit(3m)
  animal = each(Animal.all)
  tab = open_still()
  written = recipe.write(recipe.masters(animal))
  var marks = written.split('-').list(), chance = random.new(Int(animal))
  chance.shuffle(edit marks)
  expect follow(tab, marks, animal: animal.name)[0] == "The old master's piece"
  expect follow(tab, marks[1..], animal: animal.name)[0] == "A friend's piece"

  // The horse and the giraffe have enough threads for anyone's marks.
  other = if animal == :horse { "giraffe" } else { "horse" }
  expect follow(tab, marks, animal: other)[0] == "A friend's piece"
}

test "starting from a link to the master's piece still makes that the last link" {
  tab = open_still()
  for marks in ["snug.25.10", masters_horse] {
    _ = follow(tab, [marks])
    tab.click("Start from these threads")
  }

  tab.click("Start over")
  drag_beads(tab, 25, 35)
  tab.click("Blow")
  expect byline(tab) == ["Your piece"]
}

test "a link to my own marks is a friend's piece while it's watched, and mine once I start from it" {
  tab = open_still()
  tie_mine(tab)
  expect follow(tab, ["snug.63.20", "snug.36.11", "snug.12.10"]) == ["A friend's piece", "56%"]
  expect not tab.is_visible(makes_it_yours) and horse_label(tab) == "Horse"
  tab.click("Start from these threads")
  expect not tab.is_visible(swap_button)
  tab.click("Blow")
  expect byline(tab) == ["Your piece"] and horse_label(tab) == "Horse, best 56%"
}
