import ./helpers { chill, plan_of, tie }

expect write(plan_of([tie(10, 12), chill(11, 3)])) == "snug.10.12-chill.11.3"

type Change = add(Mark) | move(u8, Stretch) | cut(u8)

test "any plan that a player can make reads back the same" (animal: Animal, changes: List<Change>) {
  var made = Plan(animal)
  for change in changes {
    match change {
      :add(mark) => _ = made.add(mark) catch _ {}
      :move(n, stretch) => if made.marks.size > 0 { made.move(n % made.marks.size, stretch) }
      :cut(n) => if made.marks.size > 0 { made.remove(n % made.marks.size) }
    }
  }

  expect parse(animal, write(made)) == made
}

test "a link can't smuggle in an extra tie" {
  four = "snug.0.9-snug.20.9-snug.40.9-snug.60.9"
  expect parse(:swan, four) is not none
  expect parse(:swan, four + "-snug.80.9") is none
}

test "an old recipe that tied two opposite beads twice keeps the tighter thread" {
  expect parse(:horse, "snug.30.60-chill.1.4-tight.90.60")?.marks
    == [tie(30, 60, pull: :tight), chill(1, 4)]
  expect parse(:horse, "snug.30.60-slack.90.60")?.marks == [tie(30, 60)]
  expect parse(:horse, "snug.30.60-snug.30.60") is none
}

test "damaged text is refused" {
  text = each("x", "snug.1", "snug.120.9", "snug.1.61", "snug.1.4", "chill.1.11", "wet.1.9", "-")
  expect parse(:horse, text) is none
}
