import ./rules/helpers as marks { chill, plan_of, tie }

test "a tip names a mark by its number, and a new one by its kind and hour" {
  plan = plan_of([tie(12, 10), chill(40, 5)])
  for (change, words) in [
    (Change.adjust(0, :pull(:tight)), "Make thread 1 tight"),
    (Change.adjust(0, :slide(-2)), "Slide thread 1 two beads counterclockwise"),
    (Change.adjust(1, :slide(1)), "Slide stretch 2 one bead clockwise"),
    (Change.adjust(0, :narrow), "Make thread 1 narrower"),
    (Change.adjust(1, :widen), "Make stretch 2 wider"),
    (Change.adjust(0, :remove), "Cut thread 1"),
    (Change.adjust(1, :remove), "Warm stretch 2"),
    (Change.add(tie(25, 10, pull: :slack)), "Add a slack tie at 6 o'clock"),
    (Change.add(tie(48, 50)), "Add a snug tie for a waist at 8 o'clock"),
    (Change.add(chill(67, 7)), "Cool a stretch at 10 o'clock"),
  ] {
    expect wording(change, plan) == words
  }
}
