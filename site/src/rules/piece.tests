import ./helpers { chill, plan_of, tie }
import ./outline { area }
import ./recipe

test "a plain ball earns no star, and the master's recipe earns three" {
  animal = each(Animal.all)
  expect blow(Plan(animal)).stars() == 0
  expect blow(recipe.masters(animal)).stars() == 3
}

test "the order in which the marks were made doesn't change the piece" {
  marks = "snug.55.16-slack.97.6-tight.55.7-slack.61.40-snug.19.60-snug.115.9-tight.6.5"
  plan = recipe.parse(:horse, marks) else panic("not a plan")
  (forward, backward) = (blow(plan), blow(plan_of(plan.marks.reversed())))
  expect backward.points == forward.points and backward.overlap == forward.overlap
}

test "nor does the way that a waist was drawn" {
  others = [tie(50, 50, pull: :tight), tie(80, 20), chill(28, 5), chill(31, 9)]
  expect blow(plan_of(others + [tie(30, 60)])).points
    == blow(plan_of([tie(90, 60)] + others.reversed())).points
}

test "the cells that are counted add up to the two shapes' areas" {
  piece = blow(recipe.masters(each(Animal.all)))
  (sugar, shadow) = (area(piece.points), silhouette_of(piece.plan.animal).area())
  Overlap { shared, spilled, unfilled } = piece.overlap
  expect (9.0 * F64(shared + spilled)).is_near(sugar, sugar / 100.0)
  expect (9.0 * F64(shared + unfilled)).is_near(shadow, shadow / 100.0)
}

expect [55, 56, 65, 66, 75, 76].map(likeness => stars_for(:horse, likeness)) == [0, 1, 1, 2, 2, 3]

test "the eye and the stick are in the sugar, even if it has no head" {
  animal = each(Animal.all)
  piece = blow(each(Plan(animal), recipe.masters(animal)))
  expect depth_of(piece.eye, piece.points) >= 8.0 and depth_of(piece.perch, piece.points) >= 8.0
}
