import ./helpers { chill, plan_of, tie }

// The recipe that each change leads to, if it can be made.
fn outcomes(plan: Plan) -> List<Text> {
  changes_for(plan).filter_map(change => change.made_to(plan)).map(recipe.write)
}

test "each mark's changes come first, then the master's marks, and then the plain ties" {
  made = outcomes(plan_of([tie(119, 12), chill(40, 5)], animal: :swan))
  expect made[..9]
    == [
      "slack.119.12-", "tight.119.12-", "snug.0.12-", "snug.118.12-", "snug.1.12-", "snug.117.12-",
      "snug.0.11-", "snug.119.13-", "",
    ].map(first => "{first}chill.40.5")

  expect made[9..16]
    == [
      "-chill.41.5", "-chill.39.5", "-chill.42.5", "-chill.38.5", "-chill.40.4", "-chill.39.6", "",
    ].map(second => "snug.119.12{second}")

  added = made[16..].filter_map(
    written => written.strip_prefix("snug.119.12-chill.40.5-").map(rest => Text(rest))
  )
  expect added[..6].join("-") == recipe.write(recipe.masters(:swan))
  expect added[6..9] == ["snug.0.10", "snug.5.10", "snug.10.10"]
  expect added[29..] == ["snug.115.10"]
}

test "no change makes a mark too short or too long" {
  for (mark, resized) in [
    (tie(10, 5), "snug.9.6"), (tie(10, 60), "snug.11.59"), (chill(10, 2), "chill.10.3"),
    (chill(10, 10), "chill.11.9"),
  ] {
    made =
      [Adjustment.narrow, :widen].filter_map(how => Change.adjust(0, how).made_to(plan_of([mark])))
    expect made.map(recipe.write) == [resized]
  }
}

test "no change ties the same two beads twice" {
  plan = plan_of([tie(10, 10, pull: :tight), tie(12, 10), tie(30, 60), tie(89, 60)])
  for change in [Change.add(tie(10, 10)), :adjust(0, :slide(2)), :adjust(3, :slide(1))] {
    expect changes_for(plan).has(change) and change.made_to(plan) is none
  }
}

test "once the ties are used up, only the master's cooled stretches can be added" {
  plan = plan_of([tie(10, 5), tie(20, 5), tie(30, 5), tie(40, 5)], animal: :swan)
  expect changes_for(plan).filter(change => change is :add(_) and change.made_to(plan) is not none)
    == [Change.add(chill(104, 7)), :add(chill(116, 3))]
}
