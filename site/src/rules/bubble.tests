import ./helpers { chill, crowded_plan, plan_of, tie }
import ./piece { start_bubble }
import ./plan { Mark, Pull }
import ./recipe
import ./ring { Bead }

const breath = 110_000.0

fn blown(marks: [Mark]) -> List<Point> {
  var bubble = Bubble(plan_of(marks), breath)
  bubble.finish()
  bubble.skin.corners.map(corner => corner.point())
}

fn distance(points: [Point], a: Bead, b: Bead) -> F64 { (points[a] - points[b]).length() }

test "with no ties, the loop swells all round until it holds the breath" {
  points = blown([])
  expect area(points).is_near(breath, breath / 100.0)
  for bead, point in points { expect point.length() > 1.2 * limp.points[bead].length() }
}

test "a tie under the belly makes a long leg that points down" {
  points = blown([tie(24, 12)])
  leg = points[30] - points[24].mix(points[36], 0.5)
  expect leg.y > 140.0 and leg.x.abs() < 25.0
  expect distance(points, 27, 33) < distance(points, 24, 36)
}

test "a tie holds its ends to its length, against the air" {
  for pull in Pull.all {
    length = distance(limp.points, 30, 90) * pull.length
    expect distance(blown([tie(30, 60, pull: pull)]), 30, 90).is_near(length, length / 50.0)
  }
}

test "a slack tie doesn't hold open a gap that other ties have closed" {
  others = [tie(29, 60, pull: :tight), tie(31, 60, pull: :tight)]
  expect blown(others + [tie(30, 60, pull: :slack)]) == blown(others)
}

test "a cooled stretch keeps its length and its curve" {
  points = blown([chill(55, 10)])
  for (a, b) in [(55, 65), (55, 60), (60, 65), (57, 58)] {
    expect distance(points, a, b).is_near(distance(limp.points, a, b), 0.2)
  }
}

// The most that the gap between any two beads of a cooled stretch differs from its limp length, in
// any frame of the breath.
fn worst_bend(plan: Plan) -> F64 {
  var bubble = start_bubble(plan), worst = 0.0
  while not bubble.is_set() {
    bubble.advance()
    points = bubble.skin.corners.map(corner => corner.point())
    for mark in plan.marks.filter(mark => mark.is_chill()) {
      beads = mark.stretch.beads()
      for a in beads {
        for b in beads {
          worst = max(worst, (distance(points, a, b) - distance(limp.points, a, b)).abs())
        }
      }
    }
  }

  worst
}

// Rounding two beads to the skin's grid can change their gap by 0.09.
const rounding = 0.1

test "cold sugar keeps its shape where the skin is jammed, or two cooled stretches meet" {
  set_time_limit(2m)
  text = each(
    "tight.22.11-chill.56.9-tight.22.8-tight.88.29-snug.43.8-snug.65.17-chill.87.10-snug.101.28"
      + "-tight.51.17",
    "tight.45.14-slack.53.20-slack.20.6-slack.44.56-slack.104.44-snug.84.22-slack.113.37-chill.59.3",
    "tight.55.12-tight.34.27-slack.22.21-chill.58.9-chill.50.10",
    "slack.10.10-chill.86.8-chill.64.4-chill.94.9",
    "tight.68.5-chill.68.7",
  )

  expect worst_bend(recipe.parse(:giraffe, text) else panic("not a plan")) < rounding
}

// Plans that are generated mark by mark are mostly too bare to jam, so these use every allowance.
test "cold sugar keeps its shape in any crowded plan" (seed: u16) {
  set_time_limit(2m)
  expect worst_bend(crowded_plan(seed)) < rounding
}

test "cooling one side of a limb bends it to that side" {
  straight = blown([tie(20, 20)])[30]
  expect blown([tie(20, 20), chill(21, 4)])[30].x > straight.x + 30.0
  expect blown([tie(20, 20), chill(35, 4)])[30].x < straight.x - 30.0
}

test "free sugar bulges smoothly, however hard the ties squeeze it" {
  points = blown([tie(10, 50, pull: :tight), tie(70, 12, pull: :tight)])
  for bead in 13..58 {
    expect (points[bead] - points[bead - 1]).cross(points[bead + 1] - points[bead]) > -1.0
  }
}

test "a loop that's all limbs, with no trunk left, still swells" {
  points = blown([tie(0, 40), tie(30, 40), tie(60, 40), tie(90, 40)])
  expect area(points) > 2.0 * area(limp.points)
  expect outline.centered(points).all(point => point.length() < 900.0)
}

// Every plan that a player could draw, with knots that cross and stretches that overlap.
test "any plan blows a piece that's right side out, fits on a stall and stays there" (
  marks: List<Mark>,
) {
  set_time_limit(2m)
  var plan = Plan(:horse)
  for mark in marks {
    _ = plan.add(mark) catch _ {}
  }

  points = blown(plan.marks)
  expect area(points) > 5000.0
  expect outline.centered(points).all(point => point.length() < 900.0)
  expect outline.center(points).length() < 900.0
}
