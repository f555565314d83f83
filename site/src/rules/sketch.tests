import ./helpers { chill, plan_of, tie }
import ./piece { start_bubble }

test "a sketched leg is about as long as the blown one" {
  leg = tie(24, each(8, 12, 20), pull: each(:snug, :tight))
  var blown = start_bubble(plan_of([leg]))
  blown.finish()
  points = blown.skin.corners.map(corner => corner.point())
  root = points[leg.stretch.start].mix(points[leg.stretch.end()], 0.5)
  sketched = limbs([leg])[0].points
  expect (sketched[3] - sketched[0]).dot(outward(leg.stretch))
    .is_near((points[leg.stretch.middle()] - root).length(), 12.0)
}

expect limbs([tie(60, 24), tie(66, 8), tie(30, 60), chill(0, 5), tie(10, 10)]).size == 2
