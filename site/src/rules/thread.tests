import vectors { vec2 }

test "a taut thread draws both of its beads in, and leaves the others alone" {
  var points: List<Point> = [vec2(0.0, 0.0), vec2(5.0, 5.0), vec2(60.0, 80.0)]
  Thread { from: 2, to: 0, length: 50.0 }.pull(edit points)
  expect points == [vec2(15.0, 20.0), vec2(5.0, 5.0), vec2(45.0, 60.0)]
}

test "the gap ends up as the thread's length, or as it was if that's less" (
  x: i16,
  y: i16,
  length: u16,
) {
  (a, b) = (vec2(3.0, -7.0), vec2(F64(x), F64(y)))
  (new_a, new_b) = pull_ends(a, b, F64(length))
  expect (new_b - new_a).length().is_near(min((b - a).length(), F64(length)), 1e-6)
}
