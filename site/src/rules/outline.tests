// This L is a 4 by 1 bar with a 1 by 2 foot, so its center isn't the mean of its corners.
const letter_l: List<Point> = [
  vec2(0.0, 0.0),
  vec2(4.0, 0.0),
  vec2(4.0, 1.0),
  vec2(1.0, 1.0),
  vec2(1.0, 3.0),
  vec2(0.0, 3.0),
]

expect area(letter_l) == 6.0
expect center(letter_l) == vec2(1.5, 1.0)
expect center(letter_l.reversed()) == vec2(1.5, 1.0)
expect depth_of(vec2(2.0, 0.25), letter_l) == 0.25 and depth_of(vec2(3.0, 2.0), letter_l) == -1.0
expect center([]) == vec2(0.0, 0.0)
expect Corner.near(vec2(1.5, -2.26)).point() == vec2(1.5, -2.25)
