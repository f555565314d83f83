import test_tabs { BrowserTab, css, wait }
import vectors { vec2 }
import ./helpers { blow, byline, drag_beads, likeness, open_stall, open_still, tie_mine }
import ./rules/outline { Point, area, bounds, center }

with test_tabs

test "a loop with no ties blows into a ball, which wins nothing" {
  tab = open_stall()
  blow(tab)
  expect likeness(tab) == ["47%"]
  expect tab.is_visible("A handsome potato") and tab.is_visible("The next star is at 56%.")
  expect tab.count(css(".verdict .won")) == 0

  // The ball and the horse have the same area, so each misses as much as the other.
  expect tab.texts(css(".verdict li")) == ["47% matches", "26% spills over", "27% is unfilled"]
}

test "a piece with no star is a potato only if it has no limb" {
  (threads, words) = each(
    ("snug.30.55-chill.5.4", "A handsome potato"),
    ("snug.85.10-snug.20.55", "A creature new to science"),
  )

  tab = open_stall(address: "/?animal=horse&threads={threads}")
  wait(3s)
  expect tab.texts(css(".verdict h2")) == [words]
}

fn drawn(tab: BrowserTab, class: Str) -> List<Point> {
  path = tab.attribute(css(".verdict path.{class}"), "d") else panic("there's no such path")
  path[1..path.size - 1].split('L').list().map(pair => {
    [x, y] = pair.words().list().filter_map(word => word.to_float()) else panic("not a point")
    vec2(x, y)
  })
}

test "the comparison draws the ball over the horse, at one scale and with one center" {
  tab = open_still()
  tab.click("Blow")
  (ball, horse) = (drawn(tab, "spilled"), drawn(tab, "unfilled"))
  expect drawn(tab, "shared") == ball
  expect (area(ball) / area(horse)).is_near(1.0, 0.02)
  expect (center(ball) - center(horse)).length() < 0.2

  // The horse's head stands well above the ball.
  expect bounds(horse).0.y < bounds(ball).0.y - 10.0
}

test "a plain try at every limb makes a fair horse" {
  tab = open_stall()
  for (from, to) in [(0, 11), (11, 22), (36, 47), (47, 58), (63, 86), (104, 116)] {
    drag_beads(tab, from, to)
  }

  blow(tab)
  expect likeness(tab) == ["62%"] and tab.count(css(".verdict .won")) == 1
  expect tab.is_visible("A horse, if you squint") and tab.is_visible("The next star is at 66%.")
}

test "the size and shape of the window don't change the verdict" {
  tab = open_still()
  tab.click("Watch the master")
  verdict = tab.texts(css(".verdict li"))
  tab.click("Back to my threads")
  tab.resize(340, 900)
  tab.click("Watch the master")
  expect verdict[0] == "81% matches" and tab.texts(css(".verdict li")) == verdict
}

test "a won star is solid and an unwon one is hollow, in the verdict and on the shelf" {
  tab = open_still()
  tab.click("Blow")
  expect likeness(tab) == ["47%"] and tab.texts(css(".stars")) == List.filled(7, Text("☆☆☆"))
  tab.click("Back to my threads")
  tie_mine(tab)
  tab.click("Blow")
  expect likeness(tab) == ["56%"] and tab.texts(css(".verdict .stars")) == ["★☆☆"]
  expect tab.texts(css(".shelf .stars")) == ["★☆☆", "☆☆☆", "☆☆☆", "☆☆☆", "☆☆☆", "☆☆☆"]
}

fn remark_and_likeness(tab: BrowserTab) -> List<Text> {
  tab.texts(css(".verdict h2")) + likeness(tab)
}

test "an elephant has a remark for each number of stars, and a bare link is a friend's piece" {
  tab = open_still()
  tab.visit("/?animal=elephant")
  expect byline(tab) == ["A friend's piece"]
  expect remark_and_likeness(tab) == ["A handsome potato", "69%"]
  tab.visit("/?animal=elephant&threads=slack.8.12")
  expect remark_and_likeness(tab) == ["An elephant, if you squint", "74%"]
  tab.visit("/?animal=elephant&threads=slack.7.12-snug.58.10-snug.30.10")
  expect remark_and_likeness(tab) == ["Very nearly an elephant", "79%"]
  expect tab.is_visible("The next star is at 82%.")
  for button in ["Back to my threads", "Watch the master"] { tab.click(button) }
  expect remark_and_likeness(tab) == ["An elephant to be proud of", "87%"]
}
