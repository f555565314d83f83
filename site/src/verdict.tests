import test_tabs { BrowserTab, becomes_true, css, wait }
import vectors { vec2 }
import ./helpers {
  Paint, blow, borrow_masters, caption, drag_beads, likeness, listed, open_stall, open_still,
  paint_at, paint_of, stage, tie_mine,
}
import ./rules/animal { Animal }
import ./rules/camera { Camera }
import ./rules/outline { Point, area, bounds, center, depth_of }
import ./rules/plan { Plan }
import ./rules/show { Show }

with test_tabs

test "a loop with no ties blows into a ball, which wins nothing" {
  tab = open_stall()
  blow(tab)
  expect likeness(tab) == ["47%"]
  expect tab.is_visible("A handsome potato") and tab.is_visible("The next star is at 56%.")
  expect tab.count(css(".verdict .won")) == 0

  // The ball and the horse have the same area, so each misses as much as the other.
  expect tab.texts(css(".verdict li")) == ["47% matches", "26% spills over", "27% is unfilled"]
}

test "a piece with no star is a potato only if it has no limb" {
  (threads, words) = each(
    ("snug.30.55-chill.5.4", "A handsome potato"),
    ("snug.85.10-snug.20.55", "A creature new to science"),
  )

  tab = open_stall(address: "/?animal=horse&threads={threads}")
  wait(3s)
  expect tab.texts(css(".verdict h2")) == [words]
}

fn drawn(tab: BrowserTab, class: Str) -> List<Point> {
  path = tab.attribute(css(".verdict path.{class}"), "d") else panic("there's no such path")
  path[1..path.size - 1].split('L').list().map(pair => {
    [x, y] = pair.words().list().filter_map(word => word.to_float()) else panic("not a point")
    vec2(x, y)
  })
}

test "the comparison draws the ball over the horse, at one scale and with one center" {
  tab = open_still()
  tab.click("Blow")
  (ball, horse) = (drawn(tab, "spilled"), drawn(tab, "unfilled"))
  expect drawn(tab, "shared") == ball
  expect (area(ball) / area(horse)).is_near(1.0, 0.02)
  expect (center(ball) - center(horse)).length() < 0.2

  // The horse's head stands well above the ball.
  expect bounds(horse).0.y < bounds(ball).0.y - 10.0
}

// How many of some places just above the horse's back are amber. A ball's outline passes there.
fn dashes_over_back(tab: BrowserTab) -> Int {
  var ball = Show(Plan(:horse))
  ball.skip_to_end()
  ball.points()[86..98].count(point => paint_at(tab, point) == :amber)
}

test "the last try is drawn in dashes where it was blown" {
  tab = open_still()
  expect dashes_over_back(tab) == 0
  tab.click("Blow")
  tab.click("Back to my threads")
  expect dashes_over_back(tab) >= 3
}

test "a tie under the belly blows out a leg, and the piece ends up on a stick" {
  tab = open_stall()
  gap_between_legs = vec2(0.0, 190.0)
  expect paint_at(tab, gap_between_legs) == :night
  drag_beads(tab, 24, 36)
  tab.click("Blow")
  wait(3s)
  expect paint_at(tab, gap_between_legs) == :amber
  expect paint_at(tab, vec2(-215.0, -120.0)) == :silhouette

  wait(7s)
  box = tab.bounding_box(stage)
  foot = List.filled_by(40, step => box.width / 2.0 - 100.0 + 5.0 * F64(step))
  expect foot.count(x => paint_of(tab.color_at(stage, x, box.height - 4.0)) == :amber) is 1..=2
}

test "the sugar at the end of a deep crease is as light as the sugar beyond it" {
  set_time_limit(2m)
  tab = open_stall(
    address: "/?animal=giraffe&threads=tight.22.11-chill.56.9-tight.22.8-tight.88.29-snug.43.8"
      + "-snug.65.17-chill.87.10-snug.101.28-tight.51.17"
  )
  wait(10s)

  // These are pixels of the canvas: where each crease ends, and the way that it points.
  for (end, onward) in [
    (vec2(233.0, 287.0), vec2(0.3, 1.0)), (vec2(427.0, 404.0), vec2(-1.0, 0.0)),
  ] {
    greens = [4.0, 18.0].map(far => end + onward * far).map(at => tab.color_at(stage, at.x, at.y).g)
    expect greens[0] > greens[1] - 15
  }
}

// A tab whose bare loop has set, and isn't yet on its stick.
data HeldUp { tab: BrowserTab, ball: List<Point>, camera: Camera }

fn hold_up_ball(animal: Animal) -> HeldUp {
  tab = open_stall()
  tab.click(animal.title)
  tab.click("Blow")
  expect becomes_true(5s, () => not likeness(tab).is_empty())
  wait(500ms)
  var show = Show(Plan(animal))
  show.skip_to_end()
  (box, ball) = (tab.bounding_box(stage), show.points())
  camera = Camera.showing(ball + silhouette_of(animal).points, vec2(box.width, box.height), 36.0)
  HeldUp { tab, ball, camera }
}

fn HeldUp.paint_at(self, point: Point) -> Paint {
  pixel = @camera.to_screen(point)
  paint_of(@tab.color_at(stage, pixel.x, pixel.y))
}

// Whether the pale dashes run along that animal's outline, where the horse and the ball aren't.
fn HeldUp.has_dashes_of(self, animal: Animal) -> Bool {
  horse = silhouette_of(:horse).points
  own = silhouette_of(animal).points
    .filter(point => depth_of(point, @ball) < -8.0 and depth_of(point, horse) < -8.0)
  own.size >= 10 and own.count(point => @paint_at(point) == :frost) >= own.size / 4
}

test "a swan that has set is held up to the swan's silhouette and outline, and not the horse's" {
  held = hold_up_ball(:swan)
  wing = vec2(135.0, -150.0)
  expect depth_of(wing, silhouette_of(:horse).points) < 0.0 and held.paint_at(wing) == :silhouette
  expect held.has_dashes_of(:swan)
  for hoof in [vec2(-85.0, 205.0), vec2(115.0, 205.0), vec2(245.0, 175.0)] {
    expect depth_of(hoof, silhouette_of(:horse).points) > 5.0 and held.paint_at(hoof) == :night
  }
}

test "a plain try at every limb makes a fair horse" {
  tab = open_stall()
  for (from, to) in [(0, 11), (11, 22), (36, 47), (47, 58), (63, 86), (104, 116)] {
    drag_beads(tab, from, to)
  }

  blow(tab)
  expect likeness(tab) == ["62%"] and tab.count(css(".verdict .won")) == 1
  expect tab.is_visible("A horse, if you squint") and tab.is_visible("The next star is at 66%.")
}

test "the size and shape of the window don't change the verdict" {
  tab = open_still()
  tab.click("Watch the master")
  verdict = tab.texts(css(".verdict li"))
  tab.click("Back to my threads")
  tab.resize(340, 900)
  tab.click("Watch the master")
  expect verdict[0] == "81% matches" and tab.texts(css(".verdict li")) == verdict
}

test "the threads can't be touched during a breath, and are all there afterward" {
  tab = open_stall()
  drag_beads(tab, 25, 35)
  tab.double_click("Blow")
  drag_beads(tab, 85, 95)
  wait(3s)
  expect likeness(tab).size == 1
  tab.click("Back to my threads")
  expect listed(tab) == ["Limb 6 o'clock"] and likeness(tab) == []
}

test "the last try stays as a guide, but only for that animal" {
  tab = open_stall()
  drag_beads(tab, 25, 35)
  blow(tab)
  tab.click("Back to my threads")
  expect caption(tab) == "The dashes show your last try. Drag a number to move that thread."
  tab.click("Swan")
  drag_beads(tab, 25, 35, animal: :swan)
  expect caption(tab).starts_with("The more sugar a thread cuts off")
}

test "a borrowed piece leaves its dashes too, and doesn't offer the threads that are on the loop" {
  tab = open_still()
  borrow_masters(tab)
  tab.click("Blow")
  expect likeness(tab) == ["81%"] and not tab.is_visible("Start from these threads")
  tab.click("Back to my threads")
  expect caption(tab) == "The dashes show your last try. Drag a number to move that thread."
}

test "choosing another animal during a breath drops the piece" {
  tab = open_stall()
  tab.click("Blow")
  wait(1s)
  tab.click("Swan")
  wait(5s)
  expect likeness(tab) == [] and tab.is_visible("Tie near the edge")
}

test "someone who asks for less motion gets the finished piece at once" {
  tab = open_still()
  tab.click("Blow")
  expect likeness(tab) == ["47%"]
}

test "a won star is solid and an unwon one is hollow, in the verdict and on the shelf" {
  tab = open_still()
  tab.click("Blow")
  expect likeness(tab) == ["47%"] and tab.texts(css(".stars")) == List.filled(7, Text("☆☆☆"))
  tab.click("Back to my threads")
  tie_mine(tab)
  tab.click("Blow")
  expect likeness(tab) == ["56%"] and tab.texts(css(".verdict .stars")) == ["★☆☆"]
  expect tab.texts(css(".shelf .stars")) == ["★☆☆", "☆☆☆", "☆☆☆", "☆☆☆", "☆☆☆", "☆☆☆"]
}
