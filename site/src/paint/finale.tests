import test_tabs { BrowserTab, becomes_true, wait }
import ../helpers { Paint, drag_beads, likeness, open_stall, paint_at, paint_of, stage }
import ../rules/animal { Animal }
import ../rules/outline { depth_of }
import ../rules/plan { Plan }

with test_tabs

test "a tie under the belly blows out a leg, and the piece ends up on a stick" {
  tab = open_stall()
  gap_between_legs = vec2(0.0, 190.0)
  expect paint_at(tab, gap_between_legs) == :night
  drag_beads(tab, 24, 36)
  tab.click("Blow")
  wait(3s)
  expect paint_at(tab, gap_between_legs) == :amber
  expect paint_at(tab, vec2(-215.0, -120.0)) == :silhouette

  wait(7s)
  box = tab.bounding_box(stage)
  foot = List.filled_by(40, step => box.width / 2.0 - 100.0 + 5.0 * F64(step))
  expect foot.count(x => paint_of(tab.color_at(stage, x, box.height - 4.0)) == :amber) is 1..=2
}

test "the sugar at the end of a deep crease is as light as the sugar beyond it" {
  set_time_limit(2m)
  tab = open_stall(
    address: "/?animal=giraffe&threads=tight.22.11-chill.56.9-tight.22.8-tight.88.29-snug.43.8"
      + "-snug.65.17-chill.87.10-snug.101.28-tight.51.17"
  )
  wait(10s)

  // These are pixels of the canvas: where each crease ends, and the way that it points.
  for (end, onward) in [
    (vec2(233.0, 287.0), vec2(0.3, 1.0)), (vec2(427.0, 404.0), vec2(-1.0, 0.0)),
  ] {
    greens = [4.0, 18.0].map(far => end + onward * far).map(at => tab.color_at(stage, at.x, at.y).g)
    expect greens[0] > greens[1] - 15
  }
}

// A tab whose bare loop has set, and isn't yet on its stick.
data HeldUp { tab: BrowserTab, ball: List<Point>, camera: Camera }

fn hold_up_ball(animal: Animal) -> HeldUp {
  tab = open_stall()
  tab.click(animal.title)
  tab.click("Blow")
  expect becomes_true(5s, () => not likeness(tab).is_empty())
  wait(500ms)
  var show = Show(Plan(animal))
  show.skip_to_end()
  (box, ball) = (tab.bounding_box(stage), show.points())
  camera = Camera.showing(ball + silhouette_of(animal).points, vec2(box.width, box.height), 36.0)
  HeldUp { tab, ball, camera }
}

fn HeldUp.paint_at(self, point: Point) -> Paint {
  pixel = @camera.to_screen(point)
  paint_of(@tab.color_at(stage, pixel.x, pixel.y))
}

// Whether the pale dashes run along that animal's outline, where the horse and the ball aren't.
fn HeldUp.has_dashes_of(self, animal: Animal) -> Bool {
  horse = silhouette_of(:horse).points
  own = silhouette_of(animal).points
    .filter(point => depth_of(point, @ball) < -8.0 and depth_of(point, horse) < -8.0)
  own.size >= 10 and own.count(point => @paint_at(point) == :frost) >= own.size / 4
}

test "a swan that has set is held up to the swan's silhouette and outline, and not the horse's" {
  held = hold_up_ball(:swan)
  wing = vec2(135.0, -150.0)
  expect depth_of(wing, silhouette_of(:horse).points) < 0.0 and held.paint_at(wing) == :silhouette
  expect held.has_dashes_of(:swan)
  for hoof in [vec2(-85.0, 205.0), vec2(115.0, 205.0), vec2(245.0, 175.0)] {
    expect depth_of(hoof, silhouette_of(:horse).points) > 5.0 and held.paint_at(hoof) == :night
  }
}
