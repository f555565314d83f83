// A finished piece of blown sugar, and what it's worth.
import vectors { vec2 }
import ./animal { Animal }
import ./bubble { Bubble }
import ./likeness { Overlap, Percent, overlap }
import ./outline { Point, centered, depth_of, inward_at }
import ./plan { Plan }
import ./silhouette { silhouette_of }

// Its points are centered on (0, 0), as the silhouette's are, so drawing both shows what was
// judged.
// `perch` is where the tip of the stick goes.
pub data Piece { plan: Plan, points: List<Point>, overlap: Overlap, eye: Point, perch: Point }

// The body swells until the piece is as large as the animal, if the limbs leave it any air.
pub fn start_bubble(plan: Plan) -> Bubble { Bubble(plan, silhouette_of(plan.animal).area()) }

pub fn centered_skin(bubble: Bubble) -> List<Point> {
  centered(bubble.skin.corners.map(corner => corner.point()))
}

pub fn judge(plan: Plan, bubble: Bubble) -> Piece {
  claim identical(result.plan, plan)
  claim result.overlap == overlap(bubble.skin.corners, silhouette_of(plan.animal).corners())

  points = centered_skin(bubble)
  silhouette = silhouette_of(plan.animal)
  Piece {
    plan,
    overlap: overlap(bubble.skin.corners, silhouette.corners()),
    eye: spot_inside(points, silhouette.eye),
    perch: spot_inside(points, vec2(0.0, 0.0)),
    points,
  }
}

// The whole breath at once, with no show.
pub fn blow(plan: Plan) -> Piece {
  claim identical(result.plan, plan)

  var blown = start_bubble(plan)
  blown.finish()
  judge(plan, blown)
}

// A place that's well inside the sugar, and as near as it can be to the one that's wanted. Even a
// piece with no head gets an eye.
fn spot_inside(points: [Point], wanted: Point) -> Point {
  var spots: List<Point> = [wanted]
  for index, point in points {
    for depth in [12.0, 26.0] { spots.push(point + inward_at(points, index) * depth) }
  }

  spots.min_by(spot => {
    depth = depth_of(spot, points)
    (depth < 8.0, (spot - wanted).length() + 8.0 * max(24.0 - depth, 0.0))
  }) else wanted
}

pub fn Piece.likeness(self) -> Percent { @overlap.likeness() }

pub fn Piece.stars(self) -> Size { stars_for(@plan.animal, @likeness()) }

// The likeness that one, two and three stars take. A plain ball is already a fair elephant, but
// it's a poor giraffe.
pub table star_marks(animal: Animal) -> [Int; 3] {
  :horse    => [56, 66, 76]
  :goldfish => [70, 75, 80]
  :swan     => [65, 72, 78]
  :rabbit   => [66, 72, 78]
  :elephant => [72, 77, 82]
  :giraffe  => [53, 64, 74]
}

pub fn stars_for(animal: Animal, likeness: Percent) -> Size {
  star_marks(animal).count(mark => likeness >= mark)
}
