// A finished piece of blown sugar, and what it's worth.
import ./animal { Animal }
import ./bubble { Bubble }
import ./likeness { Overlap, Percent, overlap }
import ./outline { Point, centered }
import ./plan { Plan }
import ./silhouette { silhouette_of }

// Its points are centered on (0, 0), as the silhouette's are, so drawing both shows what was
// judged.
pub data Piece { plan: Plan, points: List<Point>, overlap: Overlap }

// One breath holds just as much air as the animal does.
pub fn start_bubble(plan: Plan) -> Bubble { Bubble(plan, silhouette_of(plan.animal).area()) }

pub fn centered_skin(bubble: Bubble) -> List<Point> {
  centered(bubble.skin.corners.map(corner => corner.point()))
}

pub fn judge(plan: Plan, bubble: Bubble) -> Piece {
  Piece {
    plan,
    points: centered_skin(bubble),
    overlap: overlap(bubble.skin.corners, silhouette_of(plan.animal).corners()),
  }
}

pub fn Piece.likeness(self) -> Percent { @overlap.likeness() }

pub fn Piece.stars(self) -> Size { stars_for(@plan.animal, @likeness()) }

// The likeness that one, two and three stars take. A plain ball is already a fair elephant, but
// it's a poor giraffe.
pub table star_marks(animal: Animal) -> [Int; 3] {
  :horse    => [56, 66, 76]
  :goldfish => [70, 75, 80]
  :swan     => [65, 72, 78]
  :rabbit   => [66, 72, 78]
  :elephant => [72, 77, 82]
  :giraffe  => [53, 64, 74]
}

pub fn stars_for(animal: Animal, likeness: Percent) -> Size {
  star_marks(animal).count(mark => likeness >= mark)
}
