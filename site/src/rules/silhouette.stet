// The shape that each animal is judged against.
import vectors { vec2 }
import ./animal { Animal }
import ./drawings
import ./outline { Corner, Point, center, rounded }

// The outline is centered on (0, 0).
pub data Silhouette { points: List<Point>, eye: Point }

pub fn Silhouette.area(self) -> F64 { outline.area(@points) }

pub fn Silhouette.corners(self) -> List<Corner> { @points.map(Corner.near) }

const silhouettes: List<Silhouette> = Animal.all.map(trace_animal)

pub fn silhouette_of(animal: Animal) -> read Silhouette { silhouettes[Int(animal)] }

table trace_animal(animal: Animal) -> Silhouette {
  :horse    => trace_drawing(drawings.horse, drawings.horse_eye)
  :goldfish => trace_drawing(drawings.goldfish, drawings.goldfish_eye)
  :swan     => trace_drawing(drawings.swan, drawings.swan_eye)
  :rabbit   => trace_drawing(drawings.rabbit, drawings.rabbit_eye)
  :elephant => trace_drawing(drawings.elephant, drawings.elephant_eye)
  :giraffe  => trace_drawing(drawings.giraffe, drawings.giraffe_eye)
}

fn trace_drawing(corners: Str, eye: Str) -> Silhouette {
  points = rounded(rounded(corners.words().list().map(read_point)))
  middle = center(points)
  Silhouette { points: points.map(point => point - middle), eye: read_point(eye) - middle }
}

fn read_point(text: Str) -> Point {
  [x, y] = text.split(',').list().filter_map(part => part.to_float()) else panic("not a point")
  vec2(x, y)
}
