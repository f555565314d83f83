// A quick guess at where each limb will come out, to show while the player is tying. It knows
// nothing of cooling, or of how the body swells, so the breath still has some surprises.
import ./anatomy { taper }
import ./bubble { pinched_growth }
import ./lie { outward }
import ./limp
import ./outline { Point }
import ./plan { Mark }
import ./ring { Stretch }

pub data Limb { mark: Mark, points: List<Point> }

// An outline for each limb that grows from the body, and not from another limb.
pub fn limbs(marks: [Mark]) -> List<Limb> {
  all = marks.filter(mark => mark.is_limb())
  outermost = all.filter(limb => not all.any(other => other.stretch.holds(limb.stretch)))
  outermost.map(limb => {
    branches = all.filter(other => limb.stretch.holds(other.stretch))
    edges = limb.stretch.span - branches.sum(branch => Int(branch.stretch.span))
    Limb { mark: limb, points: outline_of(limb, edges) }
  })
}

// `edges` is how much of the loop this limb has for itself.
fn outline_of(limb: Mark, edges: Int) -> List<Point> {
  :tie(pull) = limb.kind else panic("a limb is made by a tie")
  out = outward(limb.stretch)
  root = limp.points[limb.stretch.start].mix(limp.points[limb.stretch.end()], 0.5)
  width = limp.gap(limb.stretch) * pull.length
  skin = F64(edges) * limp.gap(Stretch { start: 0, span: 1 }) * pinched_growth
  length = max(skin - 0.5 * width, width) / 2.0

  // Each pair is a distance out from the root, and the width there.
  tip = width * (1.0 - taper)
  sections = [(0.0, width), (0.0, width), (max(length - tip / 2.0, 0.0), tip), (length, tip * 0.8)]
  across = out.perpendicular() / 2.0
  sections.map(((distance, wide)) => root + out * distance - across * wide)
    + sections.reversed().map(((distance, wide)) => root + out * distance + across * wide)
}
