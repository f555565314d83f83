// The little show that follows a breath: the bubble swells, it's held up to the silhouette, and
// then it goes on a stick.
import ./anatomy { Anatomy, are_tied_as }
import ./bubble { Bubble, breath_frames, finished }
import ./likeness { overlap }
import ./outline { Point }
import ./piece { Piece, blow, centered_skin, judge, start_bubble }
import ./plan { Plan }
import ./silhouette { silhouette_of }

// The physics runs at this rate whatever the screen's is, so every device blows the same piece.
const frames_per_second = 60.0

// These are seconds from the start.
const set_at: F64 = F64(breath_frames) / frames_per_second
const lifted_at: F64 = set_at + 1.3
const mounted_at: F64 = lifted_at + 0.9
pub const show_seconds: F64 = mounted_at + 4.0

pub type Show {
  pub readonly plan: Plan,
  pub readonly bubble: Bubble,
  // This is none until the sugar has set.
  pub readonly piece: Piece?,
  pub readonly seconds: F64,
}
  // From the first frame to the last, the bubble has just the ties that the player drew.
  claim are_tied_as(@bubble.anatomy.ties, @plan.marks)
  claim @bubble.anatomy.ties.size <= @plan.animal.ties_allowed

  // Their pulls and the cold sugar are worked out from this plan too, and from no other.
  claim identical(@bubble.anatomy, Anatomy.of(@plan))

  // The verdict is on this plan's own bubble, once that has set.
  claim if @piece is some(piece) {
    @bubble.is_set()
      and identical(piece.plan, @plan)
      and piece.overlap == overlap(@bubble.skin.corners, silhouette_of(@plan.animal).corners())
  }

  // However the frames fall, it ends in the piece that the master blows in his head.
  claim identical(finished(@bubble), finished(start_bubble(@plan)))
  claim if @piece is some(piece) and blow(@plan) returns blown { piece.overlap == blown.overlap }

pub fn Show.new(plan: Plan) -> Show {
  Show { plan, bubble: start_bubble(plan), piece: none, seconds: 0.0 }
}

pub fn Show.advance(edit self, seconds: F64) {
  @seconds = min(@seconds + seconds, show_seconds)
  while not @bubble.is_set() and F64(@bubble.frame) < @seconds * frames_per_second {
    @bubble.advance()
  }

  if @bubble.is_set() and @piece is none { @piece = judge(@plan, @bubble) }
}

pub fn Show.skip_to_end(edit self) { @advance(show_seconds) }

pub fn Show.is_over(self) -> Bool { @seconds >= show_seconds }

pub fn Show.points(self) -> List<Point> { centered_skin(@bubble) }

// How far the straw has been pulled away, from 0 to 1.
pub fn Show.withdrawal(self) -> F64 { @progress(set_at - 0.5, set_at + 0.2) }

// How far the piece has got onto its stick, from 0 to 1.
pub fn Show.mounting(self) -> F64 { @progress(lifted_at, mounted_at) }

// How far the stick leans, in radians. It rocks a few times and comes to rest.
pub fn Show.sway(self) -> F64 {
  0.05 * ((@seconds - lifted_at) * 4.0).sin() * @mounting()
    * (1.0 - @progress(lifted_at, show_seconds))
}

fn Show.progress(self, start: F64, end: F64) -> F64 {
  share = ((@seconds - start) / (end - start)).clamp(0.0, 1.0)
  share * share * (3.0 - 2.0 * share)
}
