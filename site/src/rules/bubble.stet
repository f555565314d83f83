// One breath into the loop, a frame at a time. The same plan always blows the same piece.
import ./anatomy { Anatomy, Cinch, are_tied_as }
import ./forces { Contact }
import ./limp
import ./outline { Corner, Point, area }
import ./plan { Plan, have_same_marks, same_marks_sort_alike }
import ./ring { Stretch, bead_count }
import ./skin { Skin }
import ./thread { Thread }

// Air goes in for the first 100 frames, and the sugar settles for the rest.
const swelling_frames = 100
pub const breath_frames = 150
const steps_per_frame = 16

// The share of its speed that a bead keeps from one step to the next.
const glide = 0.97

// How many times its limp length each kind of warm sugar can reach.
pub const pinched_growth = 4.6
const most_free_growth = 2.6

pub type Bubble {
  pub readonly anatomy: Anatomy,
  pub readonly skin: Skin,
  pub readonly frame: Int,
  // The area that the breath would fill.
  air: F64,
  free_growth: F64,
  // Where the beads are, and where they were a step ago, which gives their speeds.
  points: List<Point>,
  earlier_points: List<Point>,
}

pub fn Bubble.new(plan: Plan, air: F64) -> Bubble {
  claim are_tied_as(result.anatomy.ties, plan.marks)
  claim identical(result.anatomy, Anatomy.of(plan))

  Bubble {
    anatomy: Anatomy.of(plan),
    skin: Skin.limp(),
    frame: 0,
    air,
    free_growth: 1.0,
    points: limp.points,
    earlier_points: limp.points,
  }
}

// The same marks set up the same bubble, in whatever order or direction they were drawn. A breath
// reads nothing but its bubble, so they blow the same piece.
pub proof fn order_never_counts(plan: Plan, other: Plan, air: F64) {
  require have_same_marks(plan, other)
  claim if Bubble(plan, air) returns bubble { identical(Bubble(other, air), bubble) }

  same_marks_sort_alike(plan, other)
}

pub fn Bubble.is_set(self) -> Bool { @frame >= breath_frames }

// How much of the air is in, from 0 to 1. It starts and ends gently.
pub fn Bubble.fullness(self) -> F64 {
  time = min(F64(@frame) / F64(swelling_frames), 1.0)
  time * time * (3.0 - 2.0 * time)
}

// The ties are drawn tight during the first half of the breath.
pub fn Bubble.tightness(self) -> F64 { min(2.0 * @fullness(), 1.0) }

pub fn Bubble.finish(edit self) {
  claim identical(finished(old self), some(self))

  while not @is_set() { @advance() }
}

// What a bubble becomes once it has set. It's none if a frame would panic.
pub spec fn finished(bubble: Bubble) -> Bubble? {
  decreases breath_frames - bubble.frame

  if bubble.is_set() { return bubble }
  finished(try advanced(bubble))
}

// To a proof, an optional result is none if the call doesn't return.
fn advanced(take bubble: Bubble) -> Bubble? {
  bubble.advance()
  bubble
}

pub fn Bubble.advance(edit self) {
  claim identical(@anatomy, old @anatomy)
  claim old @is_set() or @frame == old @frame + 1

  // It pulls only the ties and the hoops, each between its own two beads, and leaves out no tie.
  claim before Thread.pull(thread, _) {
    any cinch in old @anatomy.ties + old @anatomy.hoops { has_ends_of(thread, cinch) }
  }

  claim old @is_set() or every tie in old @anatomy.ties {
    any Thread.pull(thread, _) returned _ { has_ends_of(thread, tie) }
  }

  if @is_set() { return }
  @frame += 1
  @swell()

  lengths = @edge_lengths()
  threads = (@anatomy.ties + @anatomy.hoops).map(cinch => cinch.at(@tightness()))
  contacts = forces.find_contacts(@points, lengths)
  for done in 0..steps_per_frame {
    invariant done == 0 or every thread in threads { Thread.pull(thread) returned _ }

    @step(lengths, threads, contacts)
  }

  @move_skin()
}

spec fn has_ends_of(thread: Thread, cinch: Cinch) -> Bool {
  thread.from == cinch.thread.from and thread.to == cinch.thread.to
}

// Free sugar stretches while the bubble is smaller than the air that's in it, and relaxes
// otherwise.
fn Bubble.swell(edit self) {
  limp_area = area(limp.points)
  wanted = limp_area + (@air - limp_area) * @fullness()
  change = (0.15 * (wanted - area(@points)) / wanted).clamp(-0.02, 0.02)
  @free_growth = (@free_growth + change).clamp(1.0, most_free_growth)
}

fn Bubble.edge_lengths(self) -> List<F64> {
  List.filled_by(bead_count, edge => {
    growth = match @anatomy.edges[edge] {
      :cold => 1.0
      :pinched => 1.0 + (pinched_growth - 1.0) * @fullness()
      :free => @free_growth
    }

    limp.gap(Stretch { start: edge, span: 1 }) * growth
  })
}

fn Bubble.step(edit self, lengths: [F64], threads: [Thread], contacts: [Contact]) {
  claim identical(@anatomy, old @anatomy)
  claim every thread in threads { Thread.pull(thread) returned _ }

  for bead in 0..bead_count {
    point = @points[bead]
    @points[bead] = point + (point - @earlier_points[bead]) * glide
    @earlier_points[bead] = point
  }

  forces.inflate(edit @points, @earlier_points)
  forces.smooth(edit @points, @earlier_points, lengths)
  forces.remember_shape(edit @points, @earlier_points, @anatomy.trunk, lengths)
  forces.keep_lengths(edit @points, lengths)
  for thread in threads { thread.pull(edit @points) }
  for contact in contacts { contact.keep_apart(edit @points) }

  // This comes last, so that nothing bends the cold sugar afterward.
  for chill in @anatomy.chills { forces.keep_stiff(edit @points, chill) }
}

// A bead whose move the skin refuses is put back, and loses its speed.
fn Bubble.move_skin(edit self) {
  proposed = @points.map(Corner.near)
  @skin.move_toward(proposed, @anatomy.chills)
  for bead, corner in @skin.corners {
    if corner != proposed[bead] {
      @points[bead] = corner.point()
      @earlier_points[bead] = corner.point()
    }
  }
}
