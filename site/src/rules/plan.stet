// What the player does to the limp loop before blowing: the ties, and the stretches to cool.
import ./animal { Animal }
import ./ring { Bead, Stretch, bead_count, half_way }

pub const chills_allowed = 3

const shortest_tie = 5
const shortest_chill = 2
pub const longest_chill = 10

// A tie across no more than this many edges pinches off a limb. A longer one makes a waist.
const widest_limb = 40

// `length` is a thread's length, as a share of the gap that it was drawn across.
pub table Pull | title: Str | length: F64 {
  slack        | "Slack"    | 1.3
  snug         | "Snug"     | 0.92
  tight        | "Tight"    | 0.62
}

pub type Kind = tie(Pull) | chill

pub fn Kind.can_span(self, span: Int) -> Bool {
  match self {
    :tie(_) => span >= shortest_tie
    :chill => shortest_chill <= span <= longest_chill
  }
}

// A tie between the two ends of a stretch, or a stretch that's cooled stiff.
pub data Mark { kind: Kind, stretch: Stretch } where kind.can_span(stretch.span)

// This is none if the stretch is too short or too long for that kind of mark.
pub fn mark_on(stretch: Stretch, kind: Kind) -> Mark? {
  if kind.can_span(stretch.span) { Mark { kind, stretch } } else { none }
}

pub fn Mark.is_tie(self) -> Bool {
  claim result != @is_chill()

  @kind is :tie(_)
}

pub fn Mark.is_chill(self) -> Bool { @kind is :chill }

pub fn Mark.is_limb(self) -> Bool { @is_tie() and @stretch.span <= widest_limb }

pub type Refusal = out_of_ties | out_of_chills | already_there
pub type SplitRefusal = too_narrow | out_of_ties | half_is_tied

// Two ties between the same two beads, whichever way they were drawn, or one stretch cooled twice.
spec fn are_twins(a: Mark, b: Mark) -> Bool {
  (first, second) = (a.stretch, b.stretch)
  (a.kind is :chill) == (b.kind is :chill)
    and ((first.start == second.start and first.end() == second.end())
      or (first.start == second.end() and first.end() == second.start))
}

// Other files can't write these fields, so no page code can go over an allowance.
pub type Plan { pub readonly animal: Animal, pub readonly marks: List<Mark> }
  claim @marks.count(mark => mark.is_tie()) <= @animal.ties_allowed
  claim @marks.count(mark => mark.is_chill()) <= chills_allowed
  claim every later in 0..@marks.size {
    every earlier in 0..later { not are_twins(@marks[earlier], @marks[later]) }
  }

pub fn Plan.new(animal: Animal) -> Plan {
  claim result.animal == animal and result.marks.is_empty()

  Plan { animal, marks: [] }
}

pub fn Plan.ties_left(self) -> Int {
  claim result + @marks.count(mark => mark.is_tie()) == @animal.ties_allowed

  @animal.ties_allowed - @marks.count(mark => mark.is_tie())
}

pub fn Plan.chills_left(self) -> Int {
  claim result + @marks.count(mark => mark.is_chill()) == chills_allowed

  chills_allowed - @marks.count(mark => mark.is_chill())
}

// The marks in an order that depends only on where they are, and not on how they were made.
pub fn Plan.sorted_marks(self) -> List<Mark> {
  claim is_permutation(result, @marks.map(mark => mark.drawn_forward()))
  claim result.count(mark => mark.is_tie()) == @marks.count(mark => mark.is_tie())
  claim every mark in @marks { result.has(mark.drawn_forward()) }
  claim every sorted in result {
    any mark in @marks { sorted == mark.drawn_forward() }
  }

  @marks.map(mark => mark.drawn_forward()).sorted_by(rank)
}

pub spec fn have_same_marks(plan: Plan, other: Plan) -> Bool {
  is_permutation(
    plan.marks.map(mark => mark.drawn_forward()),
    other.marks.map(mark => mark.drawn_forward()),
  )
}

pub proof fn same_marks_sort_alike(plan: Plan, other: Plan) {
  require have_same_marks(plan, other)
  claim identical(plan.sorted_marks(), other.sorted_marks())

  permutation_sorted(plan.sorted_marks(), other.sorted_marks(), (a, b) => rank(a) < rank(b))
}

// Whether the two have exactly the same marks, in any order or direction.
pub fn Plan.is_like(self, other: Plan) -> Bool {
  claim result == have_same_marks(self, other)

  proof if have_same_marks(self, other) { same_marks_sort_alike(self, other) }
  @sorted_marks() == other.sorted_marks()
}

pub fn Plan.is_bare(self) -> Bool { @marks.is_empty() }

// Only a tie between two opposite beads can run either way. This starts it from the lower one.
pub fn Mark.drawn_forward(self) -> Mark {
  spec ends = @stretch.sorted_ends()
  claim result.kind == @kind and result.stretch == Stretch.between(ends.0, ends.1)

  if @stretch.span < half_way { return self }
  Mark { kind: @kind, stretch: Stretch { start: @stretch.start % half_way, span: half_way } }
}

// No two different marks have the same rank.
fn rank(mark: Mark) -> Int {
  kind = match mark.kind {
    :tie(pull) => 1 + Int(pull)
    :chill => 0
  }

  (mark.stretch.start * bead_count + mark.stretch.span) * (1 + Pull.all.size) + kind
}

pub fn Plan.add(edit self, mark: Mark) {
  spec has_room = if mark.is_tie() { old @ties_left() > 0 } else { old @chills_left() > 0 }
  claim succeeds == (has_room and every other in old @marks { not are_twins(other, mark) })
  claim if fails { identical(self, old self) } else { @marks == old @marks + [mark] }
  claim @animal == old @animal

  if mark.is_tie() and @ties_left() == 0 { fail Refusal.out_of_ties }
  if mark.is_chill() and @chills_left() == 0 { fail Refusal.out_of_chills }
  if @find_twin(mark) is not none { fail Refusal.already_there }
  @marks.push(mark)
}

// The position of the mark that's of the same sort as this one, and has the same two ends.
pub fn Plan.find_twin(self, mark: Mark) -> Size? {
  @marks.find_where(other => {
    other.stretch.sorted_ends() == mark.stretch.sorted_ends() and other.is_tie() == mark.is_tie()
  })
}

pub fn Plan.remove(edit self, index: Size) {
  require index < @marks.size
  claim @animal == old @animal and @marks == old @marks[..index] + old @marks[index + 1..]

  _ = @marks.remove(index)
}

// Does nothing if that mark can't span the stretch, or another like it is there already.
pub fn Plan.move(edit self, index: Size, stretch: Stretch) {
  require index < @marks.size
  claim @animal == old @animal and differ_only_at(index, @marks, old @marks)
  claim @marks[index].kind == old @marks[index].kind
  spec kind = old @marks[index].kind
  spec is_free = kind.can_span(stretch.span) and every at, other in old @marks {
    at == index or not are_twins(other, Mark { kind, stretch })
  }

  claim @marks[index].stretch == if is_free { stretch } else { old @marks[index].stretch }

  moved = mark_on(stretch, @marks[index].kind) else return
  if (@find_twin(moved) else index) == index { @marks[index] = moved }
}

// Does nothing unless that mark is a tie.
pub fn Plan.set_pull(edit self, index: Size, pull: Pull) {
  require index < @marks.size
  claim @animal == old @animal and differ_only_at(index, @marks, old @marks)
  claim @marks[index].stretch == old @marks[index].stretch
  claim @marks[index].kind == if old @marks[index].is_tie() { Kind.tie(pull) } else { Kind.chill }

  if @marks[index].is_tie() {
    @marks[index] = Mark { kind: :tie(pull), stretch: @marks[index].stretch }
  }
}

// Replaces a limb's thread with two that share a knot. The first takes its place in the list, and
// the second goes last.
pub fn Plan.split(edit self, index: Size) {
  require index < @marks.size and @marks[index].is_limb()
  spec before = old @marks
  spec whole = before[index].stretch
  spec is_half_tied = any other in before {
    other.is_tie() and (other.stretch == whole.halves().0 or other.stretch == whole.halves().1)
  }

  claim succeeds == (whole.span >= 10 and old @ties_left() > 0 and not is_half_tied)
  claim if fails { identical(self, old self) }
  claim @animal == old @animal

  // There's just one new mark, and no other has changed.
  claim if succeeds {
    @marks.size == before.size + 1 and differ_only_at(index, @marks[..before.size], before)
  }

  claim if succeeds {
    (@marks[index].stretch, @marks[before.size].stretch) == whole.halves()
      and @marks[index].kind == before[index].kind
      and @marks[before.size].kind == before[index].kind
  }

  // No sugar is let out of the limb, drawn into it, or put behind both threads.
  claim if succeeds {
    every edge: Bead {
      [@marks[index], @marks[before.size]].count(half => half.stretch.has_edge(edge))
        == if whole.has_edge(edge) { 1 } else { 0 }
    }
  }

  Mark { kind, stretch } = copy @marks[index]
  halves = stretch.halves()
  first = mark_on(halves.0, kind) else fail SplitRefusal.too_narrow
  second = mark_on(halves.1, kind) else fail SplitRefusal.too_narrow
  if @ties_left() == 0 { fail SplitRefusal.out_of_ties }
  if @find_twin(first) is not none or @find_twin(second) is not none {
    fail SplitRefusal.half_is_tied
  }

  @marks[index] = first
  @marks.push(second)
}

pub spec fn differ_only_at(index: Int, marks: [Mark], before: [Mark]) -> Bool {
  marks.size == before.size and every at in 0..marks.size { at == index or marks[at] == before[at] }
}
