// What's kept between visits: each animal's unfinished work, and the best piece that was blown of
// it.
import json { Json }
import ./animal { Animal }
import ./likeness { Percent }
import ./outline { Corner, Point }
import ./piece { Piece }
import ./plan { Plan }
import ./recipe
import ./work { Work }

// The outline is kept too, so that the shelf can be drawn without blowing six pieces first.
pub data Best { recipe: Text, likeness: Percent, outline: List<Corner> }
pub Best is Json

pub fn Best.of(piece: Piece) -> Best {
  Best {
    recipe: recipe.write(piece.plan),
    likeness: piece.likeness(),
    outline: piece.points.map(Corner.near),
  }
}

pub fn Best.points(self) -> List<Point> { @outline.map(corner => corner.point()) }

// Animals go by their names here, so that a name this version doesn't know spoils nothing else.
pub type Keepsakes {
  latest: Text = "horse",
  drafts: Map<Text, Text> = Map(),
  bests: Map<Text, Best> = Map(),
  asides: Map<Text, Text> = Map(),
  friends: Map<Text, Text> = Map(),
}

pub Keepsakes is Json

pub fn Keepsakes.new() -> Keepsakes { Keepsakes {} }

pub fn Keepsakes.latest_animal(self) -> Animal { Animal.from_name(@latest) else :horse }

pub fn Keepsakes.turn_to(edit self, animal: Animal) {
  claim identical(self, Keepsakes { ..old self, latest: @latest })

  @latest = animal.name
}

pub fn Keepsakes.work(self, animal: Animal) -> Work {
  claim result.plan.animal == animal

  Work(plan_in(@drafts, animal), plan_in(@asides, animal), plan_in(@friends, animal))
}

fn plan_in(recipes: Map<Text, Text>, animal: Animal) -> Plan {
  recipe.parse(animal, recipes.get(animal.name) else "") else Plan(animal)
}

// Keeps a change to the work that the player was shown, unless another tab has replaced that work.
pub fn Keepsakes.revise(edit self, shown: Work, changed: Work) {
  spec edited = changed.plan.animal.name
  spec is_current = (old self).work(changed.plan.animal) == shown
  spec moves_aside = is_current and changed.aside != shown.aside
  spec takes_link = is_current and changed.friends != shown.friends
  claim if is_current { @drafts.get(edited) == recipe.write(changed.plan) }
  claim if moves_aside { @asides.get(edited) == recipe.write(changed.aside) }
  claim if takes_link { @friends.get(edited) == recipe.write(changed.friends) }
  claim identical(@bests, old @bests)

  // No saved threads are lost, except those that the player saw and changed.
  claim every name, before in old @drafts {
    @drafts.get(name) == before or (name == edited and is_current)
  }

  claim every name, before in old @asides {
    @asides.get(name) == before or (name == edited and moves_aside)
  }

  claim every name, before in old @friends {
    @friends.get(name) == before or (name == edited and takes_link)
  }

  animal = changed.plan.animal
  if @work(animal) != shown { return }
  @latest = animal.name
  @drafts[animal.name] = recipe.write(changed.plan)
  if changed.aside != shown.aside { @asides[animal.name] = recipe.write(changed.aside) }
  if changed.friends != shown.friends { @friends[animal.name] = recipe.write(changed.friends) }
}

pub fn Keepsakes.best(self, animal: Animal) -> Best? { try @bests.get(animal.name) }

// Keeps a piece of the player's own, if it's the first of its animal or a better likeness than the
// best.
pub fn Keepsakes.offer(edit self, piece: Piece) {
  spec offered = piece.plan.animal
  spec is_own = not (old self).work(offered).is_borrowed(piece.plan)
  spec is_better =
    (old @bests).get(offered.name).map(best => piece.likeness() > best.likeness) else true
  claim if is_own and is_better { @bests.get(offered.name) == Best.of(piece) }
  claim if is_own {
    @best(offered) is some(kept) and kept.likeness >= piece.likeness()
  }

  claim identical(self, Keepsakes { ..old self, bests: @bests })

  // A piece from borrowed marks never changes the shelf.
  claim is_own or identical(@bests, old @bests)

  // No piece on the shelf is ever lost, except to a better one of the same animal.
  claim every name, before in old @bests {
    @bests.get(name) == before
      or (name == offered.name and is_better and @bests.get(name) == Best.of(piece))
  }

  animal = piece.plan.animal
  if @work(animal).is_borrowed(piece.plan) { return }
  if @best(animal) is some(best) and best.likeness >= piece.likeness() { return }
  @bests[animal.name] = Best.of(piece)
}
