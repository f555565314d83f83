// What's kept between visits: each animal's unfinished plan, and the best piece that was blown of
// it.
import json { Json }
import ./animal { Animal }
import ./likeness { Percent }
import ./outline { Corner, Point }
import ./piece { Piece }
import ./plan { Plan }
import ./recipe

// The outline is kept too, so that the shelf can be drawn without blowing six pieces first.
pub data Best { recipe: Text, likeness: Percent, outline: List<Corner> }
pub Best is Json

pub fn Best.of(piece: Piece) -> Best {
  Best {
    recipe: recipe.write(piece.plan),
    likeness: piece.likeness(),
    outline: piece.points.map(Corner.near),
  }
}

pub fn Best.points(self) -> List<Point> { @outline.map(corner => corner.point()) }

// Animals go by their names here, so that a name this version doesn't know spoils nothing else.
pub type Keepsakes {
  latest: Text = "horse",
  drafts: Map<Text, Text> = Map(),
  bests: Map<Text, Best> = Map(),
}

pub Keepsakes is Json

pub fn Keepsakes.new() -> Keepsakes { Keepsakes {} }

pub fn Keepsakes.latest_animal(self) -> Animal { Animal.from_name(@latest) else :horse }

pub fn Keepsakes.turn_to(edit self, animal: Animal) {
  claim identical(@drafts, old @drafts) and identical(@bests, old @bests)

  @latest = animal.name
}

pub fn Keepsakes.draft(self, animal: Animal) -> Plan {
  claim result.animal == animal

  recipe.parse(animal, @drafts.get(animal.name) else "") else Plan(animal)
}

// Keeps a change to the plan that the player was shown, unless another tab has replaced that plan.
pub fn Keepsakes.revise(edit self, shown: Plan, changed: Plan) {
  spec is_current = (old self).draft(changed.animal) == shown
  claim if is_current { @drafts.get(changed.animal.name) == recipe.write(changed) }
  claim identical(@bests, old @bests)

  // No saved threads are lost, except those that the player saw and changed.
  claim every name, before in old @drafts {
    @drafts.get(name) == before or (name == changed.animal.name and is_current)
  }

  if @draft(changed.animal) != shown { return }
  @latest = changed.animal.name
  @drafts[changed.animal.name] = recipe.write(changed)
}

pub fn Keepsakes.best(self, animal: Animal) -> Best? { try @bests.get(animal.name) }

// Keeps the piece if it's the first of its animal, or a better likeness than the best.
pub fn Keepsakes.offer(edit self, animal: Animal, piece: Best) {
  spec is_better =
    (old @bests).get(animal.name).map(best => piece.likeness > best.likeness) else true
  claim if is_better { @bests.get(animal.name) == piece }
  claim @best(animal) is some(kept) and kept.likeness >= piece.likeness
  claim identical(@drafts, old @drafts)

  // No piece on the shelf is ever lost, except to a better one of the same animal.
  claim every name, before in old @bests {
    @bests.get(name) == before
      or (name == animal.name and piece.likeness > before.likeness and @bests.get(name) == piece)
  }

  if @best(animal) is some(best) and best.likeness >= piece.likeness { return }
  @bests[animal.name] = piece
}
