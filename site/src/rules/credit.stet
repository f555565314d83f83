// Whose piece is being blown, and what its byline says.
import ./plan { Plan }
import ./recipe
import ./work { Work }

// Where a plan came from. One that isn't on the loop is only being watched.
pub type Source = loop | shelf | master | link

// Who made its marks.
pub type Maker = player | master | friend

pub data Credit { source: Source, maker: Maker }

// `work` is the player's, for the plan's animal. It says which marks on the loop are borrowed.
pub fn Credit.of(plan: Plan, source: Source, work: Work) -> Credit {
  claim result.source == source
  claim if source == :loop { (result.maker == :player) != work.is_borrowed(plan) }

  is_players = match source {
    :loop => not work.is_borrowed(plan)
    :shelf => true
    :master | :link => false
  }

  if is_players { return Credit { source, maker: :player } }

  // The master's marks are his, even if a friend sent them.
  Credit {
    source,
    maker: if plan.is_like(recipe.masters(plan.animal)) { :master } else { :friend },
  }
}

pub fn Credit.byline(self) -> Str {
  match @maker {
    :player => if @source == :shelf { "Your best piece" } else { "Your piece" }
    :master => "The old master's piece"
    :friend => "A friend's piece"
  }
}

pub fn Credit.is_watched(self) -> Bool { @source != :loop }

// Whether it was blown from someone else's marks on the player's loop.
pub fn Credit.is_borrowed(self) -> Bool { @source == :loop and @maker != :player }

// Only a new piece of the player's own can go on the shelf.
pub fn Credit.can_be_shelved(self) -> Bool { @source == :loop and @maker == :player }
