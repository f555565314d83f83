// Keeps the player's work in the browser.
import storage
import ./rules/animal { Animal }
import ./rules/keepsakes { Best, Keepsakes }
import ./rules/piece { Piece }
import ./rules/plan { Plan }

live slot = storage.slot("sugar-horse", Keepsakes())

pub live kept = @slot.value

pub fn turn_to(animal: Animal) { @slot.change(it => it.turn_to(animal)) }

pub fn keep_draft(plan: Plan) { @slot.change(it => it.keep_draft(plan)) }

pub fn offer(piece: Piece) {
  @slot.change(it => it.offer(piece.plan.animal, Best.of(piece)))
}
