// Keeps the player's work in the browser.
import storage
import ./rules/keepsakes { Best, Keepsakes }
import ./rules/piece { Piece }
import ./rules/plan { Plan }

live slot = storage.slot("sugar-horse", Keepsakes())

pub live kept = @slot.value

pub fn keep_draft(plan: Plan) { @slot.change(it => it.keep_draft(plan)) }

pub fn offer(piece: Piece) {
  @slot.change(it => it.offer(piece.plan.animal, Best.of(piece)))
}
