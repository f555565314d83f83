// Keeps the player's work in the browser.
import storage
import ./bench
import ./rules/animal { Animal }
import ./rules/keepsakes { Keepsakes }
import ./rules/piece { Piece }
import ./rules/work { Work }

live slot = storage.slot("sugar-horse", Keepsakes(), on.outside_change: bench.catch_up())

pub live kept = @slot.value

pub fn turn_to(animal: Animal) { @slot.change(it => it.turn_to(animal)) }

pub fn revise(shown: Work, changed: Work) { @slot.change(it => it.revise(shown, changed)) }

pub fn offer(piece: Piece) { @slot.change(it => it.offer(piece)) }
