// Makes the player's moves, and takes them back. Each first catches up with the other tabs.
import ./other_tabs
import ./rules/challenges { Challenge }
import ./rules/deeds { Deed, deed_of }
import ./rules/game { Game, Move }
import ./rules/pieces { Piece }
import ./rules/stale { Stale }
import ./session
import ./undoable

// `press` tells one press of the pointer or a key from the next.
pub fn play(move: Move, press: Int) {
  if not other_tabs.is_still_on(copy session.challenge) { fail Stale.map_changed }
  record(move, press, played => played.play(move))
}

// Removes a stump whose polish the player has agreed to lose.
pub fn give_up(stump: Piece, asked_on: Challenge, press: Int) {
  if not other_tabs.is_still_on(asked_on) { fail Stale.gone }
  record(:remove(stump.cell), press, played => played.give_up(stump))
}

// Takes back the latest move, if there is one. If that fails, the move is kept.
pub fn undo() -> Deed? {
  deed = try latest_move()
  strike_out(played => played.take_back(deed))
  deed
}

// Takes back the placing of a stump whose polish the player has agreed to lose.
pub fn undo_by_giving_up(stump: Piece) {
  if latest_move() != Deed.placed(:stump, [stump.cell]) { fail Stale.forgotten }
  strike_out(played => played.give_up(stump))
}

fn latest_move() -> Deed? {
  other_tabs.catch_up()
  undoable.latest()
}

// Takes a step that makes this move, which can then be undone.
fn record<E>(move: Move, press: Int, step: fn(edit Game) fails E) {
  before = copy session.current.savanna.layout.pieces
  session.change(step)
  undoable.add(deed_of(move, before), press)
}

// Takes a step that undoes the latest move, which is then forgotten.
fn strike_out<E>(step: fn(edit Game) fails E) {
  session.change(step)
  undoable.drop_latest()
}
