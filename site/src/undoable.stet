// The moves that this tab has made in the current game, since any other tab made one.
import ./rules/deeds { Deed }
import ./rules/game { Game }
import ./rules/history { History }

var moves = History()

pub live has_moves = not @moves.deeds.is_empty()

pub fn latest() -> Deed? { @moves.deeds.last() }
pub fn add(deed: Deed, press: Int) { @moves.add(deed, press) }
pub fn drop_latest() { @moves.drop_latest() }
pub fn forget() { @moves = History() }

// Another tab saves as time passes too, which leaves this one's moves to be undone.
pub fn forget_if_moves_differ(here: Game, saved: Game) {
  if not saved.has_same_moves_as(here) { forget() }
}
