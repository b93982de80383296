// The game that's being played.
import ./banner
import ./cast
import ./notices
import ./rules/challenges { Challenge }
import ./rules/deeds { Deed, deed_of }
import ./rules/game { Game, Move, Polished }
import ./rules/history { History }
import ./rules/layout { Refusal }
import ./rules/pieces { Piece }
import ./saves
import ./screen
import ./shelf

pub var current = saves.stored_game(saves.last_challenge())

// The moves that this tab has made in the current game, since any other tab made one.
var moves = History()

pub live can_undo = not @moves.deeds.is_empty()
pub live challenge = @current.challenge
pub live shapes = @current.survey()
pub live is_won = @current.won_on_day is not none

pub fn tick() { @current.tick() }
pub fn save() { saves.save(@current) }

// `press` tells one press of the pointer or a key from the next.
pub fn play(move: Move, press: Int) {
  if not is_still_on(copy @challenge) { fail Refusal.map_changed }
  before = copy @current.savanna.layout.pieces
  @current.play(move) catch Polished(found) {
    // Other tabs go on from this save, so none can take the stump back to before its latest rub.
    saves.save(@current)
    fail found
  }

  @moves.add(deed_of(move, before), press)
  saves.save(@current)
}

pub fn give_up(stump: Piece, asked_on: Challenge, press: Int) {
  if not is_still_on(asked_on) { fail Refusal.gone }
  before = copy @current.savanna.layout.pieces
  @current.give_up(stump)
  @moves.add(deed_of(:remove(stump.cell), before), press)
  saves.save(@current)
}

// Takes back the latest move, if there is one. It fails as `play` does, and then keeps the move.
pub fn undo() -> Deed? {
  catch_up()
  deed = copy try @moves.deeds.last()
  @current.take_back(deed) catch Polished(found) {
    saves.save(@current)
    fail found
  }

  @moves.drop_latest()
  saves.save(@current)
  deed
}

// Takes back the placing of a stump whose polish the player has agreed to lose.
pub fn undo_by_giving_up(stump: Piece) {
  catch_up()
  if @moves.deeds.last() != Deed.placed(:stump, [stump.cell]) { fail Refusal.forgotten }
  @current.give_up(stump)
  @moves.drop_latest()
  saves.save(@current)
}

pub fn switch_to(chosen: Challenge) {
  if chosen == @challenge { return }
  saves.save(@current)
  show(saves.take_up(chosen))
  saves.remember_place(chosen)
}

pub fn start_over(asked_on: Challenge) {
  if is_still_on(asked_on) { show(Game(asked_on)) }
}

// Deletes a map of the player's own, with its game and its best day.
pub fn delete(id: Str) {
  kept = shelf.find(id) else return shelf.refresh()
  shelf.remove(id)
  saves.forget(kept.map())
  if @challenge is :own(map) and map.id == id { switch_to(:open) }
}

// Catching up may lead to another map, where what was meant for this one mustn't be done.
fn is_still_on(meant: Challenge) -> Bool {
  catch_up()
  @challenge == meant
}

// Follows what another tab has done to this map, or takes up the game that it has saved.
pub fn catch_up() {
  latest = shelf.latest(@challenge)
  if latest != @challenge {
    notices.show("That map was {if latest is none { "deleted" } else { "edited" }} in another tab.")
    shelf.refresh()
    switch_to(latest else :open)
  } else if saves.was_saved_elsewhere(@challenge) {
    saved = saves.take_up(@challenge)
    forget_moves_unless_in(saved)
    @current = saved
  }
}

// Another tab saves as time passes too, which leaves this one's moves to be undone.
fn forget_moves_unless_in(saved: Game) {
  if not saved.has_same_moves_as(@current) { @moves = History() }
}

fn show(take next: Game) {
  @current = next
  @moves = History()
  cast.dismiss()
  screen.clear_stage()
  saves.save(@current)
}

// A tab that's frozen, or has been left for another site, isn't told of saves.
task follow_other_tabs {
  var was_visible = false
  loop {
    was_won = @is_won
    shelf.refresh()

    // A tab that's hidden or closing would warn of an unreadable save where nobody could see.
    if Window.is_visible() {
      catch_up()
    } else if @can_undo and saves.was_saved_elsewhere(@challenge) {
      // By the time it's shown, a game that was started over may look like this one again.
      forget_moves_unless_in(saves.stored_game(@challenge))
    }

    // Of two tabs that are both in view, either may get to the winning dawn first.
    if was_visible { banner.put_up_if_just_won(@current, was_won) }
    was_visible = Window.is_visible()
    await Window.wait_for(["storage", "visibilitychange", "pageshow"])
  }
}
