// The game that's being played, and going from one game to another.
import ./cast
import ./rules/challenges { Challenge }
import ./rules/game { Game }
import ./saves
import ./screen
import ./shelf
import ./undoable

pub var current = saves.stored_game(saves.last_challenge())

pub live challenge = @current.challenge
pub live shapes = @current.survey()
pub live is_won = @current.won_on_day is not none

pub fn tick() { @current.tick() }
pub fn save() { saves.save(@current) }

// Makes a move or an undo, and saves it unless it fails.
pub fn change<E>(step: fn(edit Game) fails E) {
  step(edit @current)
  save()
}

// Goes on from another tab's save of this map.
pub fn take_up_save() {
  saved = saves.take_up(@challenge)
  undoable.forget_if_moves_differ(@current, saved)
  @current = saved
}

pub fn switch_to(chosen: Challenge) {
  if chosen == @challenge { return }
  save()
  show(saves.take_up(chosen))
  saves.remember_place(chosen)
}

pub fn start_over() { show(Game(@challenge)) }

// Deletes a map of the player's own, with its game and its best day.
pub fn delete(id: Str) {
  kept = shelf.find(id) else return shelf.refresh()
  shelf.remove(id)
  saves.forget(kept.map())
  if @challenge is :own(map) and map.id == id { switch_to(:open) }
}

fn show(take next: Game) {
  @current = next
  undoable.forget()
  cast.dismiss()
  screen.clear_stage()
  save()
}
