// Why something that the player asked for comes too late, since another tab has changed the game.
pub table Stale | message: Str {
  gone          | "That stump is no longer there, so nothing was removed."
  map_changed   | "That move was meant for the last map, so it wasn't made."
  forgotten     | "That move can no longer be undone, so nothing was removed."
}
