// Reading a save. One that breaks any of Game's claims isn't decoded.
part of game

// Play would take over 100,000 years to count this many ticks or moves, and there's room for far
// more.
const most_saved_count = 1 << 50

// It's none if the text is damaged, or is another challenge's.
pub fn Game.restored(challenge: Challenge, text: Str) -> Game? {
  found = try json.try_decode<Game>(text)
  count = max(found.savanna.ticks, found.last_move else 0)
  if found.challenge != challenge or count > most_saved_count { return none }
  found
}
