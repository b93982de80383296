// What the browser keeps: a game for each challenge, the best results, and where the player was.
import json { Json }
import storage
import widgets/toasts
import ./rules/challenges { Challenge }
import ./rules/game { Game, dawns_to_win }

data Record is Json { last: Challenge = :open, best_days: Map<Challenge, Int> = Map() }

live record = storage.slot("rhinos.record", Record {}, shows_notice: false)

// Each map's save as this tab last read or wrote it, by which it can tell another tab's saves.
var known = Map<Challenge, Text>()
var has_warned = false

pub fn last_challenge() -> Challenge { @record.value.last }

// A day that's too early for any win comes from a damaged record, and could never be beaten.
pub fn best_day(challenge: Challenge) -> Int? {
  day = try @record.value.best_days.get(challenge)
  if day > dawns_to_win { day } else { none }
}

fn key_of(challenge: Challenge) -> Text { "rhinos.game.{challenge.name}" }

// A game that's missing or damaged starts afresh.
pub fn stored_game(challenge: Challenge) -> Game {
  claim before Game.new(_) { Game.restored returned none }

  text = Storage.get(:local, key_of(challenge)) else ""
  Game.restored(challenge, text) else Game(challenge)
}

// Reads a map's game in order to play it, after which this tab may save over it.
pub fn take_up(challenge: Challenge) -> Game {
  if Storage.get(:local, key_of(challenge)) is some(text) { @known[challenge] = text }
  stored_game(challenge)
}

// Whether the map has a save that this tab hasn't taken up.
pub fn was_saved_elsewhere(challenge: Challenge) -> Bool {
  Storage.get(:local, key_of(challenge)) is some(text) and @known.get(challenge) != text
}

// A game never replaces a save that this tab hasn't taken up.
pub fn save(current: Game) {
  challenge = current.challenge
  if was_saved_elsewhere(challenge) { return }
  text = json.encode(current)
  if Storage.set(:local, key_of(challenge), text) {
    @known[challenge] = text
  } else if not replace(edit @has_warned, true) {
    toasts.show("This browser won't save your savanna.", kind: :warning)
  }

  if current.won_on_day is some(day) and day < (best_day(challenge) else day + 1) {
    @record.change(it => it.best_days[challenge] = day)
  }
}

pub fn remember_place(challenge: Challenge) { @record.change(it => it.last = challenge) }
