// What the browser keeps: a game for each challenge, the best results, and where the player was.
import json { Json }
import storage
import ./notices
import ./rules/challenges { Challenge, OwnMap }
import ./rules/game { Game, dawns_to_win }
import ./shelf

// The player's own maps have their own fields, so that a tab which has been open since before there
// were any can still read the rest. `last_own` is a map's id, and `own_best_days` goes by version.
data Record is Json {
  last: Challenge = :open,
  best_days: Map<Challenge, Int> = Map(),
  last_own: Text? = none,
  own_best_days: Map<Text, Int> = Map(),
}

fn Record.best_day(self, challenge: Challenge) -> Int? {
  if challenge is :own(map) { @own_best_days.get(map.version) } else { @best_days.get(challenge) }
}

fn Record.set_best_day(edit self, challenge: Challenge, day: Int) {
  if challenge is :own(map) {
    @own_best_days[map.version] = day
  } else {
    @best_days[challenge] = day
  }
}

live record = storage.slot("rhinos.record", Record {}, shows_notice: false)

// Each map's save as this tab last read or wrote it, by which it can tell another tab's saves.
var known = Map<Challenge, Text>()

// The games that there's been no room for, which last for as long as the page is open.
var unsaved = Map<Challenge, Text>()

pub fn last_challenge() -> Challenge {
  id = @record.value.last_own else return @record.value.last
  shelf.find(id)?.challenge() else :open
}

// A day that's too early for any win comes from a damaged record, and could never be beaten.
pub fn best_day(challenge: Challenge) -> Int? {
  day = try @record.value.best_day(challenge)
  if day > dawns_to_win { day } else { none }
}

table name_of(challenge: Challenge) -> Text {
  :open        => "open"
  :first_trail => "first_trail"
  :three_ways  => "three_ways"
  :ring        => "ring"
  :nest        => "nest"
  :mirror      => "mirror"
  :crossroads  => "crossroads"
  :two_rings   => "two_rings"
  :network     => "network"
  :own(map)    => "own.{map.version}"
}

pub fn key_of(challenge: Challenge) -> Text { "rhinos.game.{name_of(challenge)}" }

// A game that's missing or damaged starts afresh. The player is warned once it's taken up.
pub fn stored_game(challenge: Challenge) -> Game {
  claim before Game.new(_) { Game.restored returned none }

  text = @unsaved.get(challenge) else Storage.get(:local, key_of(challenge)) else ""
  Game.restored(challenge, text) else Game(challenge)
}

// Reads a map's game in order to play it, after which this tab may save over it.
pub fn take_up(challenge: Challenge) -> Game {
  if was_saved_elsewhere(challenge) and Storage.get(:local, key_of(challenge)) is some(text) {
    @unsaved.swap_remove(challenge)
    @known[challenge] = text
    return Game.restored(challenge, text) else replace_unreadable(challenge)
  }

  stored_game(challenge)
}

// The fresh game is saved at once, so that a reload doesn't warn of the same loss again.
fn replace_unreadable(challenge: Challenge) -> Game {
  notices.show("This map's save couldn't be read, so it starts afresh.", kind: :warning)
  fresh = stored_game(challenge)
  save(fresh)
  fresh
}

// Whether the map has a save that this tab hasn't taken up.
pub fn was_saved_elsewhere(challenge: Challenge) -> Bool {
  Storage.get(:local, key_of(challenge)) is some(text) and @known.get(challenge) != text
}

// Saves the game, and any others that have been waiting for room.
pub fn save(current: Game) {
  challenge = current.challenge
  if is_gone(challenge) { return }
  has_warned = not @unsaved.is_empty()
  @unsaved[challenge] = json.encode(current)
  for waiting in @unsaved.keys() { write(waiting) }
  if not @unsaved.is_empty() and not has_warned {
    notices.show("This browser won't save your savanna.", kind: :warning)
  }

  if current.won_on_day is some(day) and day < (best_day(challenge) else day + 1) {
    @record.change(it => it.set_best_day(challenge, day))
  } else if @record.has_failed {
    // The slot holds on to a change that didn't fit, and only tries it again with the next one.
    @record.change(_ => {})
  }
}

// A game gives way to a save that this tab hasn't taken up, and never replaces it.
fn write(challenge: Challenge) {
  text = @unsaved.swap_remove(challenge) else return
  if was_saved_elsewhere(challenge) or is_gone(challenge) { return }
  if Storage.set(:local, key_of(challenge), text) {
    @known[challenge] = text
  } else {
    @unsaved[challenge] = text
  }
}

// Whether it's a map that has been deleted, or an earlier version of one that has been edited.
fn is_gone(challenge: Challenge) -> Bool { shelf.latest(challenge) != challenge }

// Drops the game and the best day of a version of a map.
pub fn forget(map: OwnMap) {
  _ = Storage.set(:local, key_of(:own(map)), none)
  version = map.version
  @record.change(it => _ = it.own_best_days.swap_remove(version))
}

pub fn remember_place(challenge: Challenge) {
  @record.change(it => {
    it.last = if challenge is :own(_) { :open } else { challenge }
    it.last_own = if challenge is :own(map) { map.id } else { none }
  })
}
