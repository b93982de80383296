// One go at a challenge: what always holds of it, how it begins, and how time passes in it.
import json { Json }
import ./animal { Animal }
import ./challenges { Challenge, nest_cell, nest_radius }
import ./deeds { Deed }
import ./goals { Evidence }
import ./grid { Cell, distance }
import ./layout { Layout, Refusal }
import ./maps
import ./pieces { Kind, Piece }
import ./savanna { Savanna, ticks_per_day }
import ./stale { Stale }
import ./survey { Survey }
import ./terrain { Species }

part game/judging, game/moves, game/restoring

pub type Game {
  pub readonly challenge: Challenge,
  pub readonly savanna: Savanna,
  pub readonly dawns_held: Size = 0,
  pub readonly won_on_day: Int? = none,
  // The number of the latest move. They count from 1.
  last_move: Int? = none,
}
  // These four hold through any play, and a save that breaks one isn't read.
  claim is_possible_score(@dawns_held, @won_on_day, day_of(@challenge, @savanna))
  claim maps.is_map_of(@challenge, @savanna.layout)
  claim maps.is_within_allowance(@challenge, @savanna.layout)
  claim is_possible_company(@savanna.animals)
  // Only the passing of time changes any wear or moves an animal, whatever method is added later.
  claim every method except [tick] { @savanna.stands_as(old @savanna) }
  // Nor does anything else bring a win nearer, or take one away.
  claim every method except [tick, judge] { @is_scored_as(old self) }
  claim every method { @challenge == old @challenge }
  // No move, and no passing of time, takes a polished stump off the map.
  claim every method except [give_up] { polished_stumps(@savanna) >= polished_stumps(old @savanna) }

pub Game is Json { is_saved = true }

// The player's first day is day 1, however long the herd has been there.
spec fn day_of(challenge: Challenge, land: Savanna) -> Int {
  land.ticks / 300 + 1 - maps.head_start(challenge)
}

// No more dawns are counted than the player has seen, and a game is won just when there are three.
spec fn is_possible_score(dawns_held: Int, won_on_day: Int?, today: Int) -> Bool {
  if won_on_day is some(day) {
    dawns_held == 3 and 4 <= day <= today
  } else {
    dawns_held < 3 and dawns_held < today
  }
}

spec fn polished_stumps(land: Savanna) -> Int {
  land.layout.pieces.count(piece => piece.kind == :stump and piece.polish > 0)
}

// There are seven rhinos, and then up to four families, who are warthogs and guineafowl by turns.
spec fn is_possible_company(animals: [Animal]) -> Bool {
  7 <= animals.size <= 11
    and animals.count(animal => animal.species != :rhino) == animals.size - 7
    and every i, animal in animals {
      animal.species
        == (if i < 7 { Species.rhino } else if i % 2 == 1 { :warthog } else { :guineafowl })
    }
}

pub fn Game.new(challenge: Challenge) -> Game {
  claim result.challenge == challenge and result.day() == 1
  claim if maps.head_start(challenge) == 0 {
    every wear in result.savanna.ground.wear { wear == 0 }
  }

  // Whoever made a map, and however it came, it brings no wear, no polish and no win.
  claim if challenge is :own(map) {
    maps.is_fresh_layout_of(map.plan.parts, result.savanna.layout)
      and (every wear in result.savanna.ground.wear { wear == 0 })
      and result.dawns_held == 0
      and result.won_on_day is none
  }

  var land = Savanna(maps.layout_of(challenge), maps.herd)
  for ticks in 0..maps.head_start(challenge) * ticks_per_day {
    invariant land.ticks == ticks
    invariant maps.is_map_of(challenge, land.layout)
    invariant is_possible_company(land.animals)

    pass_time(edit land)
  }

  Game { challenge, savanna: land }
}

fn pass_time(edit land: Savanna) {
  land.tick()
  if land.is_dawn() { land.admit_newcomers() }
}

pub fn Game.day(self) -> Int { @savanna.day() - maps.head_start(@challenge) }

// Where the stumps that have any polish stand.
pub fn Game.polished_cells(self) -> List<Cell> {
  @savanna.layout.pieces.filter(piece => piece.polish > 0).map(piece => piece.cell)
}

pub fn Game.survey(self) -> Survey {
  claim result.trails.are_those_of(@savanna.ground, @savanna.layout)
  claim result.is_faithful(@savanna.layout.pieces)

  Survey(@savanna.trails(), @savanna.layout.pieces)
}

// This is what the page calls, so it claims all the rules that time has to keep.
pub fn Game.tick(edit self) {
  claim @savanna.ticks == old @savanna.ticks + 1
  claim @savanna.is_worn_exactly_since(old @savanna)
  claim savanna.keep_to_their_routes(old @savanna.animals, @savanna.animals)
  claim every i, was in old @savanna.animals { @savanna.has_chosen_well(was, @savanna.animals[i]) }
  claim @savanna.is_only_polished_since(old @savanna)
  claim if @savanna.ticks % 300 == 0 {
    @savanna.has_admitted_rightly(old @savanna.animals)
  } else {
    @savanna.animals.size == old @savanna.animals.size
  }

  claim if @savanna.ticks % 300 == 0 and old @won_on_day is none {
    @is_judged_rightly(old @dawns_held)
  } else {
    @is_scored_as(old self)
  }

  pass_time(edit @savanna)
  if @savanna.is_dawn() and @won_on_day is none { @judge() }
}
