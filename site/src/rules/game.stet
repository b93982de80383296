// One go at a challenge: the moves that a player may make, and when they've won.
import json { Json }
import ./animal { Animal }
import ./challenges { Challenge, nest_cell, nest_radius }
import ./deeds { Deed }
import ./goals { Evidence }
import ./grid { Cell, distance }
import ./layout { Layout, Refusal }
import ./maps
import ./pieces { Kind, Piece }
import ./savanna { Savanna, ticks_per_day }
import ./survey { Survey }
import ./terrain { Species }

// A shape has to be there at this many dawns in a row, so that a lucky scuffle doesn't win.
pub const dawns_to_win = 3

// This is all that a player can do without being asked if they're sure. `move` and `remove` name a
// piece by the cell at its center.
pub type Move = place(kind: Kind, cell: Cell) | move(from: Cell, to: Cell) | remove(cell: Cell)

// `remove` and `take_back` fail with this for a stump that has polish, which only `give_up` takes
// away.
pub data Polished { stump: Piece }

pub type Game {
  pub readonly challenge: Challenge,
  pub readonly savanna: Savanna,
  pub readonly dawns_held: Size = 0,
  pub readonly won_on_day: Int? = none,
  // The number of the latest move. They count from 1.
  last_move: Int? = none,
}
  // These four hold through any play, and a save that breaks one isn't read.
  claim is_possible_score(@dawns_held, @won_on_day, day_of(@challenge, @savanna))
  claim maps.is_map_of(@challenge, @savanna.layout)
  claim maps.is_within_allowance(@challenge, @savanna.layout)
  claim is_possible_company(@savanna.animals)
  // Only the passing of time changes any wear or moves an animal, whatever method is added later.
  claim every method except [tick] { @savanna.stands_as(old @savanna) }
  // Nor does anything else bring a win nearer, or take one away.
  claim every method except [tick, judge] { @is_scored_as(old self) }
  claim every method { @challenge == old @challenge }
  // No move, and no passing of time, takes a polished stump off the map.
  claim every method except [give_up] { polished_stumps(@savanna) >= polished_stumps(old @savanna) }

pub Game is Json { is_saved = true }

// The player's first day is day 1, however long the herd has been there.
spec fn day_of(challenge: Challenge, land: Savanna) -> Int {
  land.ticks / 300 + 1 - maps.head_start(challenge)
}

// No more dawns are counted than the player has seen, and a game is won just when there are three.
spec fn is_possible_score(dawns_held: Int, won_on_day: Int?, today: Int) -> Bool {
  if won_on_day is some(day) {
    dawns_held == 3 and 4 <= day <= today
  } else {
    dawns_held < 3 and dawns_held < today
  }
}

spec fn polished_stumps(land: Savanna) -> Int {
  land.layout.pieces.count(piece => piece.kind == :stump and piece.polish > 0)
}

// There are seven rhinos, and then up to four families, who are warthogs and guineafowl by turns.
spec fn is_possible_company(animals: [Animal]) -> Bool {
  7 <= animals.size <= 11
    and animals.count(animal => animal.species != :rhino) == animals.size - 7
    and every i, animal in animals {
      animal.species
        == (if i < 7 { Species.rhino } else if i % 2 == 1 { :warthog } else { :guineafowl })
    }
}

pub fn Game.new(challenge: Challenge) -> Game {
  claim result.challenge == challenge and result.day() == 1
  claim if maps.head_start(challenge) == 0 {
    every wear in result.savanna.ground.wear { wear == 0 }
  }

  // Whoever made a map, and however it came, it brings no wear, no polish and no win.
  claim if challenge is :own(map) {
    maps.is_fresh_layout_of(map.plan.parts, result.savanna.layout)
      and (every wear in result.savanna.ground.wear { wear == 0 })
      and result.dawns_held == 0
      and result.won_on_day is none
  }

  var land = Savanna(maps.layout_of(challenge), maps.herd)
  for ticks in 0..maps.head_start(challenge) * ticks_per_day {
    invariant land.ticks == ticks
    invariant maps.is_map_of(challenge, land.layout)
    invariant is_possible_company(land.animals)

    pass_time(edit land)
  }

  Game { challenge, savanna: land }
}

// Play would take over 100,000 years to count this many ticks or moves, and there's room for far
// more.
const most_saved_count = 1 << 50

// It's none if the text is damaged, or is another challenge's.
pub fn Game.restored(challenge: Challenge, text: Str) -> Game? {
  found = try json.try_decode<Game>(text)
  count = max(found.savanna.ticks, found.last_move else 0)
  if found.challenge != challenge or count > most_saved_count { return none }
  found
}

fn pass_time(edit land: Savanna) {
  land.tick()
  if land.is_dawn() { land.admit_newcomers() }
}

pub fn Game.day(self) -> Int { @savanna.day() - maps.head_start(@challenge) }

// Where the stumps that have any polish stand.
pub fn Game.polished_cells(self) -> List<Cell> {
  @savanna.layout.pieces.filter(piece => piece.polish > 0).map(piece => piece.cell)
}

pub fn Game.survey(self) -> Survey {
  claim result.trails.are_those_of(@savanna.ground, @savanna.layout)
  claim result.is_faithful(@savanna.layout.pieces)

  Survey(@savanna.trails(), @savanna.layout.pieces)
}

// A survey is slow to make, so this borrows one that's been made of the game as it stands.
pub fn Game.evidence(self, survey: Survey) -> Evidence {
  Evidence { survey, layout: @savanna.layout, families: @savanna.animals.size - maps.herd.size }
}

// This is what the page calls, so it claims all the rules that time has to keep.
pub fn Game.tick(edit self) {
  claim @savanna.ticks == old @savanna.ticks + 1
  claim @savanna.is_worn_exactly_since(old @savanna)
  claim savanna.keep_to_their_routes(old @savanna.animals, @savanna.animals)
  claim every i, was in old @savanna.animals { @savanna.has_chosen_well(was, @savanna.animals[i]) }
  claim @savanna.is_only_polished_since(old @savanna)
  claim if @savanna.ticks % 300 == 0 {
    @savanna.has_admitted_rightly(old @savanna.animals)
  } else {
    @savanna.animals.size == old @savanna.animals.size
  }

  claim if @savanna.ticks % 300 == 0 and old @won_on_day is none {
    @is_judged_rightly(old @dawns_held)
  } else {
    @is_scored_as(old self)
  }

  pass_time(edit @savanna)
  if @savanna.is_dawn() and @won_on_day is none { @judge() }
}

fn Game.judge(edit self) {
  proved require @won_on_day is none and @dawns_held + 1 < @day()
  claim @is_judged_rightly(old @dawns_held)

  is_met = challenges.progress(@challenge, @evidence(@survey())).is_met
  today = @day()
  @dawns_held = if is_met { @dawns_held + 1 } else { 0 }
  if @dawns_held >= dawns_to_win { @won_on_day = today }
}

// A dawn with the shape adds one to the count, any other clears it, and the third in a row wins.
spec fn Game.is_judged_rightly(self, held_before: Int) -> Bool {
  families = @savanna.animals.size - 7
  survey = @survey()
  evidence = Evidence { survey, layout: @savanna.layout, families }
  has_shape = challenges.progress(@challenge, evidence).is_met
  @dawns_held == (if has_shape { held_before + 1 } else { 0 })
    and if @dawns_held >= 3 { @won_on_day == @day() } else { @won_on_day is none }
}

spec fn Game.is_scored_as(self, before: Game) -> Bool {
  @dawns_held == before.dawns_held and @won_on_day == before.won_on_day
}

pub fn Game.left_to_place(self, kind: Kind) -> Int {
  placed = @savanna.layout.pieces.count(piece => piece.kind == kind and not piece.is_fixed)
  maps.allowance(@challenge, kind) - placed
}

// Fails with a Refusal if the move isn't allowed, or with Polished.
pub fn Game.play(edit self, move: Move) {
  // The player can neither draw a path nor rub one out.
  claim identical(@savanna.ground, old @savanna.ground)
  claim if fails { identical(self, old self) }
  claim if succeeds {
    is_made(move, (old self).next_move(), old @savanna.layout.pieces, @savanna.layout.pieces)
      and @last_move == (old self).next_move()
  }

  claim if succeeds and move is not :remove(_) { is_last_alone(@savanna.layout.pieces) }

  // Nobody goes on by a route that was chosen before the move.
  claim if succeeds {
    every animal in @savanna.animals { animal.steps.is_empty() }
  }

  @savanna.rearrange(@layout_after(move))
  @last_move = @next_move()
}

fn Game.next_move(self) -> Int { (@last_move else 0) + 1 }

// Just the piece that's named has changed. A new one has no polish, and a moved one keeps its own.
spec fn is_made(move: Move, number: Int, before: [Piece], after: [Piece]) -> Bool {
  match move {
    :place(kind, cell) =>
      after == before + [Piece { kind, cell, is_fixed: false, polish: 0, put_down_by: number }]
    :move(from, to) => any i in 0..before.size {
      before[i].cell == from
        and after
          == before[..i] + before[i + 1..] + [Piece { ..before[i], cell: to, put_down_by: number }]
    }
    :remove(cell) => any i in 0..before.size {
      before[i].cell == cell and after == before[..i] + before[i + 1..]
    }
  }
}

// No other piece is on the last one's cell, so an undo can name it by that.
spec fn is_last_alone(pieces: [Piece]) -> Bool {
  every i in 0..pieces.size - 1 { pieces[i].cell != pieces[pieces.size - 1].cell }
}

// Removes a stump that the player has agreed to lose. Fails with a Refusal if it's no longer there.
pub fn Game.give_up(edit self, stump: Piece) {
  spec before = old @savanna.layout.pieces
  claim succeeds == (any piece in before { is_still(piece, stump) })
  claim if fails { identical(self, old self) }
  claim if succeeds {
    any i in 0..before.size {
      is_still(before[i], stump) and @savanna.layout.pieces == before[..i] + before[i + 1..]
    }
  }

  claim if succeeds {
    every animal in @savanna.animals { animal.steps.is_empty() }
  }

  var layout = @savanna.layout
  index = layout.pieces.find_where(piece => is_still(piece, stump)) else fail Refusal.gone
  _ = layout.pieces.remove(index)
  @savanna.rearrange(layout)
}

// The piece is that stump of the player's, which may have been rubbed since, but not moved.
fn is_still(piece: Piece, stump: Piece) -> Bool {
  claim if result {
    piece.cell == stump.cell
      and piece.put_down_by == stump.put_down_by
      and piece.polish >= stump.polish
  }

  piece == Piece { ..stump, is_fixed: false, polish: max(stump.polish, piece.polish) }
}

// Undoes a move, by the same rules as making one. Fails with a Refusal, or with Polished.
pub fn Game.take_back(edit self, deed: Deed) {
  claim identical(@savanna.ground, old @savanna.ground)
  claim if fails { identical(self, old self) }
  claim if succeeds {
    is_undone(deed, (old self).next_move(), old @savanna.layout.pieces, @savanna.layout.pieces)
      and @last_move == (old self).next_move()
  }

  claim if succeeds {
    every animal in @savanna.animals { animal.steps.is_empty() }
  }

  // Only polish keeps a piece from going back to the hand.
  claim if deed is :placed(_, cells) {
    fails == any piece in old @savanna.layout.pieces {
      cells.has(piece.cell) and piece.kind == :stump and piece.polish > 0
    }
  }

  @savanna.rearrange(@layout_without(deed))
  @last_move = @next_move()
}

// Just the deed's pieces have changed. One that's put back has its polish, and its old rank.
spec fn is_undone(deed: Deed, number: Int, before: [Piece], after: [Piece]) -> Bool {
  match deed {
    :placed(_, cells) =>
      after == before.filter(piece => piece.is_fixed or not cells.has(piece.cell))
    :dragged(from, to, rank) => rank < after.size and any i in 0..before.size {
      before[i].cell == to
        and after[rank] == Piece { ..before[i], cell: from, put_down_by: number }
        and after[..rank] + after[rank + 1..] == before[..i] + before[i + 1..]
    }
    :removed(piece, rank) => rank <= before.size
      and after == before[..rank] + [Piece { ..piece, put_down_by: number }] + before[rank..]
  }
}

// Whether nothing but time can lie between the two games. Giving up a stump has no number, so the
// pieces are compared too.
pub fn Game.has_same_moves_as(self, other: Game) -> Bool {
  @challenge == other.challenge
    and @last_move == other.last_move
    and without_polish(@savanna.layout.pieces) == without_polish(other.savanna.layout.pieces)
}

fn without_polish(pieces: [Piece]) -> List<Piece> { pieces.map(it => Piece { ..it, polish: 0 }) }

pub fn Game.allows(self, move: Move) -> Bool {
  // A hedge is planted wherever this allows, so these are the only gaps that it can be left with.
  claim if move is :place(:thicket, cell) and not result {
    @savanna.layout.blocks(cell) or @has_reason_for_gap(cell)
  }

  _ = @layout_after(move) catch _ { return false }
  true
}

// The thorns have run out, or an animal, another kind of piece or the nest is in the way.
spec fn Game.has_reason_for_gap(self, cell: Cell) -> Bool {
  @left_to_place(:thicket) <= 0
    or (any animal in @savanna.animals { distance(animal.cell, cell) <= 1 })
    or (any piece in @savanna.layout.pieces {
      piece.kind != :thicket and distance(piece.cell, cell) <= 2
    })
    or (@challenge == :nest and distance(cell, nest_cell) <= 5)
}

fn Game.layout_after(self, move: Move) -> Layout {
  claim if succeeds {
    is_made(move, @next_move(), @savanna.layout.pieces, result.pieces)
  }

  claim if succeeds and move is not :remove(_) { is_last_alone(result.pieces) }
  claim if succeeds { maps.is_map_of(@challenge, result) }
  claim if succeeds { maps.is_within_allowance(@challenge, result) }
  claim if succeeds {
    every animal in @savanna.animals { not result.blocks(animal.cell) }
  }

  var layout = @savanna.layout
  match move {
    :place(kind, cell) => {
      if @left_to_place(kind) <= 0 { fail Refusal.none_left }
      @put_down(edit layout, Piece { kind, cell })
    }
    :move(from, to) => {
      piece = pick_up(edit layout, from)
      @put_down(edit layout, Piece { ..piece, cell: to })
    }
    :remove(cell) => check_unpolished(pick_up(edit layout, cell))
  }

  layout
}

fn Game.layout_without(self, deed: Deed) -> Layout {
  claim if succeeds {
    is_undone(deed, @next_move(), @savanna.layout.pieces, result.pieces)
  }

  claim if succeeds { maps.is_map_of(@challenge, result) }
  claim if succeeds { maps.is_within_allowance(@challenge, result) }
  claim if succeeds {
    every animal in @savanna.animals { not result.blocks(animal.cell) }
  }

  var layout = @savanna.layout
  match deed {
    :placed(_, cells) => {
      for piece in layout.pieces {
        if cells.has(piece.cell) { check_unpolished(piece) }
      }

      layout.pieces.retain(piece => piece.is_fixed or not cells.has(piece.cell))
    }
    :dragged(from, to, rank) => {
      piece = pick_up(edit layout, to)
      @put_back(edit layout, Piece { ..piece, cell: from }, rank)
    }
    :removed(piece, rank) => {
      if piece.is_fixed { fail Refusal.fixed }
      if @left_to_place(piece.kind) <= 0 { fail Refusal.none_left }
      @put_back(edit layout, piece, rank)
    }
  }

  layout
}

fn check_unpolished(piece: Piece) {
  if piece.kind == :stump and piece.polish > 0 { fail Polished { stump: piece } }
}

fn pick_up(edit layout: Layout, cell: Cell) -> Piece {
  index = layout.pieces.find_where(piece => piece.cell == cell) else fail Refusal.nothing_there
  if layout.pieces[index].is_fixed { fail Refusal.fixed }
  layout.pieces.remove(index)
}

fn Game.put_down(self, edit layout: Layout, piece: Piece) {
  @check_room(layout, piece)
  layout.pieces.push(Piece { ..piece, put_down_by: @next_move() })
}

fn Game.put_back(self, edit layout: Layout, piece: Piece, rank: Size) {
  @check_room(layout, piece)
  layout.pieces.insert(rank, Piece { ..piece, put_down_by: @next_move() })
}

fn Game.check_room(self, layout: Layout, piece: Piece) {
  claim if succeeds {
    every other in layout.pieces { other.cell != piece.cell }
  }

  if layout.refusal(piece.kind, piece.cell) is some(refusal) { fail refusal }
  if @challenge == :nest and distance(piece.cell, nest_cell) <= nest_radius + 1 {
    fail Refusal.near_nest
  }

  if piece.kind == :thicket
      and @savanna.animals.any(animal => distance(animal.cell, piece.cell) <= 1) {
    fail Refusal.occupied
  }
}
