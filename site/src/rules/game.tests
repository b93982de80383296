import ./challenges { OwnMap }
import ./design { Design }
import ./grid { at }
import ./samples { four_ways }

fn place(edit game: Game, kind: Kind, spots: [(Int, Int)]) {
  for (column, row) in spots { game.play(:place(kind, at(column, row))) }
}

fn pass_days(edit game: Game, days: Int) {
  for _ in 0..days * ticks_per_day { game.tick() }
}

// Waits for any animal that's in the way, as a player would.
fn plant(edit game: Game, spots: [(Int, Int)]) {
  for (column, row) in spots {
    while not game.allows(:place(:thicket, at(column, row))) and game.day() < 5 { game.tick() }
    game.play(:place(:thicket, at(column, row)))
  }
}

// Puts down a waterhole, a wallow, a stump and a shade tree, for as long as there are spots.
fn place_round(edit game: Game, spots: [(Int, Int)]) {
  for index, spot in spots { place(edit game, Kind.all[index % 4], [spot]) }
}

fn follow_hint(edit game: Game) {
  match game.challenge {
    :open | :own(_) => {}
    :first_trail => place(edit game, :wallow, [(35, 15)])
    :three_ways => {
      place_round(edit game, [(7, 12), (34, 12)])
      pass_days(edit game, 5)
      place(edit game, :stump, [(21, 23)])
    }
    :ring => {
      place(edit game, :wallow, [(26, 6)])
      place(edit game, :stump, [(26, 24)])
    }
    :nest => plant(edit game, [
      (23, 8), (21, 8), (18, 8), (17, 10), (16, 12), (15, 14), (16, 16), (17, 18), (18, 20),
      (21, 20), (23, 20),
    ])
    :mirror => {
      plant(edit game, [(31, 6), (36, 10), (37, 12)])
      place_round(edit game, [(15, 15), (21, 15), (18, 20)])
    }
    :crossroads => place_round(edit game, [(13, 7), (28, 23), (28, 7), (13, 23)])
    :two_rings => place_round(edit game, [(8, 8), (33, 22), (33, 8), (8, 22)])
    :network => {
      place_round(edit game, [(2, 14), (39, 14)])
      pass_days(edit game, 6)
      place(edit game, :stump, [(21, 8)])
      place(edit game, :wallow, [(6, 8)])
      place(edit game, :shade, [(20, 21), (34, 21)])
    }
  }
}

test "every challenge can be won by doing what its hint says" {
  var game = Game(challenges.built_in[each(1..challenges.built_in.size)])
  follow_hint(edit game)
  while game.won_on_day is none and game.day() < 30 { game.tick() }
  expect game.won_on_day is not none
}

test "no challenge is won by doing nothing" {
  var game = Game(challenges.built_in[each(0..challenges.built_in.size)])
  pass_days(edit game, 12)
  expect game.won_on_day is none
}

test "a shape that's lost has to be held for three dawns all over again" {
  var game = Game(:ring)
  follow_hint(edit game)
  while game.dawns_held < 2 { game.tick() }

  // The ring is cut just before dawn, since the herd can wear a way around a thicket in a day.
  for _ in 1..ticks_per_day { game.tick() }
  trails = game.savanna.trails()
  cut = grid.cells.first_where(cell => trails.has(cell) and game.allows(:place(:thicket, cell)))
  game.play(:place(:thicket, cut else panic("there's no room on the ring")))
  game.tick()
  expect game.dawns_held == 0 and game.won_on_day is none
}

test "small animals come only once there are trails, and then keep to them" {
  var game = Game(:ring)
  pass_days(edit game, 3)
  expect game.savanna.animals.all(animal => animal.species == :rhino)
  follow_hint(edit game)
  pass_days(edit game, 12)
  expect game.savanna.animals[7..9].map(animal => animal.species) == [:warthog, :guineafowl]
  for _ in 0..5 * ticks_per_day {
    game.tick()
    trails = game.savanna.trails()
    expect game.savanna.animals[7..9].all(animal => trails.has(animal.cell))
  }
}

test "warthogs come in outside the fence around the old stump, and find the trail" {
  var game = Game(:mirror)
  plant(edit game, [(31, 6), (36, 10), (37, 12)])
  place_round(edit game, [(10, 13), (24, 15), (17, 24)])
  pass_days(edit game, 1)
  expect game.savanna.trails().length() == 27 and game.savanna.animals.size == 8
  blocked = game.savanna.layout.blocked()
  lands = grid.clumps(grid.cells.filter(cell => not blocked[cell]))
  expect lands.any(land => land.has(game.savanna.animals[7].cell) and land.has(at(10, 13)))
  while game.day() < 4 and not game.savanna.trails().has(game.savanna.animals[7].cell) {
    game.tick()
  }

  expect game.day() < 4
}

// The day, column and row at which each family moves in, up to day 8.
fn arrivals(challenge: Challenge) -> List<(Int, Int, Int)> {
  var game = Game(challenge), found = List<(Int, Int, Int)>()
  follow_hint(edit game)
  while game.day() < 8 {
    count = game.savanna.animals.size
    game.tick()
    for family in game.savanna.animals[count..] {
      expect game.savanna.is_dawn()
      found.push((game.day(), grid.column_of(family.cell), grid.row_of(family.cell)))
    }
  }

  found
}

test "with no fence, families come from the edge that's nearest the first piece" {
  expect arrivals(:ring) == [(3, 0, 15), (4, 0, 15)]
  expect arrivals(:crossroads) == [(3, 10, 0), (4, 10, 0)]
  expect arrivals(:two_rings) == [(3, 4, 0), (4, 4, 0), (5, 4, 0)]
}

test "pieces run out, and come back when they're removed" {
  var game = Game(:first_trail)
  place(edit game, :wallow, [(30, 15)])
  expect game.play(:place(:wallow, at(35, 15))) fails Refusal.none_left
  game.play(:remove(at(30, 15)))
  expect game.left_to_place(:wallow) == 1
  expect game.play(:remove(at(30, 15))) fails Refusal.nothing_there
}

test "fixed pieces stay, and thorns keep off the animals and the nest" {
  var game = Game(:nest)
  expect game.play(:move(at(6, 15), at(6, 5))) fails Refusal.fixed
  expect game.play(:place(:thicket, at(26, 14))) fails Refusal.near_nest
  game = Game(:ring)
  expect game.play(:place(:thicket, maps.herd[0] + 1)) fails Refusal.occupied
}

test "thorns can be moved to the edge, and a stump can't" {
  var game = Game(:open)
  game.play(:move(at(9, 4), at(9, 0)))
  expect game.savanna.layout.blocks(at(9, 0))
  expect game.play(:move(at(20, 5), at(20, 0))) fails Refusal.at_edge
}

test "a stump keeps its polish when it's moved, even by one pace" {
  var game = Game(:open)
  polish = game.savanna.layout.piece_over(at(20, 5))?.polish else 0
  game.play(:move(at(20, 5), at(21, 5)))
  expect polish > 0 and game.savanna.layout.piece_over(at(22, 5))?.polish == polish
}

data Turn { kind: Kind, cell: Cell, piece: u8, ticks: u8 }

test "whatever is played, no animal is ever in rocks or thorns" (turns: [Turn; 6]) {
  set_time_limit(120s)
  var game = Game(:two_rings)
  follow_hint(edit game)
  for turn in turns {
    pieces = copy game.savanna.layout.pieces
    ahead = game.savanna.animals[turn.piece % 7].steps.get(2) else turn.cell
    moves = [
      Move.place(turn.kind, turn.cell),
      :place(:thicket, ahead),
      :move(pieces[turn.piece % pieces.size].cell, ahead),
    ]
    for move in moves {
      if game.allows(move) { game.play(move) }
    }

    blocked = game.savanna.layout.blocked()
    for _ in 0..=turn.ticks % 64 {
      game.tick()
      expect not game.savanna.animals.any(animal => blocked[animal.cell])
    }
  }
}

test "wear and polish match a ledger that's kept by watching the animals" {
  var game = Game(:open)
  var wear = game.savanna.ground.wear.map(it => Int(it))
  var polish: Int = game.savanna.layout.pieces.sum(piece => Int(piece.polish))
  for tick in 1..=7 * 300 {
    before = copy game.savanna.animals
    game.tick()
    if tick % 300 == 0 { wear = wear.map(it => max(it - 8, 0)) }
    for index, was in before {
      now = game.savanna.animals[index]
      if now.cell != was.cell {
        wear[now.cell] = min(wear[now.cell] + [12, 2, 1][Int(now.species)], 160)
      }

      has_arrived = now.activity == :visiting and was.activity != :visiting
      if has_arrived and now.species == :rhino and now.cell == at(20, 5) { polish += 2 }
    }
  }

  expect game.savanna.ground.wear.map(it => Int(it)) == wear
  expect game.savanna.layout.pieces.sum(piece => Int(piece.polish)) == polish
}

// "A new favorite", won and then played on to day 13, as it was saved before saves were checked.
const old_save: Str = embed "old_save.json"

test "a save from an earlier version comes back as it was, but only as its own challenge" {
  expect Game.restored(:mirror, old_save) is some(game) and json.encode(game) == old_save.trim()
  expect Game.restored(:ring, old_save) is none
}

test "a stump of an earlier version's save can be given up, but not the challenge's own" {
  var game = Game.restored(:mirror, old_save) else panic("the save can't be read")
  [fixed, own] = game.savanna.layout.pieces.filter(it => it.kind == :stump) else panic("not two")
  expect game.give_up(fixed) fails Stale.gone
  expect game.play(:remove(own.cell)) fails Polished { stump: own }
  game.give_up(own)
  expect game.left_to_place(:stump) == 1 and game.won_on_day == 12
}

fn edited(text: Str, from: Str, to: Str) -> Text {
  (before, some(after)) = text.cut_text(from) else panic("the save has no such part")
  "{before}{to}{after}"
}

test "a save that no play could have led to isn't read" {
  rhino = `{"species":"rhino","cell":0,"errand":0},`
  (from, to): (Text, Text) = each(
    (`"radius":2`, `"radius":9223372036854775807`),
    (`"radius":2`, `"radius":-9223372036854775808`),
    (`"radius":2`, `"radius":1`),
    (`"cell":205,"is_fixed":true`, `"cell":206,"is_fixed":true`),
    (`"is_fixed":false`, `"is_fixed":true`),
    (`"kind":"wallow"`, `"kind":"waterhole"`),
    (`"species":"rhino"`, `"species":"warthog"`),
    (`"animals":[`, `"animals":[` + rhino),
    (`"dawns_held":3`, `"dawns_held":2`),
    (`"dawns_held":3`, `"dawns_held":4`),
    (`"won_on_day":`, `"won_on_day":-`),
    (`"won_on_day":`, `"won_on_day":9`),
    (`"ticks":3677`, `"ticks":72057594037927936`),
    (`"ticks_to_wait":`, `"ticks_to_wait":99`),
    (`"dawns_held":3`, `"dawns_held":3,"last_move":9223372036854775807`),
  )
  text = edited(old_save, from, to)
  expect json.parse(text) succeeds
  expect Game.restored(:mirror, text) is none
}

test "a save can't be from before the player's first day" {
  (ticks, day) = each((0, none), (1499, none), (1500, some(1)), (1800, some(2)))
  text = edited(json.encode(Game(:nest)), `"ticks":1500`, "\"ticks\":{ticks}")
  expect Game.restored(:nest, text)?.day() == day
}

test "a save can't have an animal in the rocks" {
  (cell, is_read) = each((at(16, 15), false), (at(15, 15), true))
  text = edited(json.encode(Game(:ring)), "\"cell\":{maps.herd[0]}", "\"cell\":{cell}")
  expect (Game.restored(:ring, text) is not none) == is_read
}

test "whichever field of a save gets an extreme number, it's refused or it plays on" {
  set_time_limit(120s)
  number = each("0", "-1", "1259", "1125899906842624", "72057594037927936", "9223372036854775807")
  digits = ascii_set("0123456789")
  for start in 1..old_save.size {
    if old_save[start - 1] != ':' or not old_save[start].is_digit() { continue }
    text = "{old_save[..start]}{number}{old_save[old_save.skip(start, digits)..]}"
    var game = Game.restored(:mirror, text) else continue
    pass_days(edit game, 1)
    expect game.day() > 1 and game.survey().trails.length() > 0
  }
}

fn own(design: Design, version: Str = "1") -> Challenge {
  :own(OwnMap { id: "1", version, plan: design.plan })
}

fn with_four_moves(design: Design) -> Game {
  var game = Game(own(design))
  for (kind, column, row) in samples.four_moves { place(edit game, kind, [(column, row)]) }
  game
}

// Whether each goal holds, in the plan's order.
fn goals_met(game: Game) -> List<Bool> {
  survey = game.survey()
  game.challenge.goals().map(it => it.progress(game.evidence(survey)).is_met)
}

test "a map of one's own starts on day 1, with no wear, its fixed pieces and its hand" {
  game = Game(own(samples.ring_and_mirror()))
  expect game.day() == 1 and game.savanna.ground.wear.all(wear => wear == 0)
  expect game.savanna.layout.pieces == [Piece { kind: :waterhole, cell: at(9, 15), is_fixed: true }]
  expect Kind.all.map(kind => game.left_to_place(kind)) == [0, 1, 1, 0, 0]
}

test "a map is won only once its last goal has held with the others at three dawns" {
  var game = with_four_moves(four_ways(samples.three_goals))
  pass_days(edit game, 6)
  expect game.day() == 7 and goals_met(game) == [true, false, true] and game.dawns_held == 0
  expect game.survey().trails.highway_length() == 36
  pass_days(edit game, 1)
  expect game.survey().trails.highway_length() == 40 and game.dawns_held == 1
  pass_days(edit game, 2)
  expect game.won_on_day == 10
}

test "goals that hold only at different times don't win" {
  var game = with_four_moves(four_ways([(:ways, 4), (:trail, 45)]))
  while game.day() < 31 {
    pass_days(edit game, 1)
    is_crossroads = 4 <= game.day() <= 15
    expect goals_met(game)[0] == is_crossroads and not (is_crossroads and goals_met(game)[1])
  }

  expect goals_met(game)[1] and game.won_on_day is none
  game = with_four_moves(four_ways([(:junctions, 2), (:trail, 45)]))
  pass_days(edit game, 17)
  expect game.won_on_day == 18
}

test "a fixed piece stays put, and a loop and a mirror win together" {
  var game = Game(own(samples.ring_and_mirror()))
  expect game.play(:move(at(9, 15), at(9, 22))) fails Refusal.fixed
  expect game.play(:remove(at(9, 15))) fails Refusal.fixed
  place(edit game, :wallow, [(26, 6)])
  place(edit game, :stump, [(26, 24)])
  while game.day() < 21 {
    pass_days(edit game, 1)
    expect goals_met(game) == [game.day() >= 4, game.day() >= 19]
  }

  expect game.won_on_day == 21
}

test "a family counts at the dawn that it comes" {
  var game = with_four_moves(four_ways([(:families, 1)]))
  while game.savanna.animals.size == 7 { game.tick() }
  expect game.dawns_held == 1
}

test "free play is never won" {
  var game = with_four_moves(four_ways([]))
  pass_days(edit game, 5)
  expect game.dawns_held == 0 and game.won_on_day is none
}

test "a save of one's own map is read only as that version of it" {
  design = four_ways(samples.three_goals)
  text = json.encode(with_four_moves(design))
  expect Game.restored(own(design), text) is some(game) and json.encode(game) == text
  expect Game.restored(own(design, version: "2"), text) is none
  expect Game.restored(own(four_ways([])), text) is none
  expect Game.restored(:crossroads, text) is none
}
