import json
import ./game { Game, Polished }
import ./grid { at }
import ./layout { Refusal }
import ./samples { polish_at }
import ./stale { Stale }

fn make(edit played: Game, move: Move) -> Deed {
  before = copy played.savanna.layout.pieces
  played.play(move) catch Polished(found) { played.give_up(found.stump) }
  deed_of(move, before)
}

// The pieces in their order, without the numbers of the moves that put them down.
fn standing(played: Game) -> List<Piece> {
  played.savanna.layout.pieces.map(piece => Piece { ..piece, put_down_by: none })
}

test "each piece that the open savanna begins with can be dragged or removed, and put back" {
  start = Game(:open)
  for piece in start.savanna.layout.pieces {
    for move in [Move.move(piece.cell, at(34, 28)), :remove(piece.cell)] {
      var played = copy start
      played.take_back(make(edit played, move))
      expect standing(played) == standing(start)
    }
  }
}

test "a slip that's taken back at once leaves no mark on the days that follow" {
  var careful = Game(:crossroads)
  for (kind, column, row) in samples.four_moves { careful.play(:place(kind, at(column, row))) }
  var careless = copy careful
  slip = each(Move.place(:thicket, at(20, 15)), :move(at(13, 5), at(20, 15)), :remove(at(13, 5)))
  careless.take_back(make(edit careless, slip))
  for _ in 0..5 * 300 {
    careful.tick()
    careless.tick()
  }

  expect json.encode(careless.savanna.animals) == json.encode(careful.savanna.animals)
  expect careless.savanna.ground == careful.savanna.ground and careless.won_on_day == 6
}

test "a stump that's dragged back keeps the polish that it has gained meanwhile" {
  var played = Game(:open)
  deed = make(edit played, :move(at(20, 5), at(22, 5)))
  while polish_at(played, at(22, 5)) == 62 { played.tick() }
  played.take_back(deed)
  expect played.savanna.layout.find(:stump, at(20, 5)) == 2 and polish_at(played, at(20, 5)) == 64
}

test "a stump that's dragged back is no longer the one that a question was asked about" {
  var played = Game(:open)
  stump = copy played.savanna.layout.pieces[2]
  played.take_back(make(edit played, :move(stump.cell, at(22, 5))))
  expect played.give_up(stump) fails Stale.gone
}

test "a stump that has been polished since it was put down isn't simply taken back" {
  var played = Game(:crossroads)
  deed = make(edit played, :place(:stump, at(20, 15)))
  while polish_at(played, at(20, 15)) == 0 { played.tick() }
  stump = copy played.savanna.layout.pieces[0]
  expect played.take_back(deed) fails Polished { stump }
}

test "thorns aren't put back on an animal, but are once it has walked on" {
  var played = Game(:crossroads)
  spot = at(7, 8)
  played.play(:place(:thicket, spot))
  deed = make(edit played, each(Move.remove(spot), :move(spot, at(20, 20))))
  played.play(:place(:wallow, at(12, 8)))
  while played.savanna.animals.all(it => grid.distance(it.cell, spot) > 1) { played.tick() }
  expect played.take_back(deed) fails Refusal.occupied
  while played.savanna.animals.any(it => grid.distance(it.cell, spot) <= 1) { played.tick() }
  played.take_back(deed)
  expect played.savanna.layout.blocks(spot)
}
