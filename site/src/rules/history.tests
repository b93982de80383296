import random
import ./game { Game, Move, Polished }
import ./grid { Cell, at }
import ./layout { Refusal }
import ./pieces { Kind }
import ./challenges

fn thorns(cells: List<Cell>) -> Deed { :placed(:thicket, cells) }

test "the thorns of one press are one deed, however many, and push out no others" {
  var history = History()
  for press in 0..19 { history.add(thorns([press]), press) }
  for cell in 100..130 { history.add(thorns([cell]), 19) }
  expect history.deeds.size == 20 and history.deeds[0] == thorns([0])
  expect history.deeds[19] == thorns(List.filled_by(30, step => 100 + step))
  history.add(thorns([200]), 20)
  expect history.deeds.size == 20 and history.deeds[0] == thorns([1])
}

test "a press whose thorns were undone doesn't add to the hedge before them" {
  var history = History()
  history.add(thorns([1]), 1)
  history.add(thorns([2]), 2)
  history.drop_latest()
  history.add(thorns([3]), 2)
  expect history.deeds == [thorns([1]), thorns([3])]
}

fn standing(played: Game) -> List<(Kind, Cell)> {
  played.savanna.layout.pieces.map(piece => (piece.kind, piece.cell))
}

// Makes the moves of one press, as the page does, and says yes to any question.
fn make(edit played: Game, edit history: History, moves: [Move], press: Int) -> Bool {
  var has_moved = false
  for move in moves {
    before = copy played.savanna.layout.pieces
    played.play(move) catch failure {
      Polished(found) = failure else continue
      played.give_up(found.stump)
    }

    history.add(deeds.deed_of(move, before), press)
    has_moved = true
  }

  has_moved
}

// The model is just a list of how the pieces stood before each of the last 20 moves.
test "in any game, an undo leaves the pieces as they stood before the move" {
  set_time_limit(120s)
  var luck = random.new(each(1..=4))
  var played = Game(each(challenges.Challenge.open, :nest, :mirror))
  var history = History(), model = List<List<(Kind, Cell)>>()
  for press in 0..300 {
    for _ in 0..luck.below(12) { played.tick() }
    before = standing(played)

    // Runs of moves and runs of undos take turns, so that the history both fills and empties.
    if luck.chance(if press / 75 % 2 == 0 { 0.1 } else { 0.8 }) {
      expect history.deeds.size == model.size
      deed = copy history.deeds.last() else continue
      wanted = copy model[model.size - 1]
      played.take_back(deed) catch failure {
        match failure {
          Polished(found) => played.give_up(found.stump)
          Refusal(refusal) => {
            returning = wanted.filter(it => it.0 == :thicket and not before.has(it))
            expect refusal == :occupied
              and returning.any(
                it => played.savanna.animals.any(animal => grid.distance(animal.cell, it.1) <= 1)
              )
            continue
          }
        }
      }

      history.drop_latest()
      expect standing(played) == model.pop()
    } else {
      (column, row) = (luck.below(grid.columns - 6), luck.below(grid.rows))
      piece = before.get(luck.below(before.size + 1))?.1 else at(column, row)
      moves: List<Move> = match luck.below(4) {
        0 => [:place(Kind.all[luck.below(5)], at(column, row))]
        1 => List.filled_by(6, step => Move.place(:thicket, at(column + step, row)))
        2 => [:move(piece, at(column, row))]
        else => [:remove(piece)]
      }

      if make(edit played, edit history, moves, press) { model.push(before) }
      if model.size > 20 { _ = model.remove(0) }
    }
  }
}
