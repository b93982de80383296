// What a move did, which is all that it takes to undo it.
import ./game { Game, Move }
import ./grid { Cell }
import ./pieces { Kind, Piece }

// A hedge has several cells. `rank` is where the piece came among the map's pieces, whose order
// sways the animals' choices.
pub type Deed =
  | placed(kind: Kind, cells: List<Cell>)
  | dragged(from: Cell, to: Cell, rank: Size)
  | removed(piece: Piece, rank: Size)

// The move has been made, and these are the pieces from before it.
pub fn deed_of(move: Move, before: [Piece]) -> Deed {
  match move {
    :place(kind, cell) => :placed(kind, [cell])
    :move(from, to) => :dragged(from, to, rank_of(from, before))
    :remove(cell) => {
      rank = rank_of(cell, before)
      :removed(before[rank], rank)
    }
  }
}

fn rank_of(cell: Cell, pieces: [Piece]) -> Size {
  pieces.find_where(piece => piece.cell == cell) else panic("the move found a piece there")
}

// Whatever the move, and however long the herd has walked and rubbed since, undoing it leaves just
// the pieces that there were before it, each where it stood.
pub proof fn undo_leaves_the_pieces_as_they_stood(start: Game, move: Move, later: Game) {
  claim if pieces_after_move(start, move) is some(made)
      and stand_alike(made, later.savanna.layout.pieces)
      and pieces_after_undo(later, deed_of(move, start.savanna.layout.pieces)) is some(after) {
    stand_alike(start.savanna.layout.pieces, after)
  }

  (before, now) = (start.savanna.layout.pieces, later.savanna.layout.pieces)
  made = pieces_after_move(start, move) else return
  if not stand_alike(made, now) { return }
  deed = deed_of(move, before)
  after = pieces_after_undo(later, deed) else return
  last = now.size - 1
  match deed {
    :placed(_, cells) => {
      prove last == before.size
      prove every i in 0..last { not cells.has(made[i].cell) }
      prove every piece in now[..last] { not cells.has(piece.cell) }
      prove cells.has(now[last].cell) and not now[last].is_fixed
      prove now == now[..last] + [now[last]]
      prove after == now[..last]
      prove stand_alike(before, after)
    }
    :dragged(from, to, rank) => {
      prove made[..last] == before[..rank] + before[rank + 1..]
      prove made[last].kind == before[rank].kind and made[last].is_fixed == before[rank].is_fixed
      prove every i in 0..last { made[i].cell != to }
      prove every i in 0..last { now[i].cell != to }
      prove after[..rank] + after[rank + 1..] == now[..last]
      prove after[rank].cell == from and after[rank].kind == now[last].kind
      prove stand_alike(before, after)
    }
    :removed(_, rank) => {
      prove made == before[..rank] + before[rank + 1..]
      prove stand_alike(before, after)
    }
  }
}

spec fn pieces_after_move(start: Game, move: Move) -> List<Piece>? {
  var played = start
  played.play(move) catch _ { return none }
  played.savanna.layout.pieces
}

spec fn pieces_after_undo(start: Game, deed: Deed) -> List<Piece>? {
  var undone = start
  undone.take_back(deed) catch _ { return none }
  undone.savanna.layout.pieces
}

spec fn stand_alike(some_pieces: [Piece], others: [Piece]) -> Bool {
  some_pieces.size == others.size and every i, piece in some_pieces {
    piece.kind == others[i].kind
      and piece.cell == others[i].cell
      and piece.is_fixed == others[i].is_fixed
  }
}
