// What a move did, which is all that it takes to undo it.
import ./game { Move }
import ./grid { Cell }
import ./pieces { Kind, Piece }

// A hedge has several cells. `rank` is where the piece came among the map's pieces, whose order
// sways the animals' choices.
pub type Deed =
  | placed(kind: Kind, cells: List<Cell>)
  | dragged(from: Cell, to: Cell, rank: Size)
  | removed(piece: Piece, rank: Size)

// The move has been made, and these are the pieces from before it.
pub fn deed_of(move: Move, before: [Piece]) -> Deed {
  match move {
    :place(kind, cell) => :placed(kind, [cell])
    :move(from, to) => :dragged(from, to, rank_of(from, before))
    :remove(cell) => {
      rank = rank_of(cell, before)
      :removed(before[rank], rank)
    }
  }
}

fn rank_of(cell: Cell, pieces: [Piece]) -> Size {
  pieces.find_where(piece => piece.cell == cell) else panic("the move found a piece there")
}
