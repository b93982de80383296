// The things that a player puts on the savanna.
import ./grid { Cell }

pub table Kind | label: Str {
  waterhole    | "Waterhole"
  wallow       | "Wallow"
  stump        | "Stump"
  shade        | "Shade tree"
  thicket      | "Thorns"
}

// Animals come to every kind of piece but a thicket, which they have to go around.
pub fn Kind.is_visited(self) -> Bool { self != :thicket }

pub const mirror_polish = 100

pub type Polish = Int where 0 <= it <= mirror_polish

// A piece covers its cell and the six around it. A fixed one is part of a challenge's map.
// `put_down_by` is the number of the move that brought it here, which tells it from any other piece
// that has stood on this cell. It's none for one that came with the map, or with an older save.
pub data Piece {
  kind: Kind,
  cell: Cell,
  is_fixed: Bool = false,
  polish: Polish = 0,
  put_down_by: Int? = none,
}
