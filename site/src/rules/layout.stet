// Where the hills and the pieces are, and where there's room for another piece.
import ./grid { Cell, cell_count, distance }
import ./pieces { Kind, Piece }

pub data Hill { center: Cell, radius: Int }

pub data Layout { hills: List<Hill> = [], pieces: List<Piece> = [] }

// Why a piece can't be put down or picked up.
pub table Refusal | message: Str {
  at_edge         | "That's too near the edge."
  on_hill         | "That's too near the rocks."
  crowded         | "That's too near another piece."
  near_nest       | "That's too near the nest."
  occupied        | "An animal is standing there."
  none_left       | "You have no more of those. Drag one to move it."
  fixed           | "That one belongs to the challenge, and stays put."
  nothing_there   | "There's no piece there."
}

// Rocks cover a whole hill, and thorns cover their own cell and the six around it.
// This is the definition that the claims go by, and that `blocked` is proved to meet.
pub fn Layout.blocks(self, cell: Cell) -> Bool {
  @hills.any(hill => distance(hill.center, cell) <= hill.radius)
    or @pieces.any(piece => piece.kind == :thicket and distance(piece.cell, cell) <= 1)
}

// Says for each cell whether rocks or thorns keep animals out of it.
pub fn Layout.blocked(self) -> List<Bool> {
  claim result.size == cell_count
  claim every cell: Cell { result[cell] == @blocks(cell) }

  var blocked = List.filled(cell_count, false)
  for hill in @hills { block_around(edit blocked, hill.center, hill.radius) }
  for piece in @pieces {
    if piece.kind == :thicket { block_around(edit blocked, piece.cell, 1) }
  }

  blocked
}

fn block_around(edit blocked: [Bool], center: Cell, radius: Int) {
  require blocked.size == cell_count
  claim every cell: Cell {
    blocked[cell] == ((old blocked)[cell] or distance(center, cell) <= radius)
  }

  for cell in grid.within(center, radius) { blocked[cell] = true }
}

// Why a piece doesn't fit at this cell, or none if it does.
pub fn Layout.refusal(self, kind: Kind, cell: Cell) -> Refusal? {
  claim (result == :at_edge) == (kind != :thicket and grid.border.has(cell))

  if kind.is_visited() and grid.border.has(cell) { return :at_edge }
  if @hills.any(hill => distance(hill.center, cell) < hill.radius + spacing(kind, :thicket) - 1) {
    return :on_hill
  }

  if @pieces.any(other => distance(other.cell, cell) < spacing(kind, other.kind)) {
    return :crowded
  }

  none
}

// Thickets may overlap each other and the rocks a little, so that a hedge has no gaps.
fn spacing(one: Kind, other: Kind) -> Int {
  if one == :thicket and other == :thicket { 2 } else { 3 }
}

// The piece that covers this cell. Where two thickets do, it's the nearer one.
pub fn Layout.piece_over(self, cell: Cell) -> Piece? {
  nearest = try @pieces.min_by(piece => distance(piece.cell, cell))
  if distance(nearest.cell, cell) <= 1 { nearest } else { none }
}

// The hill that covers this cell. Where several do, it's the smallest, so that none is out of
// reach.
pub fn Layout.hill_over(self, cell: Cell) -> Hill? {
  covering = @hills.filter(hill => distance(hill.center, cell) <= hill.radius)
  covering.min_by(hill => (hill.radius, distance(hill.center, cell)))
}

// The position in `pieces` of the one of this kind that's centered on this cell.
pub fn Layout.find(self, kind: Kind, cell: Cell) -> Int? {
  @pieces.find_where(piece => piece.kind == kind and piece.cell == cell)
}
