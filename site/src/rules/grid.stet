// The savanna is a grid of hexagons, with each odd row pushed half a cell to the right. Hexagons
// never touch at just a corner, so there's no doubt about whether two bits of trail are joined.
import graph

pub const columns = 42
pub const rows = 30
pub const cell_count = columns * rows

// Cells are numbered in reading order. The step from one to its neighbor is called a pace.
pub type Cell = Int where 0 <= it < cell_count

pub type EveryCell = List<Cell>
  where it.size == cell_count and every cell in 0..cell_count { it[cell] == cell }

pub const cells: EveryCell = List.filled_by(cell_count, index => Cell(index))
pub const border: List<Cell> = cells.filter(cell => is_on_border(cell))

// A step leaves its cell, and can be taken back.
type NeighborLists = List<List<Cell>>
  where it.size == cell_count and every cell in 0..cell_count {
    every next in it[cell] { next != cell and it[next].has(cell) }
  }

const neighbor_lists: NeighborLists = cells.map(cell => within(cell, 1).filter(it => it != cell))

pub fn at(column: Int, row: Int) -> Cell {
  require 0 <= column < columns and 0 <= row < rows

  row * columns + column
}

pub fn column_of(cell: Cell) -> Int { cell % columns }
pub fn row_of(cell: Cell) -> Int { cell / columns }

pub fn neighbors(cell: Cell) -> [Cell] { neighbor_lists[cell] }

fn is_on_border(cell: Cell) -> Bool {
  not (0 < column_of(cell) < columns - 1 and 0 < row_of(cell) < rows - 1)
}

// Numbers the diagonals that run down and to the right.
fn diagonal_of(cell: Cell) -> Int { column_of(cell) - row_of(cell) / 2 }

// The fewest paces between two cells, if nothing is in the way.
pub fn distance(from: Cell, to: Cell) -> Int {
  claim result >= (row_of(to) - row_of(from)).abs()
  claim result >= (column_of(to) - column_of(from)).abs()

  across = diagonal_of(to) - diagonal_of(from)
  down = row_of(to) - row_of(from)
  (across.abs() + down.abs() + (across + down).abs()) / 2
}

// The cells that are at most `radius` paces from the center, in reading order.
pub fn within(center: Cell, radius: Int) -> List<Cell> {
  claim every cell: Cell { result.has(cell) == (distance(center, cell) <= radius) }

  (column, row) = (column_of(center), row_of(center))
  var found = List<Cell>()
  for y in max(0, row - radius)..min(rows, row + radius + 1) {
    for x in max(0, column - radius)..min(columns, column + radius + 1) {
      invariant every cell: Cell {
        is_passed = row_of(cell) < y or (row_of(cell) == y and column_of(cell) < x)
        found.has(cell) == (is_passed and distance(center, cell) <= radius)
      }

      if distance(center, at(x, y)) <= radius { found.push(at(x, y)) }
    }
  }

  found
}

// The cells are all of a piece, since each touches an earlier one. None is there twice.
pub spec fn is_one_piece(group: [Cell]) -> Bool {
  (every i in 1..group.size {
    any j in 0..i { neighbors(group[j]).has(group[i]) }
  })
    and (every i in 1..group.size {
      every j in 0..i { group[i] != group[j] }
    })
}

// The group is one piece of the chosen cells, which none of the others touches.
pub spec fn is_clump(group: [Cell], chosen: [Cell]) -> Bool {
  is_one_piece(group) and every cell in group {
    chosen.has(cell) and every next in neighbors(cell) { group.has(next) or not chosen.has(next) }
  }
}

pub spec fn share_no_cell(groups: [List<Cell>]) -> Bool {
  every i in 0..groups.size {
    every j in 0..i {
      every cell in groups[i] { not groups[j].has(cell) }
    }
  }
}

// Sorts the cells into groups that touch.
pub fn clumps(chosen: [Cell]) -> List<List<Cell>> {
  claim every group in result { is_clump(group, chosen) }
  claim every cell in chosen {
    any group in result { group.has(cell) }
  }

  claim share_no_cell(result)

  var left = Set.of(chosen)
  var groups = List<List<Cell>>()
  for index, start in chosen {
    invariant every cell: Cell {
      left.has(cell) == (chosen.has(cell) and not (any group in groups { group.has(cell) }))
    }

    invariant every cell in chosen[..index] { not left.has(cell) }

    // Only whole clumps have been taken, so nothing that's left touches one of them.
    invariant every cell: Cell {
      if left.has(cell) {
        every next in neighbors(cell) { left.has(next) or not chosen.has(next) }
      }
    }

    if left.has(start) { groups.push(take_clump(edit left, start)) }
  }

  groups
}

// Removes and returns the cells that are joined to `start`.
fn take_clump(edit left: Set<Cell>, start: Cell) -> List<Cell> {
  proved require left.has(start)
  claim result.has(start) and is_one_piece(result)
  claim every cell in result { (old left).has(cell) }
  claim every cell in result {
    every next in neighbors(cell) { not left.has(next) }
  }

  claim every cell: Cell {
    left.has(cell) == ((old left).has(cell) and not result.has(cell))
  }

  group = graph.reachable([start], cell => neighbors(cell).filter(next => left.has(next))).keys()
  prove every cell in group {
    every next in neighbors(cell) {
      if left.has(next) { neighbors(cell).filter(it => left.has(it)).has(next) }
    }
  }

  prove every cell in group {
    every next in neighbors(cell) { group.has(next) or not left.has(next) }
  }

  for cell in group { left.swap_remove(cell) }
  group
}
