// The savanna is a grid of hexagons, with each odd row pushed half a cell to the right. Hexagons
// never touch at just a corner, so there's no doubt about whether two bits of trail are joined.
import graph

pub const columns = 42
pub const rows = 30
pub const cell_count = columns * rows

// Cells are numbered in reading order. The step from one to its neighbor is called a pace.
pub type Cell = Int where 0 <= it < cell_count

pub const cells: List<Cell> = List.filled_by(cell_count, index => Cell(index))
pub const border: List<Cell> = cells.filter(cell => is_on_border(cell))

// A step leaves its cell, and can be taken back.
type NeighborLists = List<List<Cell>>
  where it.size == cell_count and every cell in 0..cell_count {
    every next in it[cell] { next != cell and it[next].has(cell) }
  }

const neighbor_lists: NeighborLists = cells.map(cell => within(cell, 1).filter(it => it != cell))

pub fn at(column: Int, row: Int) -> Cell {
  require 0 <= column < columns and 0 <= row < rows

  row * columns + column
}

pub fn column_of(cell: Cell) -> Int { cell % columns }
pub fn row_of(cell: Cell) -> Int { cell / columns }

pub fn neighbors(cell: Cell) -> [Cell] { neighbor_lists[cell] }

fn is_on_border(cell: Cell) -> Bool {
  not (0 < column_of(cell) < columns - 1 and 0 < row_of(cell) < rows - 1)
}

// Numbers the diagonals that run down and to the right.
fn diagonal_of(cell: Cell) -> Int { column_of(cell) - row_of(cell) / 2 }

// The fewest paces between two cells, if nothing is in the way.
pub fn distance(from: Cell, to: Cell) -> Int {
  claim result >= (row_of(to) - row_of(from)).abs()
  claim result >= (column_of(to) - column_of(from)).abs()

  across = diagonal_of(to) - diagonal_of(from)
  down = row_of(to) - row_of(from)
  (across.abs() + down.abs() + (across + down).abs()) / 2
}

// The cells that are at most `radius` paces from the center, in reading order.
pub fn within(center: Cell, radius: Int) -> List<Cell> {
  claim every cell: Cell { result.has(cell) == (distance(center, cell) <= radius) }

  (column, row) = (column_of(center), row_of(center))
  var found = List<Cell>()
  for y in max(0, row - radius)..min(rows, row + radius + 1) {
    invariant every cell: Cell {
      found.has(cell) == (row_of(cell) < y and distance(center, cell) <= radius)
    }

    for x in max(0, column - radius)..min(columns, column + radius + 1) {
      invariant every cell: Cell {
        is_passed = row_of(cell) < y or (row_of(cell) == y and column_of(cell) < x)
        found.has(cell) == (is_passed and distance(center, cell) <= radius)
      }

      if distance(center, at(x, y)) <= radius { found.push(at(x, y)) }
    }
  }

  found
}

// Sorts the cells into groups that touch.
pub fn clumps(chosen: [Cell]) -> List<List<Cell>> {
  var left = Set.of(chosen)
  var groups = List<List<Cell>>()
  for start in chosen {
    if not left.has(start) { continue }
    group = graph.reachable([start], cell => neighbors(cell).filter(next => left.has(next)))
    for cell in group { left.swap_remove(cell) }
    groups.push(group.keys())
  }

  groups
}
