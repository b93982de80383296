// Trails that are drawn by hand, which only a test may do.
import ./grid { Cell, at }
import ./ground { Ground, Wear }
import ./layout { Layout }
import ./trails { Trails }

pub fn worn(cells: [Cell], wear: Wear = 50) -> Ground {
  var ground = Ground()
  for cell in Set.of(cells) { ground.tread(cell, wear) }
  ground
}

pub fn sketch(cells: [Cell]) -> Trails { Trails(worn(cells), Layout {}) }

pub fn across(row: Int, from: Int, to: Int) -> List<Cell> {
  List.filled_by(to - from + 1, step => at(from + step, row))
}

pub fn down(column: Int, from: Int, to: Int) -> List<Cell> {
  List.filled_by(to - from + 1, step => at(column, from + step))
}

pub fn ring(center: Cell, radius: Int) -> List<Cell> {
  grid.cells.filter(cell => grid.distance(center, cell) == radius)
}

// The cells that a picture marks with #. Its odd rows are pushed to the right, as the grid's are.
pub fn pictured(picture: Str) -> List<Cell> {
  var cells = List<Cell>()
  for row, line in picture.lines() {
    for place, mark in line.bytes {
      if mark == '#' { cells.push(at(10 + place / 2, 6 + row)) }
    }
  }

  cells
}
