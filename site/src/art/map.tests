test "a point near a cell's center picks that cell" (cell: Cell) {
  expect cell_at(centers[cell] + Point { x: 3.0, y: -3.0 }) == cell
}

expect cell_at(Point { x: -1.0, y: 50.0 }) is none
