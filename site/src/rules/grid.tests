test "a cell has six neighbors, which lean the way that its row does" {
  expect neighbors(at(5, 4)) == [at(4, 3), at(5, 3), at(4, 4), at(6, 4), at(4, 5), at(5, 5)]
  expect neighbors(at(5, 5)) == [at(5, 4), at(6, 4), at(4, 5), at(6, 5), at(5, 6), at(6, 6)]
}

test "the grid doesn't wrap around" {
  expect neighbors(at(0, 0)) == [at(1, 0), at(0, 1)]
  expect border == cells.filter(cell => neighbors(cell).size < 6)
}

test "neighbors are mutual" {
  expect cells.all(cell => neighbors(cell).all(other => neighbors(other).has(cell)))
}

test "the best step toward a cell gets one pace nearer" (from: Cell, to: Cell) {
  if from == to { return }
  expect neighbors(from).map(next => distance(next, to)).min() == distance(from, to) - 1
}

// The claims about walks are stated by `neighbors`, and those about rocks and thorns by `distance`.
test "every cell's neighbors are just the cells that are one pace away" {
  for cell in cells {
    expect neighbors(cell) == cells.filter(other => distance(cell, other) == 1)
  }
}
