import ../rules/sketches { sketch }

type Nearby = Int where 0 <= it < 37

test "two cells are painted as joined exactly when the judge finds them joined" (
  picks: List<Nearby>,
) {
  cells = picks.map(pick => grid.within(grid.at(20, 14), 3)[pick])
  trails = sketch(cells)
  links = links_of(trails)
  expect links.all(link => cells.has(link.from) and cells.has(link.to))
  for from in cells {
    expect links.any(link => link.from == from or link.to == from)
    for to in cells.filter(it => it > from) {
      expect links.has(Link { from, to }) == (grid.distance(from, to) == 1)
    }
  }
}
