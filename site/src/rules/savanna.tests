import ./grid { at }
import ./layout { Hill }
import ./pieces { Kind }
import ./sketches { across, ring, worn }

fn piece(kind: Kind, column: Int, row: Int) -> Piece { Piece { kind, cell: at(column, row) } }

fn lone_rhino(take pieces: List<Piece>) -> Savanna { Savanna(Layout { pieces }, [at(3, 15)]) }

fn pass_days(edit savanna: Savanna, days: Int) {
  for _ in 0..days * ticks_per_day { savanna.tick() }
}

// Runs until the first animal has made this many visits, and says where they were.
fn visits(edit savanna: Savanna, count: Int) -> List<Cell> {
  var cells = List<Cell>()
  while cells.size < count {
    savanna.tick()
    rhino = savanna.animals[0]
    if rhino.activity == :visiting and cells.last() != rhino.cell { cells.push(rhino.cell) }
  }

  cells
}

test "with nowhere to go, a rhino grazes and wears nothing" {
  var savanna = lone_rhino([])
  pass_days(edit savanna, 2)
  expect savanna.day() == 3 and savanna.ground.wear.sum() == 0
}

test "a rhino goes to water, mud, a stump and shade, in that order" {
  var savanna = lone_rhino([
    piece(:shade, 5, 5), piece(:stump, 10, 5), piece(:waterhole, 15, 5), piece(:wallow, 20, 5),
  ])
  expect visits(edit savanna, 5) == [at(15, 5), at(20, 5), at(10, 5), at(5, 5), at(15, 5)]
}

test "a rhino skips what's missing or fenced off" {
  fence = [
    piece(:thicket, 5, 1), piece(:thicket, 4, 3), piece(:thicket, 3, 5), piece(:thicket, 1, 5),
  ]
  var savanna =
    lone_rhino(fence + [piece(:wallow, 1, 1), piece(:stump, 10, 15), piece(:shade, 15, 15)])
  expect visits(edit savanna, 3) == [at(10, 15), at(15, 15), at(10, 15)]
}

test "each rub polishes a stump, and one of several becomes the favorite" {
  var savanna = lone_rhino([piece(:wallow, 10, 15), piece(:stump, 7, 15), piece(:stump, 13, 15)])
  _ = visits(edit savanna, 80)
  polish = savanna.layout.pieces.map(it => it.polish).sorted()
  expect polish.sum() == 40 * 2
  expect polish[0] == 0 and polish[2] > 2 * polish[1]
}

test "a rhino turns aside for thorns that are planted in its way" {
  var savanna = lone_rhino([piece(:waterhole, 30, 15)])
  for _ in 0..30 { savanna.tick() }
  thorns = Piece { kind: :thicket, cell: savanna.animals[0].steps[6] }
  savanna.rearrange(Layout { pieces: [piece(:waterhole, 30, 15), thorns] })
  while savanna.animals[0].activity != :visiting {
    savanna.tick()
    expect grid.distance(savanna.animals[0].cell, thorns.cell) > 1
  }
}

test "a rhino follows a waterhole that's moved while it's on the way" {
  var savanna = lone_rhino([piece(:waterhole, 30, 15), piece(:wallow, 5, 5)])
  for _ in 0..30 { savanna.tick() }
  savanna.rearrange(Layout { pieces: [piece(:waterhole, 10, 25), piece(:wallow, 5, 5)] })
  expect visits(edit savanna, 1) == [at(10, 25)]
}

fn with_trail(take pieces: List<Piece>, trail: [Cell]) -> Savanna {
  Savanna { ..Savanna(Layout { pieces }, [at(16, 15)]), ground: worn(trail) }
}

// Admits whoever would come at one dawn, and says where they came in.
fn admit(edit savanna: Savanna) -> List<Cell> {
  count = savanna.animals.size
  savanna.admit_newcomers()
  savanna.animals[count..].map(family => family.cell)
}

// It runs from the top edge to the bottom.
fn hedge(column: Int) -> List<Piece> {
  List.filled_by(10, step => piece(:thicket, column, 1 + 3 * step))
}

test "trail on the two sides of a hedge doesn't add up" {
  (left, right) = each((15, 15), (10, 24), (24, 24))
  places = [piece(:waterhole, 5, 15), piece(:wallow, 35, 15)]
  trail = grid.within(at(8, 15), 3)[..left] + grid.within(at(32, 15), 3)[..right]
  var savanna = with_trail(hedge(20) + places, trail)
  expect savanna.trails().length() == left + right and admit(edit savanna).is_empty()
}

test "a family comes in on the side that has enough trail, whichever had its piece first" {
  var places = [piece(:waterhole, 5, 15), piece(:wallow, 35, 15)]
  if each(false, true) { places.reverse() }
  trail = across(5, 1, 10) + across(5, 25, 39) + across(25, 25, 34)
  var savanna = with_trail(hedge(20) + places, trail)
  expect admit(edit savanna) is [gate] and grid.border.has(gate) and grid.column_of(gate) > 20
}

test "nobody comes to trail that's hedged all around, until there's a gap" {
  places = [piece(:waterhole, 17, 12), piece(:wallow, 23, 12)]
  thorns = ring(at(20, 15), 9).map(cell => Piece { kind: :thicket, cell })
  var savanna = with_trail(places + thorns, grid.within(at(20, 15), 3)[..30])
  expect admit(edit savanna).is_empty()
  savanna.rearrange(Layout {
    pieces: places + thorns.filter(it => grid.distance(it.cell, at(20, 24)) > 1),
  })

  expect admit(edit savanna).size == 1
}

test "the four families need 25, 40, 70 and 100 paces, and come one at a dawn" {
  (paces, families) =
    each((24, 0), (25, 1), (39, 1), (40, 2), (69, 2), (70, 3), (99, 3), (100, 4), (500, 4))
  var savanna = with_trail([piece(:stump, 5, 15)], grid.cells[..paces])
  for dawn in 0..5 {
    expect admit(edit savanna).size == (if dawn < families { 1 } else { 0 })
  }
}

test "nobody comes while there's no piece to visit" {
  var savanna = with_trail([piece(:thicket, 5, 15)], across(5, 1, 40))
  expect admit(edit savanna).is_empty()
}

test "a saved family that's fenced off from the trail stays there, and keeps its turn" {
  var saved = with_trail(hedge(20) + [piece(:stump, 35, 15)], grid.within(at(8, 15), 4))
  saved.animals.push(Animal(:warthog, at(35, 15), 0))
  var savanna = json.decode<Savanna>(json.encode(saved))
  pass_days(edit savanna, 1)
  expect admit(edit savanna).size == 1 and savanna.animals[2].species == :guineafowl
  expect savanna.animals[1].cell == at(35, 15)
}
