import ../rules/game { Game }
import ../rules/grid { Cell, at }

// A game, and the figures that follow it at one frame to a tick.
data Show { game: Game, cast: Cast }

fn Show.tick(edit self) {
  @game.tick()
  @cast.follow(@game.savanna.animals, @game.savanna.trails(), 0.05)
}

// Runs until every animal has been idle for ten seconds.
fn Show.settle(edit self) {
  while @game.savanna.animals.any(animal => animal.activity != :grazing) { @tick() }
  for _ in 0..200 { @tick() }
}

// Leaves the open savanna's three species with one piece to visit, as near this cell as it will go.
fn with_one_piece(kind: Kind, near: Cell, is_turned: Bool) -> (Show, Cell) {
  var game = Game(:open)
  for piece in copy game.savanna.layout.pieces {
    if piece.kind.is_visited() { game.play(:remove(piece.cell)) }
  }

  cell = grid.cells
      .sorted_by(it => grid.distance(it, near))
      .first_where(it => game.allows(:place(kind, it)))
    else panic("there's no room")
  game.play(:place(kind, cell))
  (Show { game, cast: Cast { is_turned } }, cell)
}

// The width and height of a grown animal's picture, without its horns.
table size_of(species: Species) -> Point {
  :rhino      => Point { x: 50.0, y: 30.0 }
  :warthog    => Point { x: 26.0, y: 16.0 }
  :guineafowl => Point { x: 14.0, y: 16.0 }
}

// The middle and the size of each picture. A young one stands close by its mother, so only its feet
// are counted.
fn pictures_in(cast: Cast) -> List<(Point, Point)> {
  var pictures = List<(Point, Point)>()
  for figure in cast.figures {
    for place, body in [figure.body] + figure.young {
      size = size_of(figure.species) * (if place == 0 { 1.0 } else { 0.1 })
      pictures.push((body.spot - Point { y: size.y / 2.0 }, size))
    }
  }

  pictures
}

fn are_apart(one: (Point, Point), other: (Point, Point)) -> Bool {
  (gap, need) = (one.0 - other.0, (one.1 + other.1) / 2.0)
  gap.x.abs() >= need.x or gap.y.abs() >= need.y
}

fn Show.expect_all_in_view(self, pieces: [(Point, Point)]) {
  pictures = pictures_in(@cast)
  for index, picture in pictures {
    expect (pictures[..index] + pieces).all(other => are_apart(picture, other))
    for corner in [picture.0 - picture.1 / 2.0, picture.0 + picture.1 / 2.0] {
      expect map.cell_at(corner.turned_if(@cast.is_turned)) is not none
    }
  }
}

// No figure stands in rocks or thorns, or across a fence from its animal.
fn Show.expect_all_on_their_own_land(self) {
  blocked = @game.savanna.layout.blocked()
  lands = grid.clumps(grid.cells.filter(cell => not blocked[cell]))
  for index, animal in @game.savanna.animals {
    expect map.cell_at(@cast.on_map(@cast.figures[index].body)) is some(cell)
      and lands.any(land => land.has(cell) and land.has(animal.cell))
  }
}

test "wherever animals are idle, they hide neither each other nor their piece" (
  errand: u8,
  near: Cell,
  is_turned: Bool,
) {
  set_time_limit(120s)
  var (show, cell) = with_one_piece(Kind.all[errand % 4], near, is_turned)
  show.settle()
  show.expect_all_in_view([(map.centers[cell].turned_if(is_turned), Point { x: 44.0, y: 30.0 })])
  show.expect_all_on_their_own_land()

  // They still share a place when the piece has gone.
  show.game.play(:remove(cell))
  show.settle()
  show.expect_all_in_view([])
  show.expect_all_on_their_own_land()
}
