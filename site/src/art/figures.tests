import ../rules/game { Game, Polished }
import ../rules/grid { Cell, at }

// A game, and the figures that follow it at one frame to a tick.
data Show { game: Game, cast: Cast }

fn Show.tick(edit self) {
  @game.tick()
  @cast.follow(@game.savanna, @game.savanna.trails(), 0.05)
}

// Runs until every animal has been idle for ten seconds.
fn Show.settle(edit self) {
  while @game.savanna.animals.any(animal => animal.activity != :grazing) { @tick() }
  for _ in 0..200 { @tick() }
}

// Removes a piece, and says yes if the page would ask.
fn clear_away(edit game: Game, cell: Cell) {
  game.play(:remove(cell)) catch Polished(found) { game.give_up(found.stump) }
}

// Leaves the open savanna's three species with one piece to visit, as near this cell as it will go.
fn with_one_piece(kind: Kind, near: Cell, is_turned: Bool) -> (Show, Cell) {
  var game = Game(:open)
  for piece in copy game.savanna.layout.pieces {
    if piece.kind.is_visited() { clear_away(edit game, piece.cell) }
  }

  cell = grid.cells
      .sorted_by(it => grid.distance(it, near))
      .first_where(it => game.allows(:place(kind, it)))
    else panic("there's no room")
  game.play(:place(kind, cell))
  (Show { game, cast: Cast { is_turned } }, cell)
}

// The width and height of a grown animal's picture, without its horns.
table size_of(species: Species) -> Point {
  :rhino      => Point { x: 50.0, y: 30.0 }
  :warthog    => Point { x: 26.0, y: 16.0 }
  :guineafowl => Point { x: 14.0, y: 16.0 }
}

// The middle and the size of each picture. A young one stands close by its mother, so only its feet
// are counted.
fn pictures_in(cast: Cast) -> List<(Point, Point)> {
  var pictures = List<(Point, Point)>()
  for figure in cast.figures {
    for place, body in [figure.body] + figure.young {
      size = size_of(figure.species) * (if place == 0 { 1.0 } else { 0.1 })
      pictures.push((body.spot - Point { y: size.y / 2.0 }, size))
    }
  }

  pictures
}

fn are_apart(one: (Point, Point), other: (Point, Point)) -> Bool {
  (gap, need) = (one.0 - other.0, (one.1 + other.1) / 2.0)
  gap.x.abs() >= need.x or gap.y.abs() >= need.y
}

fn Show.expect_all_in_view(self, pieces: [(Point, Point)]) {
  pictures = pictures_in(@cast)
  for index, picture in pictures {
    expect (pictures[..index] + pieces).all(other => are_apart(picture, other))
    for corner in [picture.0 - picture.1 / 2.0, picture.0 + picture.1 / 2.0] {
      expect map.cell_at(corner.turned_if(@cast.is_turned)) is not none
    }
  }
}

// No figure stands in rocks or thorns, or across a fence from its animal.
fn Show.expect_all_on_their_own_land(self) {
  blocked = @game.savanna.layout.blocked()
  lands = grid.clumps(grid.cells.filter(cell => not blocked[cell]))
  for index, animal in @game.savanna.animals {
    expect map.cell_at(@cast.on_map(@cast.figures[index].body)) is some(cell)
      and lands.any(land => land.has(cell) and land.has(animal.cell))
  }
}

fn expect_room_for_all(kind: Kind, near: Cell, is_turned: Bool) {
  var (show, cell) = with_one_piece(kind, near, is_turned)
  show.settle()
  show.expect_all_in_view([(map.centers[cell].turned_if(is_turned), Point { x: 44.0, y: 30.0 })])
  show.expect_all_on_their_own_land()

  // They still share a place when the piece has gone.
  clear_away(edit show.game, cell)
  show.settle()
  show.expect_all_in_view([])
  show.expect_all_on_their_own_land()
}

test "wherever animals are idle, they hide neither each other nor their piece" (
  errand: u8,
  near: Cell,
  is_turned: Bool,
) {
  set_time_limit(120s)
  expect_room_for_all(Kind.all[errand % 4], near, is_turned)
}

test "there's room for all by a piece that's between the rocks and the map's edge" {
  expect_room_for_all(:waterhole, at(1, 27), each(false, true))
}

test "a herd that's hedged in spreads as far as it can, and stays inside" {
  (radius, least_gap) = each((3, 10.0), (5, 30.0))
  var (show, cell) = with_one_piece(:wallow, at(14, 14), each(false, true))
  show.settle()
  for post in grid.cells.filter(it => grid.distance(it, cell) == radius) {
    if show.game.allows(:place(:thicket, post)) { show.game.play(:place(:thicket, post)) }
  }

  show.settle()
  show.expect_all_on_their_own_land()
  spots = show.cast.figures[..7].map(figure => figure.body.spot)
  for index, spot in spots {
    expect spots[..index].all(other => (other - spot).length() >= least_gap)
  }
}

// Runs one tick, and returns the most that any rhino's figure moved.
fn Show.longest_stride(edit self) -> F64 {
  before = @cast.figures.map(figure => figure.body.spot)
  @tick()
  var longest = 0.0
  for index in 0..7 {
    longest = max(longest, (@cast.figures[index].body.spot - before[index]).length())
  }

  longest
}

fn Show.is_every_rhino_within(self, reach: F64) -> Bool {
  for index, animal in @game.savanna.animals[..7] {
    spot = @cast.on_map(@cast.figures[index].body)
    if (spot - map.centers[animal.cell]).length() > reach { return false }
  }

  true
}

test "an idle herd ambles apart, stands still, and rejoins the trail without a jump" {
  // A rhino walks a pace in nine ticks.
  walk = map.pace / 9.0
  var show = Show { game: Game(:first_trail), cast: Cast { is_turned: each(false, true) } }
  while show.game.day() < 2 or show.game.savanna.animals.any(it => it.activity != :grazing) {
    show.tick()
  }

  expect show.longest_stride() > 0.0
  for _ in 0..200 { expect show.longest_stride() <= walk }
  for _ in 0..300 { expect show.longest_stride() < 0.001 }
  show.game.play(:place(:wallow, at(35, 15)))
  for _ in 0..200 { expect show.longest_stride() <= 1.6 * walk }
  expect show.is_every_rhino_within(map.pace)
}

test "an animal that's idle by itself stays on its cell" {
  var show = Show { game: Game(:crossroads), cast: Cast {} }
  show.settle()
  expect show.is_every_rhino_within(5.0)
}

// The share of a wallow's mud that no animal's picture is over.
fn Show.mud_in_view(self, wallow: Cell) -> F64 {
  center = map.centers[wallow].turned_if(@cast.is_turned)
  var pictures = List<(Point, Point)>()
  for figure in @cast.figures {
    for place, body in [figure.body] + figure.young {
      size = size_of(figure.species) * (if place == 0 { 1.0 } else { 0.58 })
      pictures.push((body.spot - Point { y: size.y / 2.0 }, size))
    }
  }

  mud = List
    .filled_by(100, i => map.scattered(i, (F64(i) / 100.0).sqrt()))
    .map(spot => center + Point { x: spot.x * 33.0, y: spot.y * 23.0 })
  F64(mud.count(spot => pictures.all(it => are_apart(it, (spot, Point {}))))) / 100.0
}

// Gathers the whole herd at the waterhole, and then sends it to a wallow all at once.
fn stampede_to(wallow: Cell, is_turned: Bool) -> Show {
  var show = Show { game: Game(:first_trail), cast: Cast { is_turned } }
  while show.game.day() < 3 { show.tick() }
  show.game.play(:place(:wallow, wallow))
  show
}

// The rhinos that have been at the wallow for long enough to lie down.
fn Show.wallowers(self) -> List<Point> {
  lying = @cast.figures.filter(it => it.pastime == :wallow and it.settled > 0.97)
  lying.filter(figure => figure.species == :rhino).map(figure => figure.body.spot)
}

test "rhinos that visit a wallow together leave it in view, and don't pile up" {
  wallow = each(at(20, 15), at(10, 25))
  var show = stampede_to(wallow, each(false, true)), most = 0
  for _ in 0..3000 {
    show.tick()
    spots = show.wallowers()
    most = max(most, spots.size)
    if show.game.day() > 3 { expect show.is_every_rhino_within(6.0 * map.pace) }
    if spots.size >= 3 { expect show.mud_in_view(wallow) >= 0.4 }
    for index, spot in spots {
      expect spots[..index].all(other => (other - spot).length() >= 25.0)
    }
  }

  expect most >= 5
}

test "visitors to a wallow by the edge or the rocks stay on open ground" {
  var show = stampede_to(each(at(1, 1), at(22, 13), at(40, 28)), each(false, true))
  for _ in 0..1500 {
    show.tick()
    for spot in show.wallowers() {
      expect map.cell_at(spot.turned_if(show.cast.is_turned)) is some(cell)
        and not show.game.savanna.layout.blocks(cell)
    }
  }
}
