// Finds idle animals room to stand, where they hide neither each other nor a piece. The points here
// go by the screen's axes, since pictures stay upright when the map is turned.
import ../rules/grid { Cell }
import ../rules/layout { Layout }
import ../rules/pieces { Kind }
import ./map { Point }

// The rectangle that a picture covers.
pub data Patch { left: F64, top: F64, right: F64, bottom: F64 }

// `side` is the direction that the animal likes. `patch` is what it and its young cover when they
// face right, measured from its feet.
pub data Idler { cell: Cell, side: Point, patch: Patch }

pub data Place { spot: Point, facing: F64 = 1.0 }

fn Patch.at(self, place: Place) -> Patch {
  (left, right) = if place.facing < 0.0 { (-@right, -@left) } else { (@left, @right) }
  Point { x, y } = place.spot
  Patch { left: x + left, top: y + @top, right: x + right, bottom: y + @bottom }
}

// The area that the two have in common.
fn Patch.overlap(self, other: Patch) -> F64 {
  width = min(@right, other.right) - max(@left, other.left)
  height = min(@bottom, other.bottom) - max(@top, other.top)
  max(width, 0.0) * max(height, 0.0)
}

table patch_of(kind: Kind) -> Patch {
  :waterhole or :wallow => Patch { left: -40.0, top: -30.0, right: 40.0, bottom: 28.0 }
  :stump                => Patch { left: -24.0, top: -33.0, right: 24.0, bottom: 15.0 }
  :shade                => Patch { left: -46.0, top: -64.0, right: 46.0, bottom: 20.0 }
  :thicket              => Patch { left: -36.0, top: -33.0, right: 36.0, bottom: 30.0 }
}

const rock = Patch { left: -12.0, top: -12.0, right: 12.0, bottom: 12.0 }

// The map, and the parts of it that are spoken for.
data Room { is_turned: Bool, blocked: List<Bool>, scenery: List<Patch>, animals: List<Patch> = [] }

// Gives a place to each idle animal that would hide a piece or another idle animal. The rest get
// none, and are drawn where they are.
pub fn places_for(idlers: [Idler?], layout: Layout, is_turned: Bool) -> List<Place?> {
  var room = Room(layout, is_turned)
  sights = layout.pieces
    .filter(piece => piece.kind.is_visited())
    .map(piece => patch_of(piece.kind).at(room.place_on(piece.cell)))
  patches = sights + idlers.filter_map(idler => room.home_of(try idler))
  var crowded = List<(Int, Idler)>()
  for index, entry in idlers {
    idler = entry else continue
    home = room.home_of(idler)

    // Every home overlaps itself.
    if patches.count(other => other.overlap(home) > 0.0) > 1 {
      crowded.push((index, idler))
    } else {
      room.animals.push(home)
    }
  }

  var places: List<Place?> = idlers.map(_ => none)
  for (index, idler) in crowded {
    // Animals make a ring around a piece, and elsewhere just step aside.
    is_at_piece = layout.piece_over(idler.cell) is not none
    wish = if is_at_piece {
      Point { x: idler.side.x * 92.0, y: idler.side.y * 64.0 + 12.0 }
    } else {
      idler.side * 4.0
    }

    place = room.best_place(idler, wish)
    room.animals.push(idler.patch.at(place))
    places[index] = place
  }

  places
}

fn Room.new(layout: Layout, is_turned: Bool) -> Room {
  var room = Room { is_turned, blocked: layout.blocked(), scenery: beyond_the_edges(is_turned) }
  for piece in layout.pieces {
    room.scenery.push(patch_of(piece.kind).at(room.place_on(piece.cell)))
  }

  for hill in layout.hills {
    for cell in grid.within(hill.center, hill.radius) {
      room.scenery.push(rock.at(room.place_on(cell)))
    }
  }

  room
}

// A copy of the map on each of its four sides.
fn beyond_the_edges(is_turned: Bool) -> List<Patch> {
  Point { x, y } = Point { x: map.width, y: map.height }.turned_if(is_turned)
  whole = Patch { left: 0.0, top: 0.0, right: x, bottom: y }
  [Point { x }, Point { x: -x }, Point { y }, Point { y: -y }].map(spot => whole.at(Place { spot }))
}

fn Room.center_of(self, cell: Cell) -> Point { map.centers[cell].turned_if(@is_turned) }
fn Room.place_on(self, cell: Cell) -> Place { Place { spot: @center_of(cell) } }

// What an animal may cover if it stays on its cell, whichever way it faces.
fn Room.home_of(self, idler: Idler) -> Patch {
  reach = max(-idler.patch.left, idler.patch.right)
  Patch { ..idler.patch, left: -reach, right: reach }.at(@place_on(idler.cell))
}

// The clear place that's nearest the wished-for offset. In a tight pen, it's the least crowded one.
fn Room.best_place(self, idler: Idler, wish: Point) -> Place {
  center = @center_of(idler.cell)
  choices = @spots_in_sight(idler.cell)
    .sorted_by(spot => (spot - center - wish).length().to_int_clamped())
    .map(spot => Place { spot, facing: if spot.x > center.x { -1.0 } else { 1.0 } })
  choices.first_where(place => @crowding(idler.patch.at(place)) == 0.0)
    else choices.min_by(place => @crowding(idler.patch.at(place)))
    else panic("a cell's own center is always in sight")
}

// It's far worse to cover another animal than to brush against the scenery.
fn Room.crowding(self, patch: Patch) -> F64 {
  @scenery.sum(other => other.overlap(patch)) + 5.0 * @animals.sum(other => other.overlap(patch))
}

// A herd that's between rocks and the map's edge has to string out a long way.
const farthest = 480

// Spots that can be walked to in a straight line from a cell, so that none is across a fence.
fn Room.spots_in_sight(self, from: Cell) -> List<Point> {
  var spots: List<Point> = [@center_of(from)]
  for bearing in 0..48 {
    var cell = from
    for length in 8..=farthest by 8 {
      spot = @center_of(from) + map.around(F64(bearing) / 48.0, F64(length))
      for next in grid.neighbors(cell) {
        if (@center_of(next) - spot).length() < (@center_of(cell) - spot).length() { cell = next }
      }

      if @blocked[cell] or not map.holds(spot.turned_if(@is_turned)) { break }
      spots.push(spot)
    }
  }

  spots
}
