// The places around a wallow's rim where its visitors lie, so that they hide neither it nor each
// other. The points here go by the screen's axes.
import ../rules/grid { Cell }
import ../rules/layout { Layout }
import ./map { Point }
import ./resting { Place }

// A picture stands above its feet, so the berths below the mud are further from it. The first few
// reach into the mud, and are worth a pace more of walking.
const offsets = [
  (-44, -4), (44, -4), (-50, 26), (50, 26), (0, -26), (-32, 54), (32, 54), (-56, -33), (56, -33),
]

const muddy_count = 5

pub data Berth { wallow: Cell, place: Place }

// The free berth that's nearest an animal. None is in rocks or thorns, or off the map, so animals
// share if there are too few.
pub fn choose(
  wallow: Cell,
  from: Point,
  taken: [Berth],
  layout: Layout,
  is_turned: Bool,
) -> Berth? {
  center = map.centers[wallow].turned_if(is_turned)
  places = offsets.map(((x, y)) => Place {
    spot: center + Point { x: F64(x), y: F64(y) },
    facing: if x > 0 { -1.0 } else { 1.0 },
  })

  open = places.filter(it => is_open(it.spot.turned_if(is_turned), layout))
  place = try open.min_by(it => {
    reluctance = if places[..muddy_count].has(it) { 0.0 } else { map.pace }
    (
      taken.count(other => other.place == it),
      ((it.spot - from).length() + reluctance).to_int_clamped(),
    )
  })

  Berth { wallow, place }
}

fn is_open(point: Point, layout: Layout) -> Bool {
  map.cell_at(point) is some(cell) and not layout.blocks(cell)
}

// Turns a step aside if it would enter the oval in which an animal's picture covers a wallow's mud,
// so that those who come and go walk around it.
pub fn skirting(from: Point, to: Point, layout: Layout, is_turned: Bool) -> Point {
  for piece in layout.pieces {
    if piece.kind != :wallow { continue }
    middle = map.centers[piece.cell].turned_if(is_turned) + Point { y: 13.0 }
    if reach_of(to - middle) < 1.0 and reach_of(from - middle) > 0.99 {
      along = Point { x: middle.y - from.y, y: from.x - middle.x }
      step = to - from
      sense = step.x * along.x + step.y * along.y
      aside = from + along * (step.length().copysign(sense) / along.length()) - middle
      return middle + aside / min(reach_of(aside), 1.0)
    }
  }

  to
}

// It's 1 on the oval, and less inside it.
fn reach_of(offset: Point) -> F64 { Point { x: offset.x / 40.0, y: offset.y / 34.0 }.length() }
