// Paints the trails. A cell is bare red earth exactly when the judge counts it as trail, and
// lighter wear shows only as pale, flattened grass.
import browser
import ../rules/grid { Cell }
import ../rules/ground { max_wear }
import ../rules/trails { Trails, trail_wear }
import ./brush { Brush }
import ./map { Point }

const earth = "#bd7a4b"
const verge = "#d2ae6470"
const dust = "#d09864"
const straw = "#f3e4ac48"

// Two cells of trail that touch. A cell that touches no other is linked to itself.
data Link { from: Cell, to: Cell }

pub fn paint(brush: Brush, trails: Trails) {
  links = links_of(trails)
  spots = grid.cells.map(cell => spot_of(trails, cell))
  paint_flattened_grass(brush, trails, spots)
  paint_earth(brush, trails, spots, links)
  for link in links.filter(it => trails.is_highway(it.from) and trails.is_highway(it.to)) {
    paint_link(brush, spots, link, dust, width_of(trails, link) * 0.6)
  }

  for cell in grid.cells {
    if trails.has(cell) { paint_grit(brush, spots[cell], cell) }
  }
}

fn paint_earth(brush: Brush, trails: Trails, spots: [Point], links: [Link]) {
  for link in links {
    paint_link(brush, spots, link, verge, width_of(trails, link) + 9.0)
  }

  for link in links {
    paint_link(brush, spots, link, earth, width_of(trails, link))
    paint_scuff(brush, spots, link, width_of(trails, link))
  }

  brush.fill(earth, () => outline_triangles(brush, trails, spots, links))
}

fn links_of(trails: Trails) -> List<Link> {
  var links = List<Link>()
  for from in grid.cells {
    if not trails.has(from) { continue }
    beside = trails.beside(from)
    if beside.is_empty() { links.push(Link { from, to: from }) }
    for to in beside {
      if to > from { links.push(Link { from, to }) }
    }
  }

  links
}

// A cell of trail is drawn a little toward its neighbors, which rounds off the grid's corners.
pub fn spot_of(trails: Trails, cell: Cell) -> Point {
  center = map.centers[cell]
  if not trails.has(cell) { return center }
  beside = trails.beside(cell)
  if beside.size < 2 { return center }
  var sum = Point {}
  for next in beside { sum += map.centers[next] }
  center.toward(sum / F64(beside.size), 0.42)
}

fn width_of(trails: Trails, link: Link) -> F64 {
  wear = min(trails.wear[link.from], trails.wear[link.to])
  6.0 + unevenness(link.from) + 13.0 * F64(wear - trail_wear) / F64(max_wear - trail_wear)
}

// A number from 0 to 1 that jumps about from one cell to the next.
fn unevenness(cell: Cell) -> F64 { F64(cell * cell % 13) / 12.0 }

// Roughens a link's edges, which would otherwise look paved.
fn paint_scuff(brush: Brush, spots: [Point], link: Link, width: F64) {
  for share in [0.2, 0.7] {
    turn = unevenness(link.to) + share
    at = spots[link.from].toward(spots[link.to], share) + map.around(turn, width * 0.27)
    brush.oval(earth, at.x, at.y, width * 0.42, width * 0.36)
  }
}

fn paint_link(brush: Brush, spots: [Point], link: Link, color: Str, width: F64) {
  (from, to) = (spots[link.from], spots[link.to])

  // Some browsers draw nothing for a line that has no length at all.
  brush.line(color, width, from.x, from.y, to.x + 0.01, to.y)
}

// Where three cells of trail all touch, the gap between their links would look like a tiny loop.
fn outline_triangles(brush: Brush, trails: Trails, spots: [Point], links: [Link]) {
  for link in links {
    for third in trails.beside(link.to) {
      if third < link.to or grid.distance(third, link.from) != 1 { continue }
      brush.pen.move_to(spots[third].x, spots[third].y)
      for cell in [link.from, link.to] { brush.pen.line_to(spots[cell].x, spots[cell].y) }
    }
  }
}

// Each thin coat is a single stroke, so that it doesn't darken where its links overlap.
fn paint_flattened_grass(brush: Brush, trails: Trails, spots: [Point]) {
  for (least_wear, width) in [(3, 17.0), (8, 11.0), (16, 6.0)] {
    brush.stroke(straw, width, () => outline_flattened_grass(brush, trails, spots, least_wear))
  }
}

fn outline_flattened_grass(brush: Brush, trails: Trails, spots: [Point], least_wear: Int) {
  for from in grid.cells.filter(cell => least_wear <= trails.wear[cell] < trail_wear) {
    for to in grid.neighbors(from).filter(cell => least_wear <= trails.wear[cell]) {
      brush.pen.move_to(spots[from].x, spots[from].y)
      brush.pen.line_to(spots[to].x, spots[to].y)
    }
  }
}

fn paint_grit(brush: Brush, spot: Point, cell: Cell) {
  for speck in 1..=2 {
    at = spot + map.scattered(cell * speck, 2.5 * F64(speck))
    brush.oval("#7d44264d", at.x, at.y, 1.3, 0.9)
  }
}
