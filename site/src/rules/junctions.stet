// Finds the places where trails meet. A wide road has many cells with three neighbors, so a
// junction is judged as an eye would judge it, by the separate trails that lead well away from it.
import graph
import ./grid { Cell, distance }
import ./pieces { Piece }
import ./trails { Trails }

// Trails may run together this near a junction's center, and must be apart from there on.
const hub_radius = 2

// A trail that's shorter than this is a stub, and not one of the junction's ways.
pub const arm_length = 4

pub data Junction { cell: Cell, ways: Int }

// Trails that simply end at the same piece don't count. A junction is out in the open.
pub fn find(trails: Trails, pieces: [Piece]) -> List<Junction> {
  forks = grid.cells
    .filter(
      cell => trails.has(cell) and trails.beside(cell).size >= 3 and is_in_the_open(cell, pieces)
    )
    .map(cell => Junction { cell, ways: ways_from([cell], trails) })
    .filter(fork => fork.ways >= 3)

  // Forks that are close together are one junction, which is marked at the one with the most ways.
  var junctions = List<Junction>()
  for fork in forks.sorted_by(it => -it.ways) {
    if not junctions.any(other => other.takes_in(fork, trails)) { junctions.push(fork) }
  }

  junctions
}

// Whether a fork is part of this junction. It has to be a few paces along the trail, and then be in
// the hub, have fewer ways, or add none to those that are counted already.
fn Junction.takes_in(self, fork: Junction, trails: Trails) -> Bool {
  gap = distance(@cell, fork.cell)
  gap <= arm_length
    and trail_around([@cell], arm_length, trails).has(fork.cell)
    and (gap <= hub_radius or fork.ways < @ways or ways_from([@cell, fork.cell], trails) <= @ways)
}

fn is_in_the_open(cell: Cell, pieces: [Piece]) -> Bool {
  not pieces.any(piece => piece.kind.is_visited() and distance(piece.cell, cell) < arm_length)
}

// The separate trails that lead well away from all these centers. One that passes close by isn't
// part of the hub, so it isn't cut into two ways.
fn ways_from(centers: [Cell], trails: Trails) -> Int {
  hub = trail_around(centers, hub_radius, trails)
  outer = trail_around(centers, arm_length, trails).keys().filter(cell => not hub.has(cell))
  grid.clumps(outer).count(arm => arm.any(cell => not is_near(centers, arm_length - 1, cell)))
}

// The trail that can be followed from the centers, without straying further than `radius`.
fn trail_around(centers: [Cell], radius: Int, trails: Trails) -> Set<Cell> {
  graph.reachable(centers, cell => trails.beside(cell).filter(it => is_near(centers, radius, it)))
}

fn is_near(centers: [Cell], radius: Int, cell: Cell) -> Bool {
  centers.any(center => distance(center, cell) <= radius)
}
