// Finds the places where trails meet. A wide road has many cells with three neighbors, so a
// junction is judged as an eye would judge it, by the separate trails that lead well away from it.
import graph
import ./grid { Cell, distance }
import ./pieces { Piece }
import ./trails { Trails }

// Trails may run together this near a junction's center, and must be apart from there on.
pub const hub_radius = 2

// A trail that's shorter than this is a stub, and not one of the junction's ways.
pub const arm_length = 4

pub data Junction { cell: Cell, ways: Int }

// Trails that simply end at the same piece don't count. A junction is out in the open.
pub fn find(trails: Trails, pieces: [Piece]) -> List<Junction> {
  claim are_junctions_of(result, trails, pieces)

  forks = grid.cells.filter_map(cell => fork_at(cell, trails, pieces))
  prove every fork in forks { is_fork(fork, trails, pieces) }
  prove every fork: Junction {
    if is_fork(fork, trails, pieces) { forks.has(fork) }
  } by {
    prove fork_at(grid.cells[fork.cell], trails, pieces) == fork
  }

  merge(forks.sorted_by(fork => -fork.ways), trails)
}

fn fork_at(cell: Cell, trails: Trails, pieces: [Piece]) -> Junction? {
  claim every fork: Junction {
    (result == fork) == (fork.cell == cell and is_fork(fork, trails, pieces))
  }

  if not (trails.has(cell) and trails.beside(cell).size >= 3 and is_in_the_open(cell, pieces)) {
    return none
  }

  ways = ways_from([cell], trails)
  if ways >= 3 { Junction { cell, ways } } else { none }
}

// Forks that are close together are one junction, which is marked at the one with the most ways.
fn merge(forks: [Junction], trails: Trails) -> List<Junction> {
  proved require every i in 0..forks.size {
    every j in 0..i { forks[j].ways >= forks[i].ways }
  }

  claim every junction in result { forks.has(junction) }
  claim every fork in forks { is_part_of_any(fork, result, trails) }
  claim are_separate(result, trails)

  var junctions = List<Junction>()
  for index, fork in forks {
    invariant every junction in junctions { forks[..index].has(junction) }
    invariant every done in forks[..index] { is_part_of_any(done, junctions, trails) }

    if not junctions.any(other => other.takes_in(fork, trails)) { junctions.push(fork) }
  }

  junctions
}

// Each junction is a fork that no earlier one takes in, and every fork is part of a junction that
// has at least as many ways.
pub spec fn are_junctions_of(junctions: [Junction], trails: Trails, pieces: [Piece]) -> Bool {
  (every junction in junctions { is_fork(junction, trails, pieces) })
    and are_separate(junctions, trails)
    and every fork: Junction {
      if is_fork(fork, trails, pieces) { is_part_of_any(fork, junctions, trails) }
    }
}

// Three or more ways part at this cell of trail, four paces or more from all that animals visit.
spec fn is_fork(fork: Junction, trails: Trails, pieces: [Piece]) -> Bool {
  trails.has(fork.cell)
    and grid.neighbors(fork.cell).count(next => trails.has(next)) >= 3
    and (every piece in pieces {
      piece.kind == :thicket or distance(piece.cell, fork.cell) >= 4
    })
    and fork.ways >= 3
    and fork.ways == ways_from([fork.cell], trails)
}

spec fn are_separate(junctions: [Junction], trails: Trails) -> Bool {
  every i in 0..junctions.size {
    every j in 0..i { not junctions[j].takes_in(junctions[i], trails) }
  }
}

spec fn is_part_of_any(fork: Junction, junctions: [Junction], trails: Trails) -> Bool {
  any junction in junctions {
    junction == fork or (junction.ways >= fork.ways and junction.takes_in(fork, trails))
  }
}

// Whether a fork is part of this junction. It has to be a few paces along the trail, and then be in
// the hub, or add no way to those that are counted already.
fn Junction.takes_in(self, fork: Junction, trails: Trails) -> Bool {
  claim if result { distance(@cell, fork.cell) <= 4 }

  // No way is left uncounted for the sake of a junction that's more than two paces off.
  claim if result and distance(@cell, fork.cell) > 2 {
    ways_from([@cell, fork.cell], trails) <= @ways
  }

  gap = distance(@cell, fork.cell)
  gap <= arm_length
    and trail_around([@cell], arm_length, trails).has(fork.cell)
    and (gap <= hub_radius or ways_from([@cell, fork.cell], trails) <= @ways)
}

fn is_in_the_open(cell: Cell, pieces: [Piece]) -> Bool {
  not pieces.any(piece => piece.kind.is_visited() and distance(piece.cell, cell) < arm_length)
}

// The separate trails that lead well away from all these centers. One that passes close by isn't
// part of the hub, so it isn't cut into two ways.
fn ways_from(centers: [Cell], trails: Trails) -> Int {
  hub = trail_around(centers, hub_radius, trails)
  outer = trail_around(centers, arm_length, trails).keys().filter(cell => not hub.has(cell))
  grid.clumps(outer).count(arm => arm.any(cell => not is_near(centers, arm_length - 1, cell)))
}

// The trail that can be followed from the centers, without straying further than `radius`.
fn trail_around(centers: [Cell], radius: Int, trails: Trails) -> Set<Cell> {
  graph.reachable(centers, cell => trails.beside(cell).filter(it => is_near(centers, radius, it)))
}

fn is_near(centers: [Cell], radius: Int, cell: Cell) -> Bool {
  centers.any(center => distance(center, cell) <= radius)
}
