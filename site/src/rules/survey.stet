// The shapes in the trails. One survey is painted, counted in the field notes and judged.
import ./junctions { Junction }
import ./grid { Cell }
import ./loops
import ./pieces { Piece }
import ./trails { Trails }

pub type Survey {
  pub readonly trails: Trails,
  pub readonly junctions: List<Junction>,
  pub readonly loops: List<List<Cell>>,
}

// The junctions and loops are just those of the survey's own trails, which are the painted ones.
pub spec fn Survey.is_faithful(self, pieces: [Piece]) -> Bool {
  junctions.are_junctions_of(@junctions, @trails, pieces) and loops.are_loops_of(@loops, @trails)
}

pub fn Survey.new(take trails: Trails, pieces: [Piece]) -> Survey {
  claim result.trails == old trails and result.is_faithful(pieces)

  Survey { junctions: junctions.find(trails, pieces), loops: loops.find(trails), trails }
}

// The most ways that any one junction has.
pub fn Survey.most_ways(self) -> Int { @junctions.map(junction => junction.ways).max() else 0 }

// How many different loops hold at least one of these cells.
pub fn Survey.loops_around(self, cells: [Cell]) -> Int {
  @loops.count(inside => cells.any(cell => inside.has(cell)))
}
