// The trails as they show from above. The painter and the judge are both given a Trails, and
// neither looks at the ground itself, so they can't disagree about where a trail is.
import graph
import ./grid { Cell, cell_count, neighbors }
import ./ground { Ground, Wear }
import ./layout { Layout }

pub const trail_wear = 24
pub const highway_wear = 120

pub type Trails { pub readonly wear: List<Wear> } where wear.size == cell_count

// A cell is trail when it has 24 wear, and neither rocks nor thorns hide it.
pub spec fn Trails.are_those_of(self, ground: Ground, layout: Layout) -> Bool {
  every cell: Cell {
    @has(cell) == (ground.wear[cell] >= 24 and not layout.blocks(cell))
  }
}

// Wear that's hidden under a thicket can't be seen, so it doesn't count.
pub fn Trails.new(ground: Ground, layout: Layout) -> Trails {
  claim result.are_those_of(ground, layout)

  blocked = layout.blocked()
  Trails {
    wear: List.filled_by(cell_count, cell => if blocked[cell] {
      Wear(0)
    } else {
      ground.wear[cell]
    }),
  }
}

pub fn Trails.has(self, cell: Cell) -> Bool { @wear[cell] >= trail_wear }
pub fn Trails.is_highway(self, cell: Cell) -> Bool { @wear[cell] >= highway_wear }

pub fn Trails.length(self) -> Int { grid.cells.count(cell => @has(cell)) }
pub fn Trails.highway_length(self) -> Int { grid.cells.count(cell => @is_highway(cell)) }

// The bits of trail that lead on from this cell.
pub fn Trails.beside(self, cell: Cell) -> List<Cell> { neighbors(cell).filter(next => @has(next)) }

// Whether one unbroken network of trail reaches all of these cells.
pub fn Trails.joins(self, cells: [Cell]) -> Bool {
  first = cells.first() else return true
  network = graph.reachable([first], cell => @beside(cell))
  cells.all(cell => @has(cell) and network.has(cell))
}
