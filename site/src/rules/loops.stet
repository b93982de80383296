// Finds the land that trails have closed in.
import ./grid { Cell, cell_count }
import ./route
import ./trails { Trails }
import ./walk { Cost, Costs }

// Anything smaller is just a tuft in the middle of a wide road.
const smallest_loop = 7

// The cells inside each loop.
pub fn find(trails: Trails) -> List<List<Cell>> {
  is_enclosed = enclosed(trails)
  inside = grid.cells.filter(cell => is_enclosed[cell] and not trails.has(cell))
  grid.clumps(inside).filter(clump => clump.size >= smallest_loop)
}

// Says for each cell whether every way from there to the map's edge crosses a trail.
fn enclosed(trails: Trails) -> List<Bool> {
  claim every cell: Cell {
    result[cell] == not (any steps: [Cell] { is_way_out(trails, cell, steps) })
  }

  route.can_reach(grass_only(trails), grid.border).map(can_leave => not can_leave)
}

fn grass_only(trails: Trails) -> Costs {
  claim every cell: Cell { (result[cell] is none) == trails.has(cell) }

  List.filled_by(cell_count, cell => if trails.has(cell) { none } else { some(Cost(1)) })
}

spec fn is_way_out(trails: Trails, from: Cell, steps: [Cell]) -> Bool {
  walk.leads_to(grass_only(trails), from, steps, grid.border)
}
