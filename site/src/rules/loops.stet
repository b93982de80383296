// Finds the land that trails have closed in.
import ./grid { Cell, cell_count }
import ./route
import ./trails { Trails }
import ./walk { Cost, Costs }

// Anything smaller is just a tuft in the middle of a wide road.
const smallest_loop = 7

// The cells inside each loop.
pub fn find(trails: Trails) -> List<List<Cell>> {
  claim are_loops_of(result, trails)

  is_enclosed = enclosed(trails)
  inside = grid.cells.filter(cell => is_enclosed[cell] and not trails.has(cell))
  prove every cell: Cell { grid.cells[cell] == cell and grid.cells.has(cell) }
  prove every cell: Cell { inside.has(cell) == is_closed_in(cell, trails) }
  pens = grid.clumps(inside)
  prove every land in pens { is_pen(land, trails) }
  pens.filter(land => land.size >= smallest_loop)
}

// These are all the pens of seven cells or more, and none of them is there twice.
pub spec fn are_loops_of(loops: [List<Cell>], trails: Trails) -> Bool {
  (every land in loops { is_pen(land, trails) and land.size >= 7 })
    and grid.share_no_cell(loops)
    and every cell: Cell {
      if is_closed_in(cell, trails) {
        (any land in loops { land.has(cell) })
          or (any tuft: [Cell] { is_pen(tuft, trails) and tuft.has(cell) and tuft.size < 7 })
      }
    }
}

// One piece of closed-in land, with trail all around it.
spec fn is_pen(land: [Cell], trails: Trails) -> Bool {
  grid.is_one_piece(land) and every cell in land {
    is_closed_in(cell, trails)
      and every next in grid.neighbors(cell) { land.has(next) or trails.has(next) }
  }
}

spec fn is_closed_in(cell: Cell, trails: Trails) -> Bool {
  not trails.has(cell) and not (any steps: [Cell] { is_way_out(trails, cell, steps) })
}

// Says for each cell whether every way from there to the map's edge crosses a trail.
fn enclosed(trails: Trails) -> List<Bool> {
  claim every cell: Cell {
    result[cell] == not (any steps: [Cell] { is_way_out(trails, cell, steps) })
  }

  claim every cell: Cell {
    if result[cell] {
      every next in grid.neighbors(cell) { result[next] or trails.has(next) }
    }
  }

  route.can_reach(grass_only(trails), grid.border).map(can_leave => not can_leave)
}

fn grass_only(trails: Trails) -> Costs {
  claim every cell: Cell { (result[cell] is none) == trails.has(cell) }

  List.filled_by(cell_count, cell => if trails.has(cell) { none } else { some(Cost(1)) })
}

spec fn is_way_out(trails: Trails, from: Cell, steps: [Cell]) -> Bool {
  walk.leads_to(grass_only(trails), from, steps, grid.border)
}
