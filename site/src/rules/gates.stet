// Where a family of small animals can come in from beyond the map.
import ./grid { Cell }
import ./trails { Trails }
import ./walk { Costs, can_walk }

// The gate is an open cell on the map's edge, from which this many paces of trail can be reached.
pub spec fn is_way_in(costs: Costs, trails: Trails, paces: Int, gate: Cell) -> Bool {
  grid.border.has(gate) and costs[gate] is not none and paces_in_reach(costs, trails, gate) >= paces
}

spec fn paces_in_reach(costs: Costs, trails: Trails, from: Cell) -> Int {
  grid.cells.count(cell => trails.has(cell) and can_walk(costs, from, cell))
}
