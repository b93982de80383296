// Where a family of small animals can come in from beyond the map.
import ./grid { Cell, distance }
import ./route
import ./trails { Trails }
import ./walk { Costs, can_walk }

// The way in that's nearest the lure, as the crow flies. It's none if there's no way in.
pub fn nearest(costs: Costs, trails: Trails, paces: Int, lure: Cell) -> Cell? {
  proved require every cell: Cell { not trails.has(cell) or costs[cell] is not none }
  claim if result is some(gate) { is_way_in(costs, trails, paces, gate) }
  claim every other: Cell {
    if is_way_in(costs, trails, paces, other) {
      result is some(gate) and distance(gate, lure) <= distance(other, lure)
    }
  }

  var untried = grid.border.filter(cell => costs[cell] is not none)
  loop {
    invariant every cell in untried { grid.border.has(cell) and costs[cell] is not none }
    invariant every cell: Cell {
      untried.has(cell) or not is_way_in(costs, trails, paces, cell)
    }

    gate = try untried.min_by(cell => distance(cell, lure))
    is_joined = route.can_reach(costs, [gate])
    proof one_count_serves_all(costs, trails, gate, is_joined)
    if grid.cells.count(cell => trails.has(cell) and is_joined[cell]) >= paces { return gate }

    // The other gates on this side of the fence lead to just as little.
    untried.retain(cell => not is_joined[cell])
  }
}

// The gate is an open cell on the map's edge, from which this many paces of trail can be reached.
pub spec fn is_way_in(costs: Costs, trails: Trails, paces: Int, gate: Cell) -> Bool {
  grid.border.has(gate) and costs[gate] is not none and paces_in_reach(costs, trails, gate) >= paces
}

spec fn paces_in_reach(costs: Costs, trails: Trails, from: Cell) -> Int {
  grid.cells.count(cell => trails.has(cell) and can_walk(costs, from, cell))
}

// The trail that's joined to a gate is just what can be reached from it, and no more can be reached
// from anywhere else that's joined to it.
proof fn one_count_serves_all(costs: Costs, trails: Trails, gate: Cell, is_joined: [Bool]) {
  require costs[gate] is not none and walk.has_no_way_out(costs, is_joined)
  require every cell: Cell { not trails.has(cell) or costs[cell] is not none }
  require every cell: Cell { is_joined[cell] == can_walk(costs, cell, gate) }

  spec count = grid.cells.count(cell => trails.has(cell) and is_joined[cell])
  claim paces_in_reach(costs, trails, gate) >= count
  claim every from: Cell {
    if is_joined[from] and costs[from] is not none { paces_in_reach(costs, trails, from) <= count }
  }

  prove every cell: Cell {
    if trails.has(cell) and is_joined[cell] { can_walk(costs, gate, cell) }
  } by {
    walk.there_is_a_way_back(costs, cell, gate)
  }

  prove every from: Cell {
    if is_joined[from] and costs[from] is not none { paces_in_reach(costs, trails, from) <= count }
  } by {
    walk.walks_stay_inside(costs, is_joined, from)
  }
}
