// What it means to walk over the grid. The claims about routes and rings are stated in these terms.
import ./grid { Cell, cell_count, neighbors }

pub const max_cost = 1000

pub type Cost = Int where 1 <= it <= max_cost

// What it costs to step onto each cell. A cell that has no cost can't be stepped on.
pub type Costs = List<Cost?> where it.size == cell_count

// Each step is to a neighbor of the cell before it.
pub spec fn is_unbroken(from: Cell, steps: [Cell]) -> Bool {
  every i in 0..steps.size {
    neighbors(if i == 0 { from } else { steps[i - 1] }).has(steps[i])
  }
}

// The effort of taking these steps from a cell. It's none if they jump, or enter a blocked cell.
pub spec fn effort_of(costs: Costs, from: Cell, steps: [Cell]) -> Int? {
  claim result is none or is_unbroken(from, steps)
  claim result is none or every step in steps { costs[step] is not none }

  next = steps.first() else return 0
  if not neighbors(from).has(next) { return none }
  (try costs[next]) + (try effort_of(costs, next, steps[1..]))
}

pub spec fn end_of(from: Cell, steps: [Cell]) -> Cell { steps.last() else from }

// These steps can be walked, and end at one of the goals.
pub spec fn leads_to(costs: Costs, from: Cell, steps: [Cell], goals: [Cell]) -> Bool {
  effort_of(costs, from, steps) is not none and goals.has(end_of(from, steps))
}

// These steps lead to the goal, and no others that do take less effort.
pub spec fn is_easiest(costs: Costs, from: Cell, steps: [Cell], goal: Cell) -> Bool {
  leads_to(costs, from, steps, [goal]) and every other: [Cell] {
    if leads_to(costs, from, other, [goal]) {
      (effort_of(costs, from, steps) else 0) <= (effort_of(costs, from, other) else 0)
    }
  }
}

pub spec fn can_walk(costs: Costs, from: Cell, to: Cell) -> Bool {
  any steps: [Cell] { leads_to(costs, from, steps, [to]) }
}

// No step leads from an open cell of the region to a cell outside it.
pub spec fn has_no_way_out(costs: Costs, region: [Bool]) -> Bool {
  region.size == cell_count and every cell: Cell {
    every next in neighbors(cell) { region[next] or not region[cell] or costs[cell] is none }
  }
}

pub proof fn walks_stay_inside(costs: Costs, region: [Bool], from: Cell) {
  require has_no_way_out(costs, region) and region[from] and costs[from] is not none
  claim every to: Cell { region[to] or not can_walk(costs, from, to) }

  prove every steps: [Cell] {
    if effort_of(costs, from, steps) is not none { region[end_of(from, steps)] }
  } by {
    a_walk_stays_inside(costs, region, from, steps)
  }
}

proof fn a_walk_stays_inside(costs: Costs, region: [Bool], from: Cell, steps: [Cell]) {
  require has_no_way_out(costs, region) and region[from] and costs[from] is not none
  require effort_of(costs, from, steps) is not none
  claim region[end_of(from, steps)]

  if steps.size > 0 { a_walk_stays_inside(costs, region, steps[0], steps[1..]) }
}

pub proof fn there_is_a_way_back(costs: Costs, home: Cell, end: Cell) {
  require costs[home] is not none and can_walk(costs, home, end)
  claim can_walk(costs, end, home)

  prove every steps: [Cell] {
    if leads_to(costs, home, steps, [end]) { can_walk(costs, end, home) }
  } by {
    retrace(costs, home, [], home, steps, end)
  }
}

// Walks on from `here` to the end, and keeps the steps that lead back home.
proof fn retrace(costs: Costs, home: Cell, back: [Cell], here: Cell, ahead: [Cell], end: Cell) {
  require costs[here] is not none and back.size + ahead.size <= Size.max_items()
  require leads_to(costs, here, back, [home]) and leads_to(costs, here, ahead, [end])
  claim can_walk(costs, end, home)
  decreases ahead.size

  if ahead.size > 0 {
    prove ([here] + back)[1..] == back
    retrace(costs, home, [here] + back, ahead[0], ahead[1..], end)
  }
}
