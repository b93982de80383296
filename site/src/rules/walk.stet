// What it means to walk over the grid. The claims about routes and rings are stated in these terms.
import ./grid { Cell, cell_count, neighbors }

pub const max_cost = 1000

pub type Cost = Int where 1 <= it <= max_cost

// What it costs to step onto each cell. A cell that has no cost can't be stepped on.
pub type Costs = List<Cost?> where it.size == cell_count

// Each step is to a neighbor of the cell before it.
pub spec fn is_unbroken(from: Cell, steps: [Cell]) -> Bool {
  every i in 0..steps.size {
    neighbors(if i == 0 { from } else { steps[i - 1] }).has(steps[i])
  }
}

// The effort of taking these steps from a cell. It's none if they jump, or enter a blocked cell.
pub spec fn effort_of(costs: Costs, from: Cell, steps: [Cell]) -> Int? {
  claim result is none or is_unbroken(from, steps)

  next = steps.first() else return 0
  if not neighbors(from).has(next) { return none }
  (try costs[next]) + (try effort_of(costs, next, steps[1..]))
}

pub spec fn end_of(from: Cell, steps: [Cell]) -> Cell { steps.last() else from }

// These steps can be walked, and end at one of the goals.
pub spec fn leads_to(costs: Costs, from: Cell, steps: [Cell], goals: [Cell]) -> Bool {
  effort_of(costs, from, steps) is not none and goals.has(end_of(from, steps))
}

// These steps lead to the goal, and no others that do take less effort.
pub spec fn is_easiest(costs: Costs, from: Cell, steps: [Cell], goal: Cell) -> Bool {
  leads_to(costs, from, steps, [goal]) and every other: [Cell] {
    if leads_to(costs, from, other, [goal]) {
      (effort_of(costs, from, steps) else 0) <= (effort_of(costs, from, other) else 0)
    }
  }
}

pub spec fn can_walk(costs: Costs, from: Cell, to: Cell) -> Bool {
  any steps: [Cell] { leads_to(costs, from, steps, [to]) }
}
