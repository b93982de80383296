// Finds the easiest way across the grid, given what it costs to step onto each cell.
import ./grid { Cell, cell_count, neighbors }

pub type Cost = Int where 1 <= it <= 1000

// A cell that has no cost can't be stepped on.
pub type Costs = List<Cost?> where it.size == cell_count

// The effort of taking these steps from a cell. It's none if they jump, or enter a blocked cell.
pub spec fn effort_of(costs: Costs, from: Cell, steps: [Cell]) -> Int? {
  next = steps.first() else return 0
  if not neighbors(from).has(next) { return none }
  (try costs[next]) + (try effort_of(costs, next, steps[1..]))
}

pub spec fn end_of(from: Cell, steps: [Cell]) -> Cell { steps.last() else from }

// The steps to take, which leave out `from` and end with `to`. It's none if there's no way.
pub fn easiest(costs: Costs, from: Cell, to: Cell) -> List<Cell>? {
  claim if result is some(steps) { is_easiest(costs, from, steps) and end_of(from, steps) == to }
  claim if result is none {
    every other: List<Cell> {
      end_of(from, other) != to or effort_of(costs, from, other) is none
    }
  }

  signs = signs_toward(costs, [to])
  if signs[from] is none { return none }
  follow(signs, from)
}

// These steps can be walked, and no other walk to the same place takes less effort.
pub spec fn is_easiest(costs: Costs, from: Cell, steps: [Cell]) -> Bool {
  effort = effort_of(costs, from, steps) else return false
  every other: List<Cell> {
    end_of(from, other) != end_of(from, steps)
      or effort <= (effort_of(costs, from, other) else effort)
  }
}

// A cell's signpost says how hard it is to reach a goal, and where to step. A goal's has no step.
data Sign { effort: Size, next: Cell? }
type Signs = List<Sign?> where it.size == cell_count

// This is Bellman and Ford's search. Sweeping in both directions settles it in a few rounds.
fn signs_toward(costs: Costs, goals: [Cell]) -> Signs {
  var signs: Signs = List.filled(cell_count, none)
  for goal in goals { signs[goal] = Sign { effort: 0, next: none } }
  var is_backward = false
  while sweep(edit signs, costs, is_backward) { is_backward = not is_backward }
  signs
}

// Returns whether any sign changed.
fn sweep(edit signs: Signs, costs: Costs, is_backward: Bool) -> Bool {
  var has_changed = false
  for index in 0..cell_count {
    cell = if is_backward { cell_count - 1 - index } else { index }
    if better_sign(signs, costs, cell) is some(sign) {
      signs[cell] = sign
      has_changed = true
    }
  }

  has_changed
}

fn better_sign(signs: Signs, costs: Costs, cell: Cell) -> Sign? {
  var least = signs[cell]?.effort
  var best: Sign? = none
  for next in neighbors(cell) {
    effort = (costs[next] else continue) + (signs[next]?.effort else continue)
    if effort < (least else effort + 1) {
      least = effort
      best = Sign { effort, next }
    }
  }

  best
}

fn follow(signs: Signs, from: Cell) -> List<Cell> {
  next = signs[from]?.next else return []
  [next] + follow(signs, next)
}
