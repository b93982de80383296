// Finds the easiest way across the grid, by putting up a signpost in each cell.
import ./grid { Cell, cell_count, neighbors }
import ./walk { Costs, effort_of, is_easiest, leads_to }

// The steps to take, which leave out `from` and end with `to`. It's none if there's no way.
pub fn easiest(costs: Costs, from: Cell, to: Cell) -> List<Cell>? {
  claim if result is some(steps) { is_easiest(costs, from, steps, to) }
  claim if result is none {
    every steps: [Cell] { not leads_to(costs, from, steps, [to]) }
  }

  search = Search.toward(costs, [to])
  prove every steps: [Cell] { search.is_unbeaten_by(from, steps) } by {
    no_walk_beats_the_signs(search, from, steps)
  }

  if search.signs[from] is none { return none }
  search.follow(from)
}

// Says for each cell whether there's any way from there to one of the goals.
pub fn can_reach(costs: Costs, goals: [Cell]) -> List<Bool> {
  claim result.size == cell_count
  claim every from: Cell {
    result[from] == (any steps: [Cell] { leads_to(costs, from, steps, goals) })
  }

  claim walk.has_no_way_out(costs, result)

  search = Search.toward(costs, goals)
  prove every from: Cell {
    (search.signs[from] is not none) == (any steps: [Cell] { leads_to(costs, from, steps, goals) })
  } by {
    signs_stand_wherever_there_is_a_way(search, from)
  }

  search.signs.map(sign => sign is not none)
}

// No walk that's worth taking enters a cell twice.
type Effort = Int where 0 <= it <= cell_count * walk.max_cost

// A cell's signpost says how hard it is to reach a goal, and where to step. A goal's has no step.
data Sign { effort: Effort, next: Cell? }

type Search { costs: Costs, goals: List<Cell>, signs: List<Sign?> } where signs.size == cell_count
  claim every goal in @goals { @signs[goal]?.effort == 0 }
  // No sign promises an easier walk than the one that it points to.
  claim every cell: Cell {
    if @signs[cell] is some(sign) {
      if sign.next is some(next) {
        neighbors(cell).has(next)
          and effort_by(@costs[next], @signs[next]) is some(effort)
          and effort <= sign.effort
      } else {
        @goals.has(cell)
      }
    }
  }

// The effort of stepping onto a cell, and then following its sign.
fn effort_by(cost: walk.Cost?, sign: Sign?) -> Int? { (try cost) + (try sign).effort }

// This is Bellman and Ford's search. Sweeping in both directions settles it in a few rounds.
fn Search.toward(costs: Costs, goals: [Cell]) -> Search {
  claim result.costs == costs and result.goals == goals
  claim every cell: Cell { result.is_settled(cell) }

  arrived = some(Sign { effort: 0, next: none })
  signs = List.filled_by(cell_count, cell => if goals.has(cell) { arrived } else { none })
  var search = Search { costs, goals, signs }
  var is_backward = false
  loop {
    if not search.sweep(is_backward) { break }
    is_backward = not is_backward
  }

  search
}

// Returns whether any sign changed.
fn Search.sweep(edit self, is_backward: Bool) -> Bool {
  claim @costs == old @costs and @goals == old @goals
  claim result or every cell: Cell { @is_settled(cell) }

  var has_changed = false
  for turn in 0..cell_count {
    invariant has_changed
      or every cell: Cell { in_order(cell, is_backward) >= turn or @is_settled(cell) }

    if @take_shortcuts(in_order(turn, is_backward)) { has_changed = true }
  }

  has_changed
}

fn in_order(turn: Cell, is_backward: Bool) -> Cell {
  if is_backward { cell_count - 1 - turn } else { turn }
}

// Returns whether the cell's sign changed.
fn Search.take_shortcuts(edit self, cell: Cell) -> Bool {
  claim @costs == old @costs and @goals == old @goals
  claim result or (identical(self, old self) and @is_settled(cell))

  var has_changed = false
  for index, next in neighbors(cell) {
    invariant has_changed
      or every tried in neighbors(cell)[..index] { @shortcut(cell, tried) is none }

    if @shortcut(cell, next) is some(sign) {
      @signs[cell] = sign
      has_changed = true
    }
  }

  has_changed
}

// A sign that points from the cell to `next`, if that beats the sign that's there.
fn Search.shortcut(self, cell: Cell, next: Cell) -> Sign? {
  effort = try effort_by(@costs[next], @signs[next])
  if @signs[cell] is some(sign) and sign.effort <= effort { return none }
  Sign { effort, next }
}

fn Search.follow(self, from: Cell) -> List<Cell> {
  proved require @signs[from] is not none
  claim leads_to(@costs, from, result, @goals)
  claim (effort_of(@costs, from, result) else 0) <= (@signs[from]?.effort else 0)

  next = @signs[from]?.next else return []
  [next] + @follow(next)
}

// No neighbor offers an easier way than the cell's own sign does.
spec fn Search.is_settled(self, cell: Cell) -> Bool {
  every next in neighbors(cell) {
    if @costs[next] is some(cost) and @signs[next] is some(onward) {
      @signs[cell] is some(sign) and sign.effort <= cost + onward.effort
    }
  }
}

spec fn Search.is_unbeaten_by(self, from: Cell, steps: [Cell]) -> Bool {
  if leads_to(@costs, from, steps, @goals) {
    @signs[from] is some(sign) and sign.effort <= (effort_of(@costs, from, steps) else 0)
  }
}

proof fn no_walk_beats_the_signs(search: Search, from: Cell, steps: [Cell]) {
  require every cell: Cell { search.is_settled(cell) }
  claim search.is_unbeaten_by(from, steps)

  if steps.size > 0 { no_walk_beats_the_signs(search, steps[0], steps[1..]) }
}

// This is `follow` for proofs, in which a list can be of any length.
spec fn Search.walk_from(self, from: Cell) -> [Cell] {
  claim @signs[from] is none or leads_to(@costs, from, result, @goals)
  claim result.size <= (@signs[from]?.effort else 0)
  decreases @signs[from]?.effort else 0

  sign = @signs[from] else return []
  next = sign.next else return []
  if (@signs[next]?.effort else 0) >= sign.effort { return [] }
  [next] + @walk_from(next)
}

proof fn signs_stand_wherever_there_is_a_way(search: Search, from: Cell) {
  require every cell: Cell { search.is_settled(cell) }
  claim (search.signs[from] is not none)
    == (any steps: [Cell] { leads_to(search.costs, from, steps, search.goals) })

  if search.signs[from] is none {
    prove every steps: [Cell] { search.is_unbeaten_by(from, steps) } by {
      no_walk_beats_the_signs(search, from, steps)
    }
  } else {
    prove leads_to(search.costs, from, search.walk_from(from), search.goals)
  }
}
