import ./grid { at, distance }
import ./walk { Cost }

fn even_costs() -> Costs { List.filled(cell_count, some(Cost(30))) }

test "over even ground, the easiest route is a shortest one" (from: Cell, to: Cell) {
  expect easiest(even_costs(), from, to)?.size == distance(from, to)
}

test "a route bends to use a cheap road nearby, but not one that's far off" {
  var costs = even_costs()
  for column in 0..grid.columns { costs[at(column, 10)] = 12 }
  near = easiest(costs, at(5, 12), at(25, 12)) else []
  far = easiest(costs, at(5, 24), at(25, 24)) else []
  expect near.has(at(15, 10))
  expect far == List.filled_by(20, step => at(6 + step, 24))
}

test "a route finds the one gap in a wall, and there's none once that's closed" {
  var costs = even_costs()
  for row in 1..grid.rows { costs[at(20, row)] = none }
  expect easiest(costs, at(18, 29), at(22, 29))?.has(at(20, 0)) == true
  costs[at(20, 0)] = none
  expect easiest(costs, at(18, 29), at(22, 29)) is none
}
