import ./grid { at }
import ./sketches { across, ring, sketch }

const middle = at(20, 14)

test "a ring closes in just the land inside it" {
  expect find(sketch(ring(middle, 4))).map(it => it.sorted()) == [grid.within(middle, 3)]
}

test "a ring with any one pace missing isn't a loop" {
  var cells = ring(middle, 4)
  _ = cells.remove(each(0..24))
  expect find(sketch(cells)).is_empty()
}

test "a trail across a ring makes two loops" {
  expect find(sketch(ring(middle, 4) + across(14, 16, 24))).map(it => it.size) == [15, 15]
}

test "neither a tuft in a road nor a trail from edge to edge is a loop" {
  expect find(sketch(ring(middle, 1))).is_empty()
  expect find(sketch(across(3, 0, 41))).is_empty()
  expect find(sketch(ring(middle, 2))).size == 1
}
