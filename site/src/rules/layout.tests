import ./grid { at }

fn sample() -> Layout {
  Layout {
    hills: [Hill { center: at(10, 10), radius: 2 }],
    pieces: [Piece { kind: :stump, cell: at(20, 10) }, Piece { kind: :thicket, cell: at(30, 10) }],
  }
}

test "rocks and thorns block the way, and a stump doesn't" {
  blocked = sample().blocked()
  expect blocked.count(it => it) == 19 + 7
  expect blocked[at(12, 10)] and blocked[at(31, 10)] and not blocked[at(20, 10)]
}

test "a piece keeps clear of the edge, the rocks and other pieces" {
  layout = sample()
  expect layout.refusal(:wallow, at(0, 5)) == :at_edge
  expect layout.refusal(:wallow, at(13, 10)) == :on_hill
  expect layout.refusal(:wallow, at(14, 10)) is none
  expect layout.refusal(:wallow, at(22, 10)) == :crowded
  expect layout.refusal(:wallow, at(23, 10)) is none
}

test "thorns may grow into rocks and other thorns, but not over a stump" {
  layout = sample()
  expect layout.refusal(:thicket, at(12, 10)) == :on_hill
  expect layout.refusal(:thicket, at(13, 10)) is none
  expect layout.refusal(:thicket, at(32, 10)) is none
  expect layout.refusal(:thicket, at(22, 10)) == :crowded
}

test "thorns on the edge block only cells of the map, and none on its far side" {
  (cell, count) = each((at(0, 0), 3), (at(0, 5), 6), (at(41, 5), 4), (at(20, 29), 5))
  expect sample().refusal(:thicket, cell) is none
  expect Layout { pieces: [Piece { kind: :thicket, cell }] }.blocked().count(it => it) == count
}

test "a piece is found from any cell that it covers" {
  expect sample().piece_over(at(21, 10))?.kind == :stump
  expect sample().piece_over(at(22, 10)) is none
}

test "a hill is found from any cell that it covers, even inside a larger one" {
  (large, small) = (Hill { center: at(10, 10), radius: 5 }, Hill { center: at(10, 10), radius: 1 })
  layout = Layout { hills: [large, small] }
  expect layout.hill_over(at(11, 10)) == small and layout.hill_over(at(15, 10)) == large
  expect layout.hill_over(at(16, 10)) is none
}
