import ./grid { at }
import ./layout { Hill }
import ./pieces { Piece }
import ./sketches { across, down, ring, worn }
import ./trails { Trails }

fn judged(aim: Aim, count: Int, cells: [Cell], layout: Layout = Layout {}) -> (Bool, Text) {
  survey = Survey(Trails(worn(cells), layout), [])
  found = Goal { aim, count }.progress(Evidence { survey, layout, families: 2 })
  (found.is_met, found.summary)
}

test "junctions and their ways are counted apart" {
  forks = across(14, 2, 39) + down(12, 14, 24) + down(28, 4, 24)
  expect judged(:junctions, 2, forks) == (true, "2 of 2 junctions")
  expect judged(:junctions, 3, forks) == (false, "2 of 3 junctions")
  expect judged(:ways, 4, forks) == (true, "4 of 4 ways meet")
  expect judged(:ways, 5, forks) == (false, "4 of 5 ways meet")
}

test "a loop counts once however many hills it holds, and not at all with none" {
  layout = Layout { hills: [13, 28].map(column => Hill { center: at(column, 15), radius: 2 }) }
  around_both = ring(at(20, 15), 13)
  expect judged(:loops, 1, ring(at(20, 15), 3), layout: layout) == (false, "0 of 1 loop")
  expect judged(:loops, 2, around_both, layout: layout) == (false, "1 of 2 loops")
  expect judged(:loops, 2, around_both + down(20, 2, 28), layout: layout).0
}

test "highway begins at 120 wear, and counts as trail too" {
  (wear, is_highway) = each((119, false), (120, true))
  layout = Layout {}
  survey = Survey(Trails(worn(across(15, 1, 11), wear: wear), layout), [])
  evidence = Evidence { survey, layout, families: 0 }
  expect Goal { aim: :highway, count: 11 }.progress(evidence).is_met == is_highway
  expect not Goal { aim: :trail, count: 10 }.progress(evidence).is_met
}

test "a limit on trail is met up to its last pace" {
  expect judged(:trail, 10, []) == (true, "0 of 10 paces allowed")
  expect judged(:trail, 10, across(15, 1, 10)) == (true, "10 of 10 paces allowed")
  expect judged(:trail, 10, across(15, 1, 11)) == (false, "11 of 10 paces allowed")
}

test "families are counted" {
  expect judged(:families, 2, []) == (true, "2 of 2 families")
  expect judged(:families, 3, []) == (false, "2 of 3 families")
}

test "a mirror has to be on a stump of the player's own" {
  (is_fixed, polish, is_met) = each((false, 100, true), (false, 98, false), (true, 100, false))
  layout = Layout { pieces: [Piece { kind: :stump, cell: at(9, 9), is_fixed, polish }] }
  expect judged(:mirror, 1, [], layout: layout).0 == is_met
}
