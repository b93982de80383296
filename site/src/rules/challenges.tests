import ./grid { Cell }
import ./maps
import ./sketches { across, down, ring, sketch }

fn judged(challenge: Challenge, cells: [Cell]) -> (Bool, Text) {
  layout = maps.layout_of(challenge)
  survey = Survey(sketch(cells), layout.pieces)
  found = progress(challenge, Evidence { survey, layout, families: 0 })
  (found.is_met, found.summary)
}

test "no challenge is met on fresh grass, and no rhino starts in rocks or thorns" (
  challenge: Challenge,
) {
  expect not judged(challenge, []).0
  expect not maps.herd.any(cell => maps.layout_of(challenge).blocked()[cell])
}

test "the first trail has to be 20 paces long" {
  expect judged(:first_trail, across(15, 1, 19)) == (false, "19 of 20 paces of trail")
  expect judged(:first_trail, across(15, 1, 20)) == (true, "20 of 20 paces of trail")
}

test "a fork is three ways, but isn't a crossroads" {
  fork = across(14, 5, 35) + down(20, 14, 24)
  expect judged(:three_ways, fork).0
  expect judged(:crossroads, fork) == (false, "3 of 4 ways meet")
  expect judged(:crossroads, fork + down(20, 4, 14)).0
}

test "a ring counts only if the hill is inside it" {
  expect judged(:ring, ring(at(21, 15), 7)).0
  expect not judged(:ring, ring(at(35, 15), 4)).0
}

test "one loop around both hills isn't a loop for each" {
  expect judged(:two_rings, ring(at(20, 15), 13)) == (false, "1 of 2 rings closed")
  expect judged(:two_rings, ring(at(20, 15), 13) + down(20, 2, 28)).0
}

test "each challenge counts in its own words" {
  expect built_in[1..].map(challenge => judged(challenge, []).1) == [
    "0 of 20 paces of trail",
    "0 of 3 ways meet",
    "0 of 1 ring closed",
    "No trail joins water and mud",
    "0 of 100 polish",
    "0 of 4 ways meet",
    "0 of 2 rings closed",
    "0 of 3 junctions",
  ]
}

test "the nest needs both a clear patch and a way around it" {
  around = down(6, 15, 20) + across(20, 6, 35) + down(35, 15, 20)
  expect judged(:nest, around + across(14, 6, 35)) == (false, "9 paces of trail in her patch")
  expect judged(:nest, across(20, 6, 35)) == (false, "No trail joins water and mud")
  expect judged(:nest, around).0
}
