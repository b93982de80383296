import ./grid { at }
import ./pieces { Piece }
import ./sketches { across, sketch, worn }

test "ground becomes a trail at 24 wear, and a highway at 120" {
  sizes = [23, 24, 119, 120].map(wear => {
    trails = Trails(worn(across(5, 1, 3), wear: wear), Layout {})
    (trails.length(), trails.highway_length())
  })

  expect sizes == [(0, 0), (3, 0), (3, 0), (3, 3)]
}

test "a gap of one pace parts a trail, and so does a thicket that hides it" {
  ends = [at(2, 5), at(20, 5)]
  thorny = Layout { pieces: [Piece { kind: :thicket, cell: at(10, 5) }] }
  expect sketch(across(5, 2, 20)).joins(ends)
  expect not sketch(across(5, 2, 9) + across(5, 11, 20)).joins(ends)
  expect not sketch(across(5, 3, 20)).joins(ends)
  expect not Trails(worn(across(5, 2, 20)), thorny).joins(ends)
}
