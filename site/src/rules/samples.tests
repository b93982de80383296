// Maps for the tests to make, play and share, and a look at the games that are played on them.
import ./design { Design, Draft, Fixture, name_from }
import ./game { Game }
import ./goals { Aim, Goal }
import ./grid { Cell, at }
import ./layout { Hill }
import ./pieces { Kind }

pub fn hill(column: Int, row: Int, radius: Int) -> Hill { Hill { center: at(column, row), radius } }

pub fn goals_of(pairs: [(Aim, Int)]) -> List<Goal> {
  pairs.map(((aim, count)) => Goal { aim, count })
}

pub fn named(name: Str, draft: Draft) -> Design {
  Design { name: name_from(name), plan: draft.finish() }
}

pub const three_goals: List<(Aim, Int)> = [(:ways, 4), (:highway, 40), (:families, 2)]

pub fn four_ways(goals: [(Aim, Int)]) -> Design {
  hills: List<Hill> = [hill(38, 3, 1), hill(6, 26, 2)]
  named("Four ways", Draft { hills, hand: [1, 1, 1, 1, 6], goals: goals_of(goals) })
}

pub const four_moves: List<(Kind, Int, Int)> = [
  (:waterhole, 13, 5), (:wallow, 28, 22), (:stump, 29, 8), (:shade, 14, 22),
]

pub fn ring_and_mirror() -> Design {
  named("Ring and mirror", Draft {
    hills: [hill(21, 15, 5)],
    fixtures: [Fixture { kind: :waterhole, cell: at(9, 15) }],
    hand: [0, 1, 1, 0, 0],
    goals: goals_of([(:loops, 1), (:mirror, 1)]),
  })
}

// It has as much of everything as a map can, and the longest name in bytes.
pub fn fullest() -> Design {
  var fixtures = List<Fixture>()
  for index in 0..19 {
    fixtures.push(Fixture {
      kind: Kind.all[index % 4],
      cell: at(6 + index % 10 * 3, 7 + index / 10 * 16),
    })
  }

  for index in 0..30 {
    fixtures.push(Fixture { kind: :thicket, cell: at(6 + index % 15 * 2, 11 + index / 15 * 8) })
  }

  named("🦏".repeat(40), Draft {
    hills: List.filled_by(8, index => hill(8 + index * 3, 15, 3)),
    fixtures,
    hand: [0, 0, 0, 1, 0],
    goals: goals_of([(:highway, 200), (:trail, 200), (:loops, 8)]),
  })
}

pub fn polish_at(played: Game, cell: Cell) -> Int {
  played.savanna.layout.piece_over(cell)?.polish else panic("there's no piece there")
}
