import ./grid { at }
import ./samples { hill }

fn place(kind: Kind, column: Int, row: Int) -> Change { :piece(:place(kind, at(column, row))) }

test "a change that would break a rule is refused, with its reason" {
  var draft = Draft {}
  expect after(draft, :add_hill(hill(4, 10, 2))) fails Flaw.covers_start
  draft = after(draft, :add_hill(hill(4, 11, 2)))
  expect after(draft, place(:wallow, 7, 11)) fails Flaw.misplaced(:on_hill)
  draft = after(draft, place(:wallow, 8, 11))
  expect after(draft, :move_hill(hill(4, 11, 2), at(5, 11))) fails Flaw.hill_near_piece
  expect after(draft, place(:thicket, 13, 4)) fails Flaw.covers_start
  expect after(draft, place(:stump, 10, 11)) fails Flaw.misplaced(:crowded)
  expect after(draft, place(:stump, 20, 0)) fails Flaw.misplaced(:at_edge)
  expect after(draft, :set_hand(:wallow, 5)) fails Flaw.too_many(:wallow)
  draft = after(draft, :set_hand(:wallow, 4))
  expect after(draft, place(:wallow, 20, 11)) fails Flaw.too_many(:wallow)
}

test "only rocks and thorns have to keep off the starting places, and thorns may be on the edge" {
  expect after(Draft {}, place(:waterhole, 13, 3)) succeeds
  expect after(Draft {}, place(:thicket, 13, 5)) succeeds
  expect after(Draft {}, place(:thicket, 0, 0)) succeeds
}

test "a hill or a piece can be moved by one pace, and removed, even on the fullest map" {
  var draft = samples.fullest().plan.parts
  draft = after(draft, :move_hill(hill(29, 15, 3), at(30, 15)))
  draft = after(draft, :piece(:move(at(6, 23), at(5, 23))))
  expect draft.hills.has(hill(30, 15, 3)) and draft.fixtures.last()?.cell == at(5, 23)
  draft = after(after(draft, :remove_hill(hill(30, 15, 3))), :piece(:remove(at(5, 23))))
  expect draft.hills.size == 7 and draft.fixtures.size == 48
}

test "a goal's count can be changed, but a fourth goal can't be added" {
  draft = samples.four_ways(samples.three_goals).plan.parts
  mirror = Change.set_goal(Goal { aim: :mirror, count: 1 })
  expect after(draft, mirror) fails Flaw.too_many_goals
  expect after(after(draft, :remove_goal(:ways)), mirror) succeeds
  expect after(draft, :set_goal(Goal { aim: :ways, count: 5 })).finish().parts.goals
    == samples.goals_of([(:ways, 5), (:highway, 40), (:families, 2)])
}

test "whatever hills and pieces the maker takes, the map can be saved" (
  steps: [(Kind?, Cell, u8); 40],
) {
  var draft = Draft { hand: [1, 0, 0, 0, 0] }
  for (tool, cell, size) in steps {
    change: Change = match tool {
      some(kind) => :piece(:place(kind, cell))
      none => :add_hill(Hill { center: cell, radius: size % 7 })
    }

    draft = after(draft, change) catch _ { continue }
  }

  expect draft.finish() succeeds
}
