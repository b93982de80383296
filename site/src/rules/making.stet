// What can be done to a map in the maker.
import ./design { Draft, Fixture, Flaw }
import ./game { Move }
import ./goals { Aim, Goal }
import ./grid { Cell }
import ./layout { Hill }
import ./pieces { Kind }

// Fixed pieces are placed, moved and removed as a player's own are.
pub type Change =
  | piece(Move)
  | add_hill(Hill)
  | move_hill(hill: Hill, to: Cell)
  | remove_hill(Hill)
  | set_hand(kind: Kind, count: Int)
  | set_goal(Goal)
  | remove_goal(Aim)

// Fails with a Flaw if the change isn't allowed. What a later change could mend, such as an empty
// hand, is only refused when the map is saved.
pub fn after(draft: Draft, change: Change) -> Draft {
  claim if succeeds { design.is_well_laid_out(result) }

  var next = draft
  apply(edit next, change)
  next.check_layout() catch flaw {
    is_rocks_fault = flaw == :misplaced(:on_hill) and change is not :piece(_)
    fail (if is_rocks_fault { Flaw.hill_near_piece } else { flaw })
  }

  next
}

fn apply(edit draft: Draft, change: Change) {
  match change {
    :piece(:place(kind, cell)) => draft.fixtures.push(Fixture { kind, cell })
    :piece(:move(from, to)) => {
      kind = pick_up(edit draft.fixtures, from).kind
      draft.fixtures.push(Fixture { kind, cell: to })
    }
    :piece(:remove(cell)) => _ = pick_up(edit draft.fixtures, cell)
    :add_hill(hill) => draft.hills.push(hill)
    :move_hill(hill, to) => draft.hills[position_of(hill, draft.hills)].center = to
    :remove_hill(hill) => _ = draft.hills.remove(position_of(hill, draft.hills))
    :set_hand(kind, count) => draft.hand[Int(kind)] = count
    :set_goal(goal) => {
      draft.goals.retain(other => other.aim != goal.aim)
      draft.goals.push(goal)
    }
    :remove_goal(aim) => draft.goals.retain(goal => goal.aim != aim)
  }
}

fn pick_up(edit fixtures: List<Fixture>, cell: Cell) -> Fixture {
  index = fixtures.find_where(it => it.cell == cell) else fail Flaw.misplaced(:nothing_there)
  fixtures.remove(index)
}

fn position_of(hill: Hill, hills: [Hill]) -> Int {
  hills.find(hill) else fail Flaw.misplaced(:nothing_there)
}
