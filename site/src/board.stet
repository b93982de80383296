// What's on the stage, which is either the game or the map that's being made.
import ./maker
import ./rules/making { Change }
import ./rules/maps
import ./rules/pieces { Kind }
import ./screen
import ./session

pub live layout = if screen.is_making {
  maker.draft.loose_layout()
} else {
  session.current.savanna.layout
}

pub fn offers(kind: Kind) -> Bool {
  screen.is_making or maps.allowance(session.challenge, kind) > 0
}

pub fn left_to_place(kind: Kind) -> Int {
  if not screen.is_making { return session.current.left_to_place(kind) }
  maker.draft.room_for(kind) - maker.draft.in_hand(kind)
}

pub fn allows(change: Change) -> Bool {
  if not screen.is_making {
    return change is :piece(move) and session.current.allows(move)
  }

  _ = making.after(maker.draft, change) catch _ { return false }
  true
}
