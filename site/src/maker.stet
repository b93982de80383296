// The map that's being made. Nothing that's kept changes until it's saved.
import ./rules/design { Draft }
import ./rules/making { Change }
import ./session
import ./shelf

pub var draft = Draft {}

// The size of the next hill.
pub var radius = 2

pub fn set_radius(chosen: Int) { @radius = chosen }

// Fails with a Trouble if there would be no place for the map.
pub fn begin() {
  shelf.check_for_place()
  @draft = Draft {}
  session.set_making(true)
}

pub fn leave() { session.set_making(false) }

// Fails with a Flaw if the change isn't allowed.
pub fn make(change: Change) { @draft = making.after(@draft, change) }
