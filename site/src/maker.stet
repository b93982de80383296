// The map that's being made. Nothing that's kept changes until it's saved.
import widgets/toasts
import ./rules/design { Design, Draft, Flaw }
import ./rules/making { Change }
import ./session
import ./shelf

pub var draft = Draft {}
pub var name = ""

// Why the map can't be saved as it is.
pub live flaw = flaw_in(@name, @draft)

fn design_of(typed: Str, parts: Draft) -> Design {
  Design { name: design.name_from(typed), plan: parts.finish() }
}

fn flaw_in(typed: Str, parts: Draft) -> Flaw? {
  _ = design_of(typed, parts) catch found { return found }
  none
}

// The size of the next hill.
pub var radius = 2

pub fn set_name(typed: Str) { @name = typed }
pub fn set_radius(chosen: Int) { @radius = chosen }

// Fails with a Trouble if there would be no place for the map.
pub fn begin() {
  shelf.check_for_place()
  @draft = Draft {}
  @name = ""
  session.set_making(true)
}

pub fn leave() { session.set_making(false) }

// Fails with a Flaw if the change isn't allowed.
pub fn make(change: Change) { @draft = making.after(@draft, change) }

// Keeps the map and plays it. If that can't be done, the maker stays open.
pub fn save() {
  made = design_of(@name, @draft) catch _ { return }
  kept = shelf.add(made) catch trouble { return toasts.show(trouble.message, kind: :warning) }
  session.switch_to(kept.challenge())
  leave()
}
