// The map that's being made. Nothing that's kept changes until it's saved.
import widgets/dialog
import ./notices
import ./rules/design { Design, Draft, Flaw }
import ./rules/making { Change }
import ./saves
import ./screen
import ./session
import ./shelf { Kept, Trouble }

pub var draft = Draft {}
pub var name = ""

// The map that's being edited, as it was when the maker opened. It's none for a new one.
pub var original: Kept? = none

// Why the map can't be saved as it is.
pub live flaw = flaw_in(@name, @draft)

fn design_of(typed: Str, parts: Draft) -> Design {
  Design { name: design.name_from(typed), plan: parts.finish() }
}

fn flaw_in(typed: Str, parts: Draft) -> Flaw? {
  _ = design_of(typed, parts) catch found { return found }
  none
}

// The size of the next hill.
pub var radius = 2

pub fn set_name(typed: Str) { @name = typed }
pub fn set_radius(chosen: Int) { @radius = chosen }

// Fails with a Trouble if there would be no place for the map.
pub fn begin_new() {
  shelf.check_for_place()
  begin(none)
}

pub fn begin_editing(id: Str) {
  shelf.refresh()
  begin(shelf.find(id) else return)
}

fn begin(kept: Kept?) {
  @draft = kept?.design.plan.parts else Draft {}
  @name = kept?.design.name else ""
  @original = kept
  screen.set_maps(false)
  screen.set_making(true)
}

pub fn leave() { screen.set_making(false) }

// If the change isn't allowed, this says why.
pub fn make(change: Change) {
  @draft = making.after(@draft, change) catch found { return notices.refuse(found.message()) }
}

// Keeps the map and plays it. If that can't be done, the maker stays open.
pub action save() {
  skip if running

  made = design_of(@name, @draft) catch _ { return }
  outcome = await shelve(made, copy @original) catch trouble {
    return notices.show(trouble.message, kind: :warning)
  }

  kept = outcome else return
  session.switch_to(kept.challenge())
  leave()
}

// It's none if the player would rather keep the map's game.
fn shelve(made: Design, edited: Kept?) -> Kept? {
  was = edited else return shelf.add(made)
  if made.plan == was.design.plan or made.plan == latest_of(was).design.plan {
    return shelf.rename(was.id, made.name)
  }

  is_agreed = await dialog.confirm(
    "Save your changes?",
    detail: "The map's game will start over, and its best day will be cleared.",
    accept: "Save and start over",
    is_destructive: true,
  )
  if not is_agreed { return none }
  replaced = latest_of(was)
  kept = shelf.remake(replaced, made)
  saves.forget(replaced.map())
  kept
}

// Another tab may edit or delete the map at any time.
fn latest_of(kept: Kept) -> Kept { shelf.find(kept.id) else fail Trouble.deleted }
