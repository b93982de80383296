// The maps of the player's own. The browser keeps each under its own key, so that saving one can't
// lose another, or bring it back.
import json { Json }
import ./rules/challenges { Challenge, OwnMap }
import ./rules/design { Design, Name }

pub const most_maps = 12

pub data Kept { key id: Text, version: Text, design: Design }
pub Kept is Json { is_saved = true }

pub fn Kept.map(self) -> OwnMap { OwnMap { id: @id, version: @version, plan: @design.plan } }
pub fn Kept.challenge(self) -> Challenge { :own(@map()) }

const prefix = "rhinos.map."

// This is for the views. Whatever acts on a map reads it afresh, since a tab can miss a save.
pub var all = stored()

pub fn refresh() { @all = stored() }

// They're in the order that they were added.
fn stored() -> List<Kept> {
  Storage.keys(:local).filter_map(key => find(try key.strip_prefix(prefix)))
}

// A map that's damaged is left where it is, and isn't listed.
pub fn find(id: Str) -> Kept? {
  kept = try json.try_decode<Kept>(try Storage.get(:local, "{prefix}{id}"))
  if kept.id == id { kept } else { none }
}

// The map as it's kept now, or none if it has been deleted.
pub fn latest(challenge: Challenge) -> Challenge? {
  if challenge is :own(map) { find(map.id)?.challenge() } else { challenge }
}

pub fn title_of(challenge: Challenge) -> Text {
  if challenge is :own(map) and @all.first_where(it => it.id == map.id) is some(kept) {
    return kept.design.name
  }

  challenges.title(challenge)
}

// Why a map can't be kept.
pub table Trouble | message: Str {
  full            | "You have 12 maps. Delete one first."
  no_room         | "This browser won't save the map, so nothing was changed."
  deleted         | "This map has been deleted, so nothing was saved."
  bad_link        | "That link isn't a map that can be played."
}

// Fails with a Trouble if there's no place for another map.
pub fn check_for_place() {
  refresh()
  if @all.size >= most_maps { fail Trouble.full }
}

pub fn add(design: Design) -> Kept {
  check_for_place()
  id = new_stamp()
  put(Kept { id, version: id, design })
}

pub fn find_or_add(design: Design) -> Kept {
  refresh()
  @all.first_where(kept => kept.design == design) else add(design)
}

// The version stays, and with it the game and the best day.
pub fn rename(id: Str, name: Name) -> Kept {
  var kept = find(id) else fail Trouble.deleted
  kept.design.name = name
  put(kept)
}

// A new version has no game and no best day.
pub fn remake(was: Kept, design: Design) -> Kept {
  put(Kept { id: was.id, version: new_stamp(), design })
}

// These sort by when they were made, and two tabs can't be expected to make the same one.
fn new_stamp() -> Text { "{Clock.now().ms()}-{Random.below(1 << 50)}" }

fn put(take kept: Kept) -> Kept {
  if not Storage.set(:local, "{prefix}{kept.id}", json.encode(kept)) { fail Trouble.no_room }
  refresh()
  kept
}

pub fn remove(id: Str) {
  _ = Storage.set(:local, "{prefix}{id}", none)
  refresh()
}
