// The list of the player's own maps.
import icons { Icon }
import widgets/dialog
import ./maker
import ./notices
import ./saves
import ./screen
import ./session
import ./shelf { Kept, most_maps }

pub fn open() {
  shelf.refresh()
  screen.set_maps(true)
}

fn play(id: Str) {
  shelf.refresh()
  kept = shelf.find(id) else return
  session.switch_to(kept.challenge())
  screen.set_maps(false)
}

fn make_new() {
  maker.begin_new() catch trouble { notices.show(trouble.message, kind: :warning) }
}

action ask_to_delete(kept: Kept) {
  skip if running

  if await dialog.confirm(
    "Delete “{kept.design.name}”?",
    detail: "The map, its game and its best day will be lost.",
    accept: "Delete the map",
    is_destructive: true,
  ) {
    session.delete(kept.id)
  }
}

pub view MyMaps() {
  <dialog.Dialog class="maps" aria-label="My maps" on.close={screen.set_maps(false)}>
    <div class="row">
      <h2>"My maps"</h2>
      <small id="map-count" class="muted">"{shelf.all.size} of {most_maps}"</small>
      <button class="ghost end" on.click={screen.set_maps(false)}>"Close"</button>
    </div>
    if screen.is_making {
      <p class="muted">"Save or leave the map that you're making before you open another."</p>
    } else {
      <button class="primary" on.click={make_new()}><Icon name={icons.plus}/>"New map"</button>
    }
    if shelf.all.is_empty() {
      <p class="empty">"You have no maps yet. Make one, and set a friend a puzzle."</p>
    }
    <ul class="list" tabindex="-1">
      for kept in shelf.all { <MapRow kept={kept}/> }
    </ul>
  </dialog.Dialog>
}

view MapRow(kept: Kept) {
  live name = kept.design.name

  <li>
    <div class="name">
      <b>{@name}</b>
      <small>
        if saves.best_day(kept.challenge()) is some(day) {
          "Best: day {day}"
        } else if kept.challenge().is_free_play() {
          "Free play"
        } else {
          "Not won yet"
        }
      </small>
    </div>
    <div class="row">
      if not screen.is_making {
        <button class="small" aria-label="Play {@name}" on.click={play(kept.id)}>"Play"</button>
        <button class="small" aria-label="Edit {@name}" on.click={maker.begin_editing(kept.id)}>
          "Edit"
        </button>
      }
      <button class="ghost small" aria-label="Delete {@name}" on.click={ask_to_delete(kept)}>
        "Delete"
      </button>
    </div>
  </li>
}
