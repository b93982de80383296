// Following what other tabs do to the map that's being played.
import ./banner
import ./notices
import ./rules/challenges { Challenge }
import ./saves
import ./session
import ./shelf
import ./undoable

// Follows another tab's edit or deletion of this map, or takes up the game that it has saved.
pub fn catch_up() {
  latest = shelf.latest(session.challenge)
  if latest != session.challenge {
    notices.show("That map was {if latest is none { "deleted" } else { "edited" }} in another tab.")
    shelf.refresh()
    session.switch_to(latest else :open)
  } else if saves.was_saved_elsewhere(session.challenge) {
    session.take_up_save()
  }
}

// Catching up may lead to another map, where what was meant for this one mustn't be done.
pub fn is_still_on(meant: Challenge) -> Bool {
  catch_up()
  session.challenge == meant
}

// A tab that's frozen, or has been left for another site, isn't told of saves.
task follow {
  var was_visible = false
  loop {
    was_won = session.is_won
    shelf.refresh()

    // A tab that's hidden or closing would warn of an unreadable save where nobody could see.
    if Window.is_visible() {
      catch_up()
    } else if undoable.has_moves and saves.was_saved_elsewhere(session.challenge) {
      // By the time it's shown, a game that was started over may look like this one again.
      undoable.forget_if_moves_differ(session.current, saves.stored_game(session.challenge))
    }

    // Of two tabs that are both in view, either may get to the winning dawn first.
    if was_visible { banner.put_up_if_just_won(session.current, was_won) }
    was_visible = Window.is_visible()
    await Window.wait_for(["storage", "visibilitychange", "pageshow"])
  }
}
