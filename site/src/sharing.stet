// Copying a map's link, and opening one.
import browser
import icons { Icon }
import router
import widgets/dialog
import ./maker
import ./notices
import ./rules/links
import ./saves
import ./screen
import ./session
import ./shelf { Kept, Trouble }

// The clipboard is behind this, so that a test can have it refuse.
pub port Copier {
  copy_text(text: Str) within 10s -> copied | refused
}

pub data BrowserCopier {}

pub BrowserCopier is Copier {
  fn copy_text(self, text: Str) -> Copier.copy_text {
    if await Clipboard.write(text) { :copied } else { :refused }
  }
}

task open_links {
  restart on router.fragment()

  fragment = router.fragment()
  if not links.is_meant_as_map(fragment) { return }

  // A browser may unload a hidden tab, so a refused link stays in the address until it's explained.
  if not open_link(fragment) { await notices.until_seen() }
  router.replace(router.with_current_query("/"))
}

// Returns false if the link is refused.
fn open_link(fragment: Str) -> Bool {
  // A link can only add a map, and open it.
  claim never uses shelf.remove
  claim never uses shelf.remake
  claim never uses shelf.rename
  claim never uses saves.forget
  claim never uses session.start_over

  // The player is told of every refusal.
  claim result or notices.show called

  kept = keep_map_in(fragment) catch trouble {
    // The page may still be opening, so this stays for longer than most.
    notices.show(trouble.message, kind: :warning, duration: 10s)
    return false
  }

  session.switch_to(kept.challenge())
  screen.set_maps(false)
  if screen.is_making { ask_to_leave_maker(kept.design.name) }
  true
}

fn keep_map_in(fragment: Str) -> Kept {
  shelf.find_or_add(links.design_in(fragment) else fail Trouble.bad_link)
}

// A link that's pasted into the maker's own tab mustn't cost the map that's being made.
action ask_to_leave_maker(name: Text) {
  skip if running

  if await dialog.confirm(
    "Play “{name}” now?",
    detail: "It's in My maps. What you haven't saved in the maker will be lost.",
    accept: "Leave the maker",
    decline: "Go on making",
    is_destructive: true,
  ) {
    maker.leave()
  }
}

// Only a version that has been won has a best day.
fn can_share(kept: Kept) -> Bool {
  kept.challenge().is_free_play() or saves.best_day(kept.challenge()) is not none
}

pub view Share(id: Str) {
  var shown: Text? = none
  live is_ready = shelf.all.any(kept => kept.id == id and can_share(kept))

  action copy_link() {
    skip if running

    claim before Copier.copy_text(_) { can_share returned true }

    shelf.refresh()
    kept = shelf.find(id) else return
    if not can_share(kept) { return }
    link = "{window.origin}/#{links.fragment_of(kept.design)}"
    if await Copier.copy_text(link) is :copied {
      @shown = none
      notices.show("The link is copied.", kind: :success)
    } else {
      @shown = link
    }
  }

  <button disabled={not @is_ready} aria-describedby="why-no-link" on.click={copy_link()}>
    <Icon name={icons.link}/>"Copy link"
  </button>
  if not @is_ready {
    <small id="why-no-link">"Win this map first, to show that it can be done."</small>
  }
  if @shown is some(link) {
    <label>
      "This browser wouldn't copy the link, so here it is"
      <input readonly autofocus value={link} on.mount={element.select()}/>
    </label>
  }
}
