import icons { Icon }
import widgets/dialog
import widgets/toasts
import widgets/tooltips
import ./challenge_panel { ChallengePanel }
import ./clock { ClockBar }
import ./commands
import ./guide { FieldGuide }
import ./maker_panel { MakerPanel }
import ./my_maps { MyMaps }
import ./notes { FieldNotes }
import ./notices
import ./rules/game { Game }
import ./saves
import ./screen
import ./session
import ./sharing { BrowserCopier, Copier }
import ./shelf
import ./stage { Stage }
import ./toolbar { Toolbar }

with Copier = BrowserCopier {}

// A fresh game takes away all the wear. The page makes one only for a map that has no save to read,
// or once the player has agreed to start over.
claim never uses Game.new except [saves.stored_game, session.start_over]
claim before session.start_over() { dialog.confirm returned true }

// Nothing else that's done to a game takes away a polished stump, so that needs a yes too.
claim before Game.give_up(_, _) { dialog.confirm returned true }

// So does deleting a map of the player's own, making a new version of one, and dropping a game or a
// best day.
claim before shelf.remove(_) { dialog.confirm returned true }
claim before shelf.remake(_, _) { dialog.confirm returned true }
claim before saves.forget(_) { dialog.confirm returned true }

// Every message goes by way of the one function that makes sure it can be seen.
claim never uses toasts.show except [notices.show]
claim never uses toasts.show_with_button

view Page() {
  <main class="light" on.keydown={commands.handle_key(event)}>
    <header>
      <h1>"Paths the Rhinos Made"</h1>
      if not screen.is_making { <ClockBar/> }
      <div class="doors">
        <button class="ghost" aria-label="My maps" on.click={my_maps.open()}>
          <Icon name={icons.map}/><span class="roomy-only">"My maps"</span>
        </button>
        <button class="ghost" aria-label="Field guide" on.click={screen.set_guide(true)}>
          <Icon name={icons.book_open}/><span class="wide-only">"Field guide"</span>
        </button>
      </div>
    </header>
    <div class="board"><Stage/><Toolbar/></div>
    <aside>
      if screen.is_making { <MakerPanel/> } else { <ChallengePanel/><FieldNotes/> }
    </aside>
    if screen.shows_guide { <FieldGuide on.close={screen.set_guide(false)}/> }
    if screen.shows_maps { <MyMaps/> }
    <dialog.ConfirmDialog/>
    <toasts.ToastList/>
    <tooltips.Tooltips/>
  </main>
}
