import widgets/dialog
import widgets/toasts
import widgets/tooltips
import ./clock { ClockBar }
import ./goal { Goal }
import ./notes { FieldNotes }
import ./stage { Stage }
import ./toolbar { Toolbar }

view Page() {
  <main class="light">
    <header>
      <h1>"Paths the Rhinos Made"</h1>
      <ClockBar/>
    </header>
    <div class="board"><Stage/><Toolbar/></div>
    <aside><Goal/><FieldNotes/></aside>
    <dialog.ConfirmDialog/>
    <toasts.ToastList/>
    <tooltips.Tooltips/>
  </main>
}
