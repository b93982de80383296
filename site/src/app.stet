import widgets/toasts
import widgets/tooltips
import ./session
import ./stage { Stage }
import ./toolbar { Toolbar }

view Page() {
  <main class="light">
    <header>
      <h1>"Paths the Rhinos Made"</h1>
      <p id="day">"Day {session.current.day()}"</p>
    </header>
    <div class="board"><Stage/><Toolbar/></div>
    <toasts.ToastList/>
    <tooltips.Tooltips/>
  </main>
}
