import ./session
import ./stage { Stage }

view Page() {
  <main>
    <h1>"Paths the Rhinos Made"</h1>
    <p id="day">"Day {session.current.day()}"</p>
    <Stage/>
  </main>
}
