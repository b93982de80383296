// The day, and the buttons that set how fast it passes.
import icons { Icon }
import ./rules/savanna { ticks_per_day }
import ./session

pub view ClockBar() {
  live sun_angle = 180 * (session.current.savanna.ticks % ticks_per_day) / ticks_per_day

  <div class="row">
    <svg viewBox="0 0 44 24" width="44" aria-hidden="true">
      <path d="M5 22A17 17 0 0 1 39 22" fill="none" stroke="#b79f68" stroke-dasharray="2 3"/>
      <circle cx="5" cy="22" r="4.5" fill="#e8961e" transform="rotate({@sun_angle} 22 22)"/>
      <path d="M0 23H44" stroke="#6b4a26" stroke-width="2"/>
    </svg>
    <b id="day" style.min-width="3.6em">"Day {session.current.day()}"</b>
    <div class="segmented" role="group" aria-label="Speed">
      <button aria-label="Pause" aria-pressed={session.is_paused} on.click={session.toggle_pause()}>
        <Icon name={icons.pause}/>
      </button>
      for speed in session.speeds {
        <button
          aria-pressed={session.speed == speed and not session.is_paused}
          on.click={session.set_speed(speed)}
        >
          "{speed}×"
        </button>
      }
    </div>
  </div>
}
