// The passing of time, and the bar that shows the day and sets the speed.
import icons { Icon }
import ./banner
import ./other_tabs
import ./rules/savanna { ticks_per_day, ticks_per_second }
import ./screen
import ./session

const speeds = [1, 4, 12]

pub var speed = 1
var is_paused = false

// The time that has passed on the savanna, which runs faster at a higher speed.
pub var seconds = 0.0

live is_running = not @is_paused and not screen.hides_game

pub fn toggle_pause() { @is_paused = not @is_paused }
pub fn choose_next_speed() { set_speed(speeds.first_where(it => it > @speed) else 1) }

fn set_speed(chosen: Int) {
  @speed = chosen
  @is_paused = false
}

task keep_time {
  var last_frame = await Window.next_frame()
  var ticks_due = 0.0
  loop {
    now = await Window.next_frame()

    // A hidden tab gets no frames, so a long gap counts as a short one.
    elapsed = if @is_running { min(now - last_frame, 250.0) / 1000.0 * F64(@speed) } else { 0.0 }
    last_frame = now
    @seconds += elapsed
    ticks_due += elapsed * ticks_per_second
    while ticks_due >= 1.0 {
      ticks_due -= 1.0
      pass_tick()
    }
  }
}

// The game is saved at dawn. It's saved at a stump's first rub too, before that's shown, so that
// every tab knows to ask about the stump.
fn pass_tick() {
  (was_won, was_polished) = (session.is_won, session.current.polished_cells())
  session.tick()
  is_first_rub = session.current.polished_cells() != was_polished
  if not session.current.savanna.is_dawn() and not is_first_rub { return }
  other_tabs.catch_up()
  session.save()
  banner.put_up_if_just_won(session.current, was_won)
}

pub view ClockBar() {
  live sun_angle = 180 * (session.current.savanna.ticks % ticks_per_day) / ticks_per_day

  <div class="row">
    <svg viewBox="0 0 44 24" width="44" aria-hidden="true">
      <path d="M5 22A17 17 0 0 1 39 22" fill="none" stroke="#b79f68" stroke-dasharray="2 3"/>
      <circle cx="5" cy="22" r="4.5" fill="#e8961e" transform="rotate({@sun_angle} 22 22)"/>
      <path d="M0 23H44" stroke="#6b4a26" stroke-width="2"/>
    </svg>
    <b id="day" style.min-width="3.6em">"Day {session.current.day()}"</b>
    <div class="segmented" role="group" aria-label="Speed">
      <button aria-label="Pause" aria-pressed={@is_paused} on.click={toggle_pause()}>
        <Icon name={icons.pause}/>
      </button>
      for choice in speeds {
        <button aria-pressed={@speed == choice and not @is_paused} on.click={set_speed(choice)}>
          "{choice}×"
        </button>
      }
    </div>
  </div>
}
