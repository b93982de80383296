// The game that's being played, and the clock that drives it.
import ./art/figures { Figure }
import ./rules/game { Game, Move }

const ticks_per_second = 20.0

pub var current = Game(:open)
pub var cast: List<Figure> = []

// The real time for which the savanna has been running.
pub var seconds = 0.0

pub live shapes = @current.survey()

pub fn play(move: Move) { @current.play(move) }

task keep_time {
  var last_frame = await Window.next_frame()
  var ticks_due = 0.0
  loop {
    now = await Window.next_frame()

    // A hidden tab gets no frames, so a long gap counts as a short one.
    elapsed = min(now - last_frame, 250.0) / 1000.0
    last_frame = now
    @seconds += elapsed
    ticks_due += elapsed * ticks_per_second
    while ticks_due >= 1.0 {
      ticks_due -= 1.0
      @current.tick()
    }

    figures.follow(edit @cast, @current.savanna.animals, @shapes.trails, elapsed)
  }
}
