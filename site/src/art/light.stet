// The evening light, which marks the turn of each day.
import browser
import math { pi }
import ../rules/savanna { ticks_per_day }
import ./brush { Brush }
import ./map

const dusk_ticks = 110

// Rises from 0 to 1 late in the day, and is back to 0 by dawn.
fn dusk_at(ticks: Int) -> F64 {
  into_dusk = max(ticks % ticks_per_day - (ticks_per_day - dusk_ticks), 0)
  (pi * F64(into_dusk) / F64(dusk_ticks)).sin().powi(2)
}

expect dusk_at(0) == 0.0 and dusk_at(150) == 0.0 and dusk_at(245) == 1.0 and dusk_at(299) < 0.01

pub fn paint(brush: Brush, ticks: Int) {
  if dusk_at(ticks) == 0.0 { return }
  sky = brush.pen.create_linear_gradient(0, 0, map.width, map.height)
  sky.add_color_stop(0, "#33206e")
  sky.add_color_stop(1, "#ff6a1e")
  brush.pen.fill_style = sky
  brush.faded(0.18 * dusk_at(ticks), () => brush.pen.fill_rect(0, 0, map.width, map.height))
}
