// Paints the animals. Each is drawn facing right, with its origin on the ground beneath it.
import browser
import ./brush { Brush }
import ./figures { Body, Figure }
import ./map { Point }

const hide = "#9a9ba3"
const dark_hide = "#6f7079"
const outline = "#4a4850"
const ivory = "#f6ecd4"

pub fn paint(brush: Brush, figure: Figure, body: Body, seconds: F64) {
  // A figure narrows a little as it turns around, but never to a sliver.
  brush.pen.scale((0.7 + 0.3 * body.facing.abs()).copysign(body.facing), 1.0)
  match figure.species {
    :rhino => paint_rhino(brush, figure, body, seconds)
    :warthog => paint_warthog(brush, body)
    :guineafowl => paint_guineafowl(brush, body, seconds)
  }
}

fn paint_rhino(brush: Brush, figure: Figure, body: Body, seconds: F64) {
  kneel = if figure.pastime == :wallow or figure.pastime == :shade {
    figure.settled * 7.0
  } else {
    0.0
  }

  rub = if figure.pastime == :stump { figure.settled * (seconds * 9.0).sin() } else { 0.0 }
  stoop = if figure.pastime == :waterhole or figure.pastime is none { figure.settled } else { 0.0 }
  swing = (body.walked * 0.2).sin() * body.stride

  brush.oval("#32281440", 2.0, 0.0, 24.0, 5.0)
  paint_legs(brush, dark_hide, 5.5, [-9.0, 10.0], 10.0 - kneel, -4.0 * swing)
  paint_legs(brush, outline, 7.4, [-13.0, 6.0], 10.0 - kneel, 4.0 * swing)
  paint_legs(brush, "#888991", 6.0, [-13.0, 6.0], 10.0 - kneel, 4.0 * swing)
  brush.at(Point { x: rub, y: kneel - 1.0 - swing.abs() }, () => {
    brush.pen.rotate(rub * 0.07)
    paint_rhino_body(brush, figure.mud)
    brush.at(Point { x: 12.0, y: -18.0 + 4.0 * stoop }, () => {
      brush.pen.rotate(0.1 + 0.05 * swing + stoop * (0.4 + 0.04 * (seconds * 5.0).sin()))
      paint_rhino_head(brush, kneel > 5.0)
    })
  })
}

// Draws one side's legs, whose feet swing in opposite directions.
fn paint_legs(brush: Brush, color: Str, width: F64, hips: [F64], height: F64, swing: F64) {
  for index, x in hips {
    brush.line(color, width, x, -height, if index == 0 { x + swing } else { x - swing }, -2.0)
  }
}

fn paint_rhino_body(brush: Brush, mud: F64) {
  barrel = "M-20 -14Q-21 -26 -10 -26Q-4 -24 2 -26Q9 -29 14 -22L15 -11Q10 -6 -2 -6Q-18 -5 -20 -14Z"
  brush.curve(outline, 1.5, "M-19 -20Q-23 -17 -22 -10")
  brush.curve(outline, 1.5, barrel)
  brush.shape(hide, barrel)
  brush.shape("#888991", "M-20 -14Q-4 -8 15 -14L15 -11Q10 -6 -2 -6Q-18 -5 -20 -14Z")
  brush.curve("#bfc0c6", 2.0, "M-16 -22Q-13 -24.5 -8 -23.5M2 -23.5Q6 -25.5 9 -24")
  brush.curve(dark_hide, 0.9, "M-9 -21Q-6 -15 -9 -9M4 -22Q0 -15 3 -9")
  brush.shape(
    "rgb(96 62 36 / {(0.9 * mud).to_fixed(2)})",
    "M-20 -14Q-20 -22 -15 -21Q-12 -15 -8 -20Q-4 -25 -1 -18Q3 -14 6 -19Q11 -21 15 -11Q10 -6 -2 -6Q-18 -5 -20 -14Z",
  )
}

fn paint_rhino_head(brush: Brush, is_dozing: Bool) {
  head = "M-2 -6Q4 -7 8 -2Q12 1 16 2Q19 6 17 9Q13 11 7 9Q0 9 -3 4Z"
  horns = "M12 2Q17 -2 18.5 -12Q21 -2 17.5 4ZM7.5 -1L11 -6.5L12 1.5Z"
  ears = "M0 -4Q-5 -9 -2 -13Q3 -11 3 -5Z"
  for part in [horns, ears, head] { brush.curve(outline, 1.4, part) }
  brush.shape(ivory, horns)
  for part in [ears, head] { brush.shape("#a7a8af", part) }
  brush.curve("#c79c98", 1.3, "M0.4 -6.5L-1 -10")
  if is_dozing {
    brush.curve("#2c2a30", 0.8, "M5 2.5Q6.5 4 8 2.5")
  } else {
    brush.oval("#2c2a30", 6.5, 2.5, 1.1, 1.1)
  }
}

// A warthog trots with its tail straight up.
fn paint_warthog(brush: Brush, body: Body) {
  swing = 2.5 * (body.walked * 0.4).sin() * body.stride
  brush.oval("#32281440", 1.0, 0.0, 12.0, 3.0)
  paint_legs(brush, "#3f2f28", 1.8, [-4.0, 5.0], 7.0, -swing)
  paint_legs(brush, "#59443a", 2.0, [-6.0, 3.0], 7.0, swing)
  brush.line("#3f2f28", 1.1, -8.5, -10.0, -11.0, -5.0 - 14.0 * body.stride)
  brush.oval("#6b5446", -1.0, -9.0, 8.5, 4.6)
  brush.shape("#775f4f", "M4 -13L6 -16L8 -13L15 -7L14 -4L5 -6Z")
  brush.curve("#33241e", 2.0, "M-4 -13.4Q1 -15 5 -13.5")
  brush.curve(ivory, 1.2, "M11.5 -5.5Q15.5 -7 14.5 -11")
  brush.oval("#1d1512", 8.5, -10.5, 0.8, 0.8)
}

// A guineafowl bobs as it runs, and pecks when it stops.
fn paint_guineafowl(brush: Brush, body: Body, seconds: F64) {
  swing = (body.walked * 0.6).sin() * body.stride
  peck = max((seconds * 4.0 + body.spot.x).sin(), 0.0) * (1.0 - body.stride)
  head = Point { x: 6.0 + swing + 2.0 * peck, y: -14.0 + 10.0 * peck }
  brush.oval("#32281440", 0.0, 0.0, 7.0, 2.0)
  paint_legs(brush, "#3a3030", 0.9, [-1.0, 1.0], 5.0, 2.0 * swing)
  brush.line("#4aa3d8", 1.8, 3.5, -8.0, head.x, head.y)
  brush.oval("#30364d", -1.0, -7.5, 6.2, 4.4)
  brush.curve("#fff", 0.9, "M-5 -7h.1M-3 -9.5h.1M-2 -6h.1M0 -9h.1M1 -5.5h.1M3 -8h.1")
  brush.oval("#d6ecf7", head.x, head.y, 1.9, 1.6)
  brush.oval("#d8402c", head.x, head.y - 1.8, 0.9, 1.2)
}

pub fn paint_nesting_ostrich(brush: Brush, seconds: F64) {
  brush.blob("#8f7440", 0.0, 0.0, 27.0, 11.0, 1)
  brush.blob("#c2a565", 0.0, -1.0, 22.0, 8.0, 2)
  for x in [12.0, 18.0, -16.0] { brush.oval(ivory, x, -1.0, 3.6, 4.4) }
  brush.shape("#e9e0d2", "M-12 -13Q-22 -22 -25 -13Q-22 -6 -12 -6Z")
  brush.oval("#6d5c52", -2.0, -8.0, 14.0, 9.0)
  brush.curve("#a3928a", 1.2, "M-11 -8Q-4 -1 4 -8M-9 -11Q-4 -6 2 -11")
  brush.at(Point { x: 9.0, y: -10.0 }, () => {
    brush.pen.rotate(0.1 * seconds.sin())
    brush.curve("#d9b5a5", 3.4, "M0 0Q7 -5 4 -15Q2 -22 4 -27")
    brush.shape("#e08f5a", "M7 -30L14 -27L7 -26Z")
    brush.oval("#d9b5a5", 5.0, -28.0, 3.8, 3.0)
    brush.oval("#1d1512", 6.0, -29.0, 1.0, 1.0)
  })
}
