// Paints the pieces, each about its own origin. A piece has a bed, which lies flat under the
// trails, and most have a part that stands up among the animals.
import browser
import ../rules/pieces { Piece, mirror_polish }
import ./brush { Brush }
import ./map { Point }

pub fn paint_bed(brush: Brush, piece: Piece) {
  match piece.kind {
    :waterhole => {
      brush.blob("#e9d9a0", 0.0, 0.0, 44.0, 33.0, piece.cell)
      brush.blob("#a8946a", 0.0, -1.0, 37.0, 27.0, piece.cell)
    }
    :wallow => {
      brush.blob("#97804f", 0.0, 0.0, 39.0, 28.0, piece.cell)
      for splash in 0..9 {
        at = map.scattered(splash, 40.0 + F64(splash % 3) * 3.0)
        brush.oval("#7a5b3a", at.x, at.y * 0.74, 2.6, 1.7)
      }
    }
    :stump => brush.blob("#c9b473", 0.0, 1.0, 24.0, 14.0, piece.cell)
    :shade => brush.blob("#9fb05c", 0.0, 2.0, 34.0, 18.0, piece.cell)
    :thicket => brush.blob("#55582c66", 1.0, 2.0, 34.0, 30.0, piece.cell)
  }
}

// Water, mud and shadow lie over the trails, but thinly, so that a trail through them still shows.
pub fn paint_wash(brush: Brush, piece: Piece, seconds: F64) {
  match piece.kind {
    :waterhole => paint_water(brush, piece.cell, seconds)
    :wallow => paint_mud(brush, piece.cell, seconds)
    :shade => brush.blob("#22351f55", 3.0, 3.0, 45.0, 21.0, piece.cell + 1)
    :stump | :thicket => {}
  }
}

pub fn paint_upright(brush: Brush, piece: Piece, seconds: F64) {
  match piece.kind {
    :waterhole => {
      brush.at(Point { x: -22.0, y: -17.0 }, () => paint_reeds(brush))
      brush.at(Point { x: -12.0, y: -22.0 }, size: 0.75, () => paint_reeds(brush))
    }
    :wallow => {}
    :stump => paint_stump(brush, F64(piece.polish) / F64(mirror_polish), seconds)
    :shade => paint_acacia(brush, seconds)
    :thicket => paint_thicket(brush, piece.cell)
  }
}

pub fn paint_whole(brush: Brush, piece: Piece) {
  paint_bed(brush, piece)
  paint_wash(brush, piece, 0.0)
  paint_upright(brush, piece, 0.0)
}

fn paint_water(brush: Brush, seed: Int, seconds: F64) {
  brush.blob("#4fb4cfc8", 0.0, 0.0, 35.0, 25.0, seed)
  brush.blob("#2386b866", 1.0, 1.0, 25.0, 16.0, seed)
  for glint in 0..3 {
    sway = (seconds * 0.9 + F64(glint) * 2.1).sin()
    at = Point { x: F64(glint * 11 - 15) + 3.0 * sway, y: F64(glint * 17 % 24 - 9) }
    brush.faded(0.5 + 0.3 * sway, () => brush.line("#fff", 1.3, at.x, at.y, at.x + 8.0, at.y))
  }
}

fn paint_mud(brush: Brush, seed: Int, seconds: F64) {
  brush.blob("#553620b8", 0.0, 0.0, 33.0, 23.0, seed)
  brush.blob("#3d251566", 1.0, 1.0, 22.0, 14.0, seed + 2)
  brush.curve("#c9a98088", 1.3, "M-22 -6Q-17 -14 -6 -15M10 14Q19 12 23 5")
  for bubble in 0..3 {
    swell = 3.0 * (seconds * 0.35 + F64(bubble) * 0.37).floor_mod(1.0)
    at = map.scattered(bubble, 12.0)
    brush.oval("#94704c", at.x, at.y * 0.7, swell, swell * 0.7)
  }
}

// Polish rubs the bark away, and then brings up a shine on the wood beneath.
fn paint_stump(brush: Brush, shine: F64, seconds: F64) {
  trunk = "M-14 3Q-9 -2 -9 -10L-9 -24L9 -24L9 -10Q9 -2 15 3Q8 5 5 3Q0 8 -4 4Q-9 5 -14 3Z"
  brush.oval("#3c341e44", 4.0, 4.0, 17.0, 5.0)
  brush.shape("#8f3f1a", trunk)
  brush.oval("#e39a55", 0.0, -24.0, 9.0, 4.0)
  brush.faded(1.0 - shine, () => {
    brush.shape("#6d5d4b", trunk)
    brush.curve("#43372b", 1.1, "M-6 -19L-5 -9L-8 0M-1 -18L0 -11M1 -7L0 2M5 -19L4 -12L7 -2")
    brush.oval("#cdb78e", 0.0, -24.0, 9.0, 4.0)
    brush.shape("#6d5d4b", "M-9 -23L-8 -32L-5 -27L-3 -30L-1 -27Q-7 -27 -9 -23Z")
  })

  brush.curve("#7a4a2588", 0.7, "M-5 -24A5 2 0 1 0 0 -26M-1 -24H1")
  brush.faded(shine * shine, () => {
    brush.curve("#f7b97e", 6.0, "M-4 -17L-4 -3")
    brush.curve("#ffffff", 2.4, "M-4.5 -18L-4.5 -5")
    brush.curve("#c8ebff", 1.3, "M6.5 -19L6.5 -7")
  })

  if shine == 1.0 {
    paint_sparkle(brush, Point { x: -7.0, y: -23.0 }, 1.0 + 0.3 * (seconds * 2.5).sin())
    paint_sparkle(brush, Point { x: 9.0, y: -11.0 }, 0.6 + 0.25 * (seconds * 2.5).cos())
  }
}

fn paint_sparkle(brush: Brush, at: Point, size: F64) {
  brush.at(
    at,
    size: size,
    () => brush.shape("#fff", "M0 -9Q1 -1 9 0Q1 1 0 9Q-1 1 -9 0Q-1 -1 0 -9Z"),
  )
}

fn paint_reeds(brush: Brush) {
  brush.curve("#4c7a3a", 1.3, "M-2 0Q-3 -7 -7 -11M0 0L-1 -16M2 0Q3 -8 5 -13M3 0Q6 -5 9 -6")
  brush.curve("#6b4424", 2.6, "M-1 -14L-1.2 -18M5 -12L6 -15")
}

// Whether a point, measured from the foot of a shade tree, is among its leaves.
pub fn is_in_crown(point: Point) -> Bool { point.x.abs() <= 42.0 and -64.0 <= point.y <= -30.0 }

// The crown is a little see-through, so that it can't hide a trail that passes behind it.
fn paint_acacia(brush: Brush, seconds: F64) {
  brush.curve("#5b4330", 5.0, "M0 0Q2 -12 0 -22")
  brush.curve("#5b4330", 2.6, "M0 -21Q-8 -33 -24 -42M0 -21Q8 -33 24 -43M-5 -28Q-2 -38 1 -48")
  sway = (seconds * 0.8).sin()
  brush.faded(0.88, () => {
    for index, (x, y, radius) in [(-23.0, -45.0, 23.0), (23.0, -46.0, 24.0), (0.0, -55.0, 31.0)] {
      brush.blob("#35602f", x + sway, y, radius, 8.5, index)
      brush.blob("#568a3c", x + sway - 1.0, y - 3.0, radius * 0.9, 6.5, index + 3)
      brush.blob("#80ab4d", x + sway - 4.0, y - 5.5, radius * 0.55, 3.2, index + 5)
    }
  })
}

// A bush for each of the seven cells that a thicket blocks, from the back to the front.
const bushes = [(-10, -15), (10, -15), (-20, 2), (20, 2), (0, 3), (-10, 20), (10, 20)]
const turned_bushes = [(0, -16), (-17, -6), (17, -6), (0, 4), (-17, 14), (17, 14), (0, 24)]

fn paint_thicket(brush: Brush, seed: Int) {
  spots = if brush.is_turned { turned_bushes } else { bushes }
  for index, (x, y) in spots {
    size = 0.9 + 0.1 * F64((seed + index) % 3)
    brush.at(Point { x: F64(x), y: F64(y) }, size: size, () => paint_bush(brush))
  }
}

pub fn paint_bush(brush: Brush) {
  brush.shape(
    "#3b4a30",
    "M-12 4L-15 -2L-11 -4L-13 -11L-7 -10L-5 -17L0 -13L5 -17L7 -10L13 -11L11 -4L15 -1L11 5Q0 9 -12 4Z",
  )
  brush.shape("#5d7048", "M-10 -2L-9 -8L-5 -8L-4 -13L0 -10L4 -13L5 -7L9 -7L6 -2Q-2 2 -10 -2Z")
  brush.curve("#efe8cf", 0.7, "M-6 -4L-11 -8M-1 -7L-2 -14M4 -4L10 -9M5 2L11 1M-5 2L-10 2")
  brush.oval("#d9563a", 1.0, -2.0, 1.3, 1.3)
}
