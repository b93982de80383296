// Where each cell lies in the picture.
import math { tau }
import extra/perlin
import ../rules/grid { Cell }

pub data Point { x: F64 = 0.0, y: F64 = 0.0 }
pub Point is vector

pub fn Point.length(self) -> F64 { (@x * @x + @y * @y).sqrt() }
pub fn Point.toward(self, other: Point, share: F64) -> Point { self + (other - self) * share }

// Converts between the map and the screen, in either direction.
pub fn Point.turned_if(self, is_turned: Bool) -> Point {
  if is_turned { Point { x: @y, y: @x } } else { self }
}

// The point that's this share of a full turn around the origin.
pub fn around(turns: F64, radius: F64) -> Point {
  Point { x: (turns * tau).cos(), y: (turns * tau).sin() } * radius
}

// The golden angle, as a share of a full turn. Things that are each this much further round, like
// the seeds of a sunflower, never line up, so they look scattered and yet keep their places.
pub const golden_turn = 0.382

// Where to put one of many things around the origin, by its number.
pub fn scattered(index: Int, radius: F64) -> Point { around(F64(index) * golden_turn, radius) }

pub const pace = 24.0
pub const row_height = 21.0
pub const width = 1020.0
pub const height = 640.0

pub const centers: List<Point> = grid.cells.map(cell => center_of(cell))

// The grid is gently warped, so that a straight run of cells doesn't look ruled.
fn center_of(cell: Cell) -> Point {
  row = grid.row_of(cell)
  x = (F64(grid.column_of(cell)) + (if row % 2 == 0 { 0.5 } else { 1.0 })) * pace
  y = (F64(row) + 0.75) * row_height
  Point { x: x + warp(x, y, 1), y: y + warp(x, y, 2) }
}

fn warp(x: F64, y: F64, seed: u64) -> F64 {
  7.0 * perlin.Noise { grid_spacing: 150.0, seed }.sample(x, y)
}

pub fn holds(point: Point) -> Bool { 0.0 <= point.x <= width and 0.0 <= point.y <= height }

pub fn nearest_on_edge(point: Point) -> Point {
  Point { x, y } = point
  feet = [Point { y }, Point { x }, Point { x: width, y }, Point { x, y: height }]
  feet.min_by(foot => (foot - point).length()) else panic("there are four")
}

// It's none for a point that's off the map.
pub fn cell_at(point: Point) -> Cell? {
  if not holds(point) { return none }
  var nearest = Cell(0)
  for cell in grid.cells {
    if (centers[cell] - point).length() < (centers[nearest] - point).length() { nearest = cell }
  }

  nearest
}

// Points along a straight line, about a quarter of a pace apart.
pub fn points_between(from: Point, to: Point) -> List<Point> {
  count = ((to - from).length() / (pace / 4.0)).to_int_clamped()
  List.filled_by(count, step => from.toward(to, F64(step + 1) / F64(count + 1)))
}
