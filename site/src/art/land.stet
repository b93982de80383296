// Paints the grass and the hills, which stay as they are during play. Only the maker changes hills.
import browser
import random { Rng }
import ../rules/grid { Cell }
import ../rules/layout { Hill }
import ../rules/terrain { tall_grass, tallest_grass }
import ./brush { Brush }
import ./map { Point }

pub fn paint(brush: Brush, hills: [Hill]) {
  var luck = random.new(3)
  brush.fill("#d3c56f", () => brush.pen.rect(0, 0, map.width, map.height))
  for cell in grid.cells {
    brush.glow("128 158 74", 0.36 * lushness(cell), map.centers[cell], 38.0)
  }

  for cell in grid.cells {
    paint_tufts(brush, map.centers[cell], lushness(cell), edit luck)
  }

  paint_hills(brush, hills)
}

pub fn paint_hills(brush: Brush, hills: [Hill]) {
  rocks = Set.of(hills.flat_map(hill => grid.within(hill.center, hill.radius)))
  shadow = Point { x: 1.0, y: 2.5 }.turned_if(brush.is_turned)
  brush.at(shadow, () => paint_footing(brush, "#4a422655", rocks))
  paint_footing(brush, "#9c8f79", rocks)
  for hill in hills {
    brush.stand(map.centers[hill.center], () => paint_mound(brush, hill))
  }

  // Small boulders go around the foot.
  for cell in rocks {
    if grid.neighbors(cell).all(next => rocks.has(next)) { continue }
    spot = map.centers[cell] + map.scattered(cell, 2.5)
    brush.stand(spot, size: 0.36 + 0.07 * F64(cell * cell % 5), () => {
      brush.at(Point { y: 7.0 }, () => paint_boulder(brush))
    })
  }

  for hill in hills {
    brush.stand(map.centers[hill.center], () => paint_rocks(brush, hill))
  }
}

// Covers these cells, up to any edge of the map that they're on. It joins two only if they touch,
// so grass shows just where an animal could pass.
pub fn paint_footing(brush: Brush, color: Str, cells: Set<Cell>) {
  brush.stroke(color, map.pace - 1.0, () => {
    for cell in cells {
      from = map.centers[cell]
      later = grid.neighbors(cell).filter(next => next > cell and cells.has(next))
      var ends = later.map(next => map.centers[next])
      if grid.border.has(cell) { ends.push(map.nearest_on_edge(from)) }
      for to in ends {
        brush.pen.move_to(from.x, from.y)
        brush.pen.line_to(to.x, to.y)
      }
    }
  })
}

// The grass is painted as tall as the animals find it.
fn lushness(cell: Cell) -> F64 { F64(tall_grass[cell]) / F64(tallest_grass) }

fn paint_tufts(brush: Brush, center: Point, lush: F64, edit luck: Rng) {
  for _ in 0..3 {
    if not luck.chance(0.16 + 0.7 * lush * lush) { continue }
    color = if luck.chance(0.3) {
      "#eee5a0b0"
    } else if lush > 0.4 {
      "#66843c90"
    } else {
      "#9a9a4a90"
    }

    has_flower = luck.chance(0.05)
    spot = center + map.around(luck.float(), 14.0 * luck.float().sqrt())
    size = 0.5 + 0.6 * lush + 0.3 * luck.float()
    brush.stand(spot, size: size, () => {
      brush.curve(color, 1.0, "M-1 0Q-2 -4 -4 -6M0 0Q0 -5 1 -8M1 0Q2 -3 5 -5")
      if has_flower { brush.oval("#fffbe8", 1.0, -8.0, 1.7, 1.7) }
    })
  }
}

fn reach_of(hill: Hill) -> F64 { (F64(hill.radius) + 0.4) * map.row_height }

fn paint_mound(brush: Brush, hill: Hill) {
  reach = reach_of(hill)
  for level, color in ["#b3a587", "#c8ba98"] {
    radius = reach * (0.78 - 0.22 * F64(level))
    y = -reach * 0.07 * F64(level + 1)
    brush.blob("#5e552c55", 1.0, y + 3.0, radius * 1.04, radius * 0.93, hill.center + level)
    brush.blob(color, 0.0, y - 1.0, radius * 1.04, radius * 0.93, hill.center + level)
  }
}

// The boulders are biggest at the summit, and are painted from the back to the front.
fn paint_rocks(brush: Brush, hill: Hill) {
  reach = reach_of(hill)
  count = 2 + 4 * hill.radius
  spots = List.filled_by(count, i => {
    map.scattered(i + hill.center, reach * 0.78 * F64(i) / F64(count))
  })

  for spot in spots.sorted_by(it => it.y.to_int_clamped()) {
    size = (0.6 + reach / 60.0) * (1.0 - spot.length() / reach)
    brush.at(spot, size: size, () => paint_boulder(brush))
  }
}

fn paint_boulder(brush: Brush) {
  brush.oval("#3c341e44", 4.0, 4.0, 18.0, 6.0)
  brush.shape("#8b8078", "M-15 3Q-18 -8 -9 -17Q1 -23 10 -16Q18 -7 15 3Q0 9 -15 3Z")
  brush.shape("#aea297", "M-15 1Q-17 -8 -9 -17Q1 -23 8 -17Q8 -6 2 1Q-7 5 -15 1Z")
  brush.shape("#cbc0b2", "M-12 -9Q-7 -19 3 -18Q0 -11 -12 -9Z")
  brush.curve("#6f655e", 0.7, "M8 -13L5 -5L7 2")
}
