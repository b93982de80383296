// Paints the marks that are for the player, and aren't part of the savanna.
import browser
import math { tau }
import ../rules/challenges { nest_cell, nest_radius }
import ../rules/grid { Cell }
import ../rules/layout { Hill }
import ../rules/maps
import ../rules/pieces { Piece }
import ../rules/survey { Survey }
import ../rules/trails { Trails }
import ./beasts
import ./brush { Brush }
import ./figures { Body, Figure }
import ./land
import ./map
import ./roads
import ./scenery

// What shows under the pointer: a piece or a hill that would go there, one that's there already, or
// a dot.
pub type Preview =
  | ghost(piece: Piece, is_allowed: Bool)
  | outline(cell: Cell, is_allowed: Bool)
  | ghost_hill(hill: Hill, is_allowed: Bool)
  | hill_outline(hill: Hill)
  | spot(cell: Cell)

const chalk = "#fffbea"

pub fn paint_preview(brush: Brush, preview: Preview) {
  match preview {
    :ghost(piece, is_allowed) => {
      brush.stand(map.centers[piece.cell], () => {
        brush.faded(if is_allowed { 0.75 } else { 0.3 }, () => scenery.paint_whole(brush, piece))
      })

      paint_circle(brush, piece.cell, 42.0, color_for(is_allowed))
    }
    :outline(cell, is_allowed) => paint_circle(brush, cell, 42.0, color_for(is_allowed))
    :ghost_hill(hill, is_allowed) => {
      brush.faded(if is_allowed { 0.75 } else { 0.3 }, () => land.paint_hills(brush, [hill]))
      paint_circle(brush, hill.center, girth_of(hill), color_for(is_allowed))
    }
    :hill_outline(hill) => paint_circle(brush, hill.center, girth_of(hill), chalk)
    :spot(cell) => paint_circle(brush, cell, 7.0, chalk)
  }
}

fn girth_of(hill: Hill) -> F64 { (F64(hill.radius) + 0.75) * map.pace }

fn color_for(is_allowed: Bool) -> Str {
  if is_allowed { chalk } else { "#b3261e" }
}

fn paint_circle(brush: Brush, cell: Cell, radius: F64, color: Str) {
  brush.stand(map.centers[cell], () => {
    brush.pen.set_line_dash([5, 6])
    brush.stroke(color, 2.0, () => brush.pen.arc(0, 0, radius, 0, tau))
  })
}

// Shows a small rhino in a ring at each starting place.
pub fn paint_starts(brush: Brush) {
  body = Body { spot: map.Point {} }
  for cell in maps.herd {
    brush.stand(map.centers[cell], () => {
      brush.oval("{chalk}b0", 0.0, 0.0, 20.0, 20.0)
      brush.stroke("#7a3c16", 1.5, () => brush.pen.arc(0, 0, 20, 0, tau))
      brush.at(map.Point { x: -3.0, y: 9.0 }, size: 0.6, () => {
        beasts.paint(brush, Figure { species: :rhino, body, young: [] }, body, 0.0)
      })
    })
  }
}

// Dots the way that an animal means to go.
pub fn paint_route(brush: Brush, steps: [Cell], trails: Trails) {
  for cell in steps {
    spot = roads.spot_of(trails, cell)
    brush.oval("#4a2a14", spot.x, spot.y, 3.6, 3.6)
    brush.oval(chalk, spot.x, spot.y, 2.6, 2.6)
  }
}

// Wildflowers come up inside each loop, so that the player can see that it has closed.
pub fn paint_loops(brush: Brush, survey: Survey, blocked: [Bool]) {
  for inside in survey.loops {
    for cell in inside.filter(it => not blocked[it]) {
      color = ["#d4509a", "#8f5fd0", "#f59ac0"][cell * cell % 7 % 3]
      brush.stand(map.centers[cell] + map.scattered(cell, 5.0), () => {
        brush.curve(color, 2.6, "M0 -2.2V2.2M-2.2 0H2.2")
        brush.oval("#ffe680", 0.0, 0.0, 1.1, 1.1)
      })
    }
  }
}

// Circles each junction, and says how many ways it has.
pub fn paint_junctions(brush: Brush, survey: Survey) {
  size = if brush.is_small { 1.6 } else { 1.0 }
  for junction in survey.junctions {
    brush.stand(roads.spot_of(survey.trails, junction.cell), size: size, () => {
      brush.stroke("{chalk}c0", 1.5, () => brush.pen.arc(0, 0, 13, 0, tau))
      brush.oval(chalk, 0.0, 0.0, 8.5, 8.5)
      brush.write("#7a3c16", 12, "{junction.ways}")
    })
  }
}

// The ostrich's patch is painted cell by cell, so that its edge is just where the judge has it.
pub fn paint_nest_patch(brush: Brush) {
  brush.fill("#fff3c455", () => {
    for cell in grid.within(nest_cell, nest_radius) {
      center = map.centers[cell]
      brush.pen.move_to(center.x, center.y)
      brush.pen.arc(center.x, center.y, 15.5, 0, tau)
    }
  })
}
