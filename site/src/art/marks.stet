// Paints the marks that are for the player, and aren't part of the savanna.
import browser
import math { tau }
import ../rules/grid { Cell }
import ../rules/pieces { Piece }
import ./brush { Brush }
import ./map
import ./scenery

// What shows under the pointer: a piece that would go there, one that's there already, or a dot.
pub type Preview =
  | ghost(piece: Piece, is_allowed: Bool)
  | outline(cell: Cell, is_allowed: Bool)
  | spot(cell: Cell)

const chalk = "#fffbea"

pub fn paint_preview(brush: Brush, preview: Preview) {
  match preview {
    :ghost(piece, is_allowed) => {
      brush.at(map.centers[piece.cell], () => {
        brush.faded(if is_allowed { 0.75 } else { 0.3 }, () => scenery.paint_whole(brush, piece))
      })

      paint_circle(brush, piece.cell, 42.0, color_for(is_allowed))
    }
    :outline(cell, is_allowed) => paint_circle(brush, cell, 42.0, color_for(is_allowed))
    :spot(cell) => paint_circle(brush, cell, 7.0, chalk)
  }
}

fn color_for(is_allowed: Bool) -> Str {
  if is_allowed { chalk } else { "#b3261e" }
}

fn paint_circle(brush: Brush, cell: Cell, radius: F64, color: Str) {
  brush.at(map.centers[cell], () => {
    brush.pen.set_line_dash([5, 6])
    brush.stroke(color, 2.0, () => brush.pen.arc(0, 0, radius, 0, tau))
  })
}
