// Paints one frame of everything that moves or changes.
import ../rules/savanna { Savanna }
import ../rules/trails { Trails }
import ./brush { Brush }
import ./map
import ./roads
import ./scenery

pub fn paint(brush: Brush, savanna: Savanna, trails: Trails, seconds: F64) {
  pieces = savanna.layout.pieces
  for piece in pieces {
    brush.at(map.centers[piece.cell], () => scenery.paint_bed(brush, piece))
  }

  roads.paint(brush, trails)
  for piece in pieces {
    brush.at(map.centers[piece.cell], () => scenery.paint_wash(brush, piece, seconds))
  }

  for piece in pieces.sorted_by(it => it.cell) {
    brush.at(map.centers[piece.cell], () => scenery.paint_upright(brush, piece, seconds))
  }
}
