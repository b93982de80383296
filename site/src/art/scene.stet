// Paints one frame of everything that moves or changes.
import ../rules/game { Game }
import ../rules/survey { Survey }
import ./beasts
import ./brush { Brush }
import ./figures { Body, Figure }
import ./map { Point }
import ./roads
import ./scenery

// `seconds` drives the ripples and the other small movements.
pub data Scene { game: read Game, survey: read Survey, figures: [Figure], seconds: F64 }

// Something that stands up, and so can be in front of something else.
data Upright { spot: Point, size: F64 = 1.0, subject: Subject }
type Subject = piece(index: Int) | animal(index: Int, body: Body)

pub fn Scene.paint(self, brush: Brush) {
  pieces = @game.savanna.layout.pieces
  for piece in pieces {
    brush.at(map.centers[piece.cell], () => scenery.paint_bed(brush, piece))
  }

  roads.paint(brush, @survey.trails)
  for piece in pieces {
    brush.at(map.centers[piece.cell], () => scenery.paint_wash(brush, piece, @seconds))
  }

  for upright in @uprights().sorted_by(it => it.spot.y.to_int_clamped()) {
    brush.at(upright.spot, size: upright.size, () => match upright.subject {
      :piece(index) => scenery.paint_upright(brush, pieces[index], @seconds)
      :animal(index, body) => beasts.paint(brush, @figures[index], body, @seconds)
    })
  }
}

fn Scene.uprights(self) -> List<Upright> {
  var uprights = List<Upright>()
  for index, piece in @game.savanna.layout.pieces {
    uprights.push(Upright { spot: map.centers[piece.cell], subject: :piece(index) })
  }

  for index, figure in @figures {
    uprights.push(Upright { spot: figure.body.spot, subject: :animal(index, figure.body) })
    for body in figure.young {
      uprights.push(Upright { spot: body.spot, size: 0.58, subject: :animal(index, body) })
    }
  }

  uprights
}
