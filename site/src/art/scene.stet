// Paints one frame of everything on the savanna that moves or changes.
import ../rules/challenges { nest_cell }
import ../rules/game { Game }
import ../rules/layout { Layout }
import ../rules/survey { Survey }
import ./beasts
import ./brush { Brush }
import ./figures { Body, Cast }
import ./map { Point }
import ./marks
import ./roads
import ./scenery
import ./undergrowth

// `seconds` drives the ripples and the other small movements.
pub data Scene { game: read Game, survey: read Survey, cast: read Cast, seconds: F64 }

// Something that stands up, and so can be in front of something else.
data Upright { spot: Point, size: F64 = 1.0, subject: Subject }
type Subject = piece(index: Int) | animal(index: Int, body: Body) | ostrich

pub fn Scene.paint(self, brush: Brush) {
  if @game.challenge == :nest { marks.paint_nest_patch(brush) }
  marks.paint_loops(brush, @survey, @game.savanna.layout.blocked())
  undergrowth.paint(brush, @game.savanna.layout)
  @paint_ground(brush)
  @paint_uprights(brush)
}

// A map that's being made has no trails or animals, and nothing on it moves.
pub fn paint_draft(brush: Brush, layout: Layout) {
  undergrowth.paint(brush, layout)
  for piece in layout.pieces.sorted_by(it => depth_of(brush, map.centers[it.cell])) {
    brush.stand(map.centers[piece.cell], () => scenery.paint_whole(brush, piece))
  }

  marks.paint_starts(brush)
}

// What's lower on the screen is in front.
fn depth_of(brush: Brush, spot: Point) -> Int { spot.turned_if(brush.is_turned).y.to_int_clamped() }

fn Scene.paint_ground(self, brush: Brush) {
  pieces = @game.savanna.layout.pieces
  for piece in pieces {
    brush.stand(map.centers[piece.cell], () => scenery.paint_bed(brush, piece))
  }

  roads.paint(brush, @survey.trails)
  for piece in pieces {
    brush.stand(map.centers[piece.cell], () => scenery.paint_wash(brush, piece, @seconds))
  }
}

fn Scene.paint_uprights(self, brush: Brush) {
  pieces = @game.savanna.layout.pieces
  for upright in @uprights().sorted_by(it => depth_of(brush, it.spot)) {
    brush.stand(upright.spot, size: upright.size, () => match upright.subject {
      :piece(index) => scenery.paint_upright(brush, pieces[index], @seconds)
      :animal(index, body) => beasts.paint(brush, @cast.figures[index], body, @seconds)
      :ostrich => beasts.paint_nesting_ostrich(brush, @seconds)
    })
  }
}

fn Scene.uprights(self) -> List<Upright> {
  var uprights = List<Upright>()
  for index, piece in @game.savanna.layout.pieces {
    uprights.push(Upright { spot: map.centers[piece.cell], subject: :piece(index) })
  }

  for index, figure in @cast.figures {
    uprights.push(Upright { spot: @cast.on_map(figure.body), subject: :animal(index, figure.body) })
    for body in figure.young {
      uprights.push(Upright { spot: @cast.on_map(body), size: 0.58, subject: :animal(index, body) })
    }
  }

  if @game.challenge == :nest {
    uprights.push(Upright { spot: map.centers[nest_cell], subject: :ostrich })
  }

  uprights
}
