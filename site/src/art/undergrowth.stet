// Paints the ground under thorns, so that a fence looks closed just where it is.
import ../rules/grid { Cell, distance }
import ../rules/layout { Hill, Layout }
import ./brush { Brush }
import ./land
import ./map { Point }
import ./scenery

const shadow = "#565a38"

pub fn paint(brush: Brush, layout: Layout) {
  thickets = layout.pieces.filter(piece => piece.kind == :thicket).map(piece => piece.cell)
  land.paint_footing(brush, shadow, Set.of(thickets.flat_map(center => grid.within(center, 1))))
  for joint in joints_of(thickets, layout.hills) {
    brush.stand(joint, () => {
      brush.oval(shadow, 0.0, 0.0, 12.0, 12.0)
      brush.at(Point { y: 4.0 }, size: 0.9, () => scenery.paint_bush(brush))
    })
  }
}

// The points at which a thicket just touches a hill or another thicket, and doesn't overlap it.
fn joints_of(thickets: [Cell], hills: [Hill]) -> List<Point> {
  var others: List<Hill> = hills, joints = List<Point>()
  for center in thickets {
    for other in others.filter(it => distance(it.center, center) == it.radius + 2) {
      for cell in grid.neighbors(center) {
        for next in grid.neighbors(cell).filter(it => distance(other.center, it) <= other.radius) {
          joints.push(map.centers[cell].toward(map.centers[next], 0.5))
        }
      }
    }

    // A thicket blocks what a hill of this size would.
    others.push(Hill { center, radius: 1 })
  }

  joints
}
