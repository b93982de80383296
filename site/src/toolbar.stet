// The buttons that choose what a click on the map does, and Undo.
import browser
import icons { Icon }
import ./art/brush { Brush }
import ./art/map { Point }
import ./art/scenery
import ./board
import ./cursor { Tool }
import ./rules/design { most_hills }
import ./rules/pieces { Kind, Piece }
import ./screen

table tip_for(kind: Kind) -> Str {
  :waterhole => "A rhino's round begins with a drink."
  :wallow    => "After a drink comes a roll in the mud."
  :stump     => "After the mud comes a scratch. Each one adds to the stump's polish."
  :shade     => "After a scratch comes a nap."
  :thicket   => "Nothing walks through thorns. Drag to plant a hedge."
}

// Where a piece stands on its button, and how large it's drawn.
table portrait(kind: Kind) -> (F64, F64) {
  :waterhole or :wallow or :thicket => (23.0, 0.6)
  :stump                            => (33.0, 0.95)
  :shade                            => (37.0, 0.52)
}

fn paint_portrait(canvas: HTMLCanvasElement, kind: Kind) {
  small = Brush.fresh(canvas, 60.0) else return
  (y, size) = portrait(kind)
  piece = Piece { kind, cell: 0, polish: 40 }
  small.at(Point { x: 30.0, y }, size: size, () => {
    if kind is :stump | :shade {
      scenery.paint_upright(small, piece, 0.0)
    } else {
      scenery.paint_whole(small, piece)
    }
  })
}

// A browser that resets its graphics gives a canvas back blank.
fn keep_portrait_painted(canvas: HTMLCanvasElement, kind: Kind) {
  paint_portrait(canvas, kind)
  canvas.on_contextrestored(_ => paint_portrait(canvas, kind))
}

pub view Toolbar() {
  live is_crowded = Kind.all.count(kind => board.offers(kind)) >= 4

  // The portraits are painted as they appear, at the size that they're shown.
  <div key={@is_crowded} class="tools" class.crowded={@is_crowded} role="group" aria-label="Tools">
    for kind in Kind.all {
      if board.offers(kind) { <PieceButton kind={kind}/> }
    }
    if screen.is_making { <HillButton/> }
    <RemoveButton/>
    if not screen.is_making { <UndoButton/> }
  </div>
}

// A tool that puts something down says how many are `left`.
view ToolButton(tool: Tool, label: Str, tip: Str, left: Int? = none, children: view()) {
  id: HtmlName = "left-{tool.name()}"

  <button
    class="plain"
    class.spent={left == 0}
    aria-label={label}
    aria-describedby={if left is none { none } else { some(id) }}
    aria-pressed={cursor.tool == tool}
    data-tip={tip}
    on.click={cursor.choose(tool)}
  >
    children()
    <span class="name">
      {label} if left is some(count) { " " <small id={id}>"{count} left"</small> }
    </span>
  </button>
}

view PieceButton(kind: Kind) {
  live left = board.left_to_place(kind)

  <ToolButton tool={:place(kind)} label={kind.label} tip={tip_for(kind)} left={@left}>
    <canvas
      class="picture"
      aria-hidden="true"
      on.mount={keep_portrait_painted(element, kind)}
    ></canvas>
  </ToolButton>
}

view HillButton() {
  tip = "Nothing walks over rocks. Hills may overlap each other and the edge."

  <ToolButton tool={:hill} label="Hill" tip={tip} left={most_hills - board.layout.hills.size}>
    <span class="picture"><Icon name={icons.mountain}/></span>
  </ToolButton>
}

view RemoveButton() {
  tip = if screen.is_making {
    "Take a piece or a hill away."
  } else {
    "Take a piece away. Its trails stay until they grass over."
  }

  <ToolButton tool={:remove} label="Remove" tip={tip}>
    <span class="picture"><Icon name={icons.shovel}/></span>
  </ToolButton>
}

view UndoButton() {
  <button
    class="plain"
    disabled={not cursor.can_undo}
    data-tip="Take back your latest move."
    // The map keeps the focus. Losing it would end a drag, and the click then undo a move.
    on.mousedown={event.prevent_default()}
    on.click={cursor.undo()}
  >
    <span class="picture"><Icon name={icons.undo_2}/></span>
    <span class="name">"Undo"</span>
  </button>
}
