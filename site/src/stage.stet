// The map. The land has a canvas of its own underneath, since it seldom has to be painted.
import browser
import page
import ./art/brush { Brush }
import ./art/land
import ./art/light
import ./art/map { Point }
import ./art/marks
import ./art/scene { Scene }
import ./art/scenery
import ./banner
import ./board
import ./caption { Caption }
import ./cast
import ./clock
import ./cursor
import ./rules/grid
import ./screen
import ./session

fn paint_land(canvas: HTMLCanvasElement) {
  land.paint(Brush.fresh(canvas, map.width) else return, board.layout.hills)
}

// An observer is told the canvas's first size too. A browser that resets its graphics gives a
// canvas back blank.
fn keep_land_painted(canvas: HTMLCanvasElement) {
  ResizeObserver(_ => paint_land(canvas)).observe(canvas)
  canvas.on_contextrestored(_ => paint_land(canvas))
}

fn paint_frames(canvas: HTMLCanvasElement) {
  var last_seconds = clock.seconds

  // Ripples and the like stop for a pause, but don't hurry at a higher speed.
  var seconds = 0.0
  loop {
    _ = await Window.next_frame()
    paints = Brush.fresh(canvas, map.width) else return
    if screen.is_making {
      scene.paint_draft(paints, board.layout)
      if cursor.preview is some(preview) { marks.paint_preview(paints, preview) }
      continue
    }

    elapsed = clock.seconds - replace(edit last_seconds, clock.seconds)
    seconds += elapsed / F64(clock.speed)
    cast.follow(session.current.savanna, session.shapes.trails, paints.is_turned, elapsed)
    Scene { game: session.current, survey: session.shapes, cast: cast.current, seconds }.paint(
      paints
    )

    // At a higher speed, the evenings would flash.
    if clock.speed == 1 { light.paint(paints, session.current.savanna.ticks) }
    if cursor.rhino_under is some(index) {
      marks.paint_route(paints, session.current.savanna.animals[index].steps, session.shapes.trails)
    }

    if cursor.preview is some(preview) { marks.paint_preview(paints, preview) }

    // These come last, so that nothing can hide their numbers.
    marks.paint_junctions(paints, session.shapes)
  }
}

// Where on the map the pointer was last seen.
var last_point = Point {}

fn follow(event: PointerEvent) {
  is_turned = event.height > event.width
  scale = map.width / max(event.width, event.height)
  point = Point { x: event.x, y: event.y }.turned_if(is_turned) * scale
  from = replace(edit @last_point, point)
  if cursor.is_planting {
    // A quick pointer is only seen every few cells.
    for passed in map.points_between(from, point) { cursor.point_at(map.cell_at(passed)) }
  }

  tree = if cursor.is_carrying or cursor.is_planting { none } else { tree_at(point, is_turned) }
  cursor.point_at(if tree is none { map.cell_at(point) } else { tree })
}

// People take hold of a tree by its crown, which stands well above the cells that it covers.
fn tree_at(point: Point, is_turned: Bool) -> grid.Cell? {
  for piece in board.layout.pieces {
    from_foot = (point - map.centers[piece.cell]).turned_if(is_turned)
    if piece.kind == :shade and scenery.is_in_crown(from_foot) { return piece.cell }
  }

  none
}

// The step goes by the screen's axes.
fn nudge(x: Int, y: Int) {
  box = page.rect("#map") else panic("the map is there, since it heard the key")
  (across, down) = if box.height > box.width { (y, x) } else { (x, y) }
  from = cursor.aim else grid.at(grid.columns / 2, grid.rows / 2)
  column = (grid.column_of(from) + across).clamp(0, grid.columns - 1)
  row = (grid.row_of(from) + down).clamp(0, grid.rows - 1)
  cursor.point_at(grid.at(column, row))
}

fn handle_key(event: KeyEvent) {
  match event.key {
    "ArrowLeft" => nudge(-1, 0)
    "ArrowRight" => nudge(1, 0)
    "ArrowUp" => nudge(0, -1)
    "ArrowDown" => nudge(0, 1)
    "Enter" | " " => if not event.repeat { cursor.use_key() }
    else => return
  }

  event.prevent_default()
}

// Escape lets go wherever the focus is, unless it's closing a dialog. This listens ahead of the
// tooltips, which would keep the key to themselves.
task let_go_on_escape {
  window.on_keydown(
    event => if event.key == "Escape" and document.query_selector("dialog[open]") is none {
      cursor.cancel()
    },
    capture: true,
  )
  await until false
}

// The pointer that's pressed. Any other, such as a second finger, is ignored until it's lifted.
var pressed: Int? = none

fn press(event: PointerEvent) {
  if event.button != 0 or not is_heeded(event) { return }
  @pressed = event.id
  follow(event)
  cursor.press()
}

fn release(event: PointerEvent) {
  if @pressed != event.id { return }
  @pressed = none
  cursor.release()
}

fn abandon() {
  @pressed = none
  cursor.leave()
}

fn is_heeded(event: PointerEvent) -> Bool { @pressed is none or @pressed == event.id }

pub view Stage() {
  // A finger that was down on the last map is never heard to lift, so each map begins by letting
  // go.
  <div class="stage" key={screen.showing} on.mount={abandon()}>
    <canvas
      key={board.layout.hills}
      aria-hidden="true"
      on.mount={keep_land_painted(element)}
    ></canvas>
    <canvas
      id="map"
      role="application"
      tabindex="0"
      aria-label="The savanna. The arrow keys aim, and Enter places, lifts or drops a piece."
      class.over-piece={cursor.load_under is some(load) and not load.is_fixed()}
      class.carrying={cursor.is_carrying}
      on.pointerdown={press(event)}
      on.pointermove={if is_heeded(event) { follow(event) }}
      on.pointerup={release(event)}
      on.pointerleave={if @pressed is none { abandon() }}
      on.pointercancel={abandon()}
      // A tap ends in a click, which would land on whichever button has come up under the finger.
      on.touchend={if cursor.is_asking { event.prevent_default() }}
      // A question only borrows the focus, so the keyboard keeps its aim.
      on.blur={if not cursor.is_asking { abandon() }}
      on.keydown={handle_key(event)}
      on.mount={await paint_frames(element)}
    ></canvas>
    if session.is_won and banner.is_up { <p class="banner">"The rhinos made it!"</p> }
    if cursor.aim is some(cell) { <p class="caption"><Caption cell={cell}/></p> }
  </div>
}
