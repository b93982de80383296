// The map. The land has a canvas of its own underneath, since it seldom has to be painted.
import browser
import ./art/brush { Brush, sharpness }
import ./art/land
import ./art/map
import ./art/scene { Scene }
import ./session

fn paint_land(canvas: HTMLCanvasElement) {
  land.paint(Brush.fresh(canvas) else return, session.current.savanna.layout.hills)
}

fn paint_frames(canvas: HTMLCanvasElement) {
  loop {
    _ = await Window.next_frame()
    frame = Scene {
      game: session.current,
      survey: session.shapes,
      figures: session.cast,
      seconds: session.seconds,
    }

    frame.paint(Brush.fresh(canvas) else return)
  }
}

pub view Stage() {
  <div class="stage">
    <canvas
      width={map.width * sharpness}
      height={map.height * sharpness}
      aria-hidden="true"
      on.mount={paint_land(element)}
    ></canvas>
    <canvas
      id="map"
      width={map.width * sharpness}
      height={map.height * sharpness}
      role="img"
      aria-label="The savanna"
      on.mount={await paint_frames(element)}
    ></canvas>
  </div>
}
