import browser
import ./art/brush { Brush }
import ./art/land
import ./art/scene
import ./rules/grid { at }
import ./rules/layout { Hill, Layout }
import ./rules/pieces { Piece }
import ./rules/savanna { Savanna, ticks_per_day }
import ./rules/trails { Trails }

fn paint(canvas: HTMLCanvasElement) {
  plan = Layout {
    hills: [Hill { center: at(28, 13), radius: 3 }, Hill { center: at(5, 25), radius: 1 }],
    pieces: [
      Piece { kind: :waterhole, cell: at(7, 9) },
      Piece { kind: :wallow, cell: at(35, 23) },
      Piece { kind: :wallow, cell: at(22, 4) },
      Piece { kind: :stump, cell: at(37, 7) },
      Piece { kind: :thicket, cell: at(17, 14) },
      Piece { kind: :stump, cell: at(24, 26), polish: 100 },
      Piece { kind: :shade, cell: at(14, 24) },
    ],
  }

  var world = Savanna(plan, [at(7, 12), at(30, 24), at(36, 10), at(15, 22), at(20, 5)])
  for _ in 0..20 * ticks_per_day { world.tick() }
  wet = Brush.fresh(canvas) else return
  land.paint(wet, plan.hills)
  scene.paint(wet, world, Trails(world.ground, plan), 0.0)
}

view Page() {
  <main>
    <h1>"Paths the Rhinos Made"</h1>
    <canvas
      width="2040"
      height="1280"
      style.width="1020px"
      role="img"
      aria-label="The savanna"
      on.mount={paint(element)}
    ></canvas>
  </main>
}
