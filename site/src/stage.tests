import json
import test_tabs { BrowserTab, TestColor, css, wait }
import ./player {
  color_at, colors_at, frame_of, open_page, open_paused, pixel_of, saved_text, store_game,
}
import ./art/roads
import ./rules/game { Game }
import ./rules/design { Draft, Fixture }
import ./rules/grid { Cell, at, distance }
import ./rules/samples

with test_tabs

fn is_earth(color: TestColor) -> Bool {
  color.a == 255 and color.r > color.g + 40 and color.g > color.b + 25
}

// The cells on and beside any worn ground, apart from those that something may be standing over.
fn cells_in_plain_view(start: Game) -> List<Cell> {
  survey = start.survey()
  covers = start.savanna.animals.map(it => it.cell) + start.savanna.layout.pieces.map(it => it.cell)
  grid.cells.filter(cell => {
    grid.within(cell, 1).any(near => survey.trails.wear[near] > 0)
      and covers.all(cover => distance(cover, cell) > 3)
      and survey.junctions.all(junction => distance(junction.cell, cell) > 1)
  })
}

test "the canvas shows bare earth on just the cells that the judge counts as trail" {
  set_time_limit(120s)
  start = Game(:open)
  trails = start.survey().trails
  cells = cells_in_plain_view(start)
  expect cells.count(cell => trails.has(cell)) > 15
  expect cells.any(cell => trails.wear[cell] > 0 and not trails.has(cell))
  tab = open_page()
  expect cells.filter(cell => is_earth(color_at(tab, roads.spot_of(trails, cell))))
    == cells.filter(cell => trails.has(cell))
}

test "on a phone the map is turned, and a finger still lands on what it touches" {
  set_time_limit(120s)
  tab = open_page()
  tab.resize(390, 1100)
  wait(500ms)
  box = tab.bounding_box(css("#map"))
  expect box.height > box.width and not tab.overflows_horizontally(css("html"))
  wallow = map.centers[grid.at(35, 23)] * (box.height / map.width)
  expect tab.color_at(css("#map"), wallow.y, wallow.x).a == 255
  tab.click("Remove")
  tab.finger_down(css("#map"), wallow.y, wallow.x)
  tab.finger_up()
  expect player.text_of(tab, "#left-wallow") == "5 left"
}

type Screen = wide | phone | sideways_phone

fn open_on(screen: Screen) -> BrowserTab {
  tab = open_page()
  match screen {
    :wide => return tab
    :phone => tab.resize(390, 800, pixel_ratio: 2.0)
    :sideways_phone => tab.resize(844, 390, pixel_ratio: 2.0)
  }

  tab.reload()
  tab
}

// The offsets go by the screen's axes.
fn colors_around(tab: BrowserTab, point: Point, offsets: [Point]) -> List<TestColor> {
  is_turned = frame_of(tab).is_turned
  colors_at(tab, offsets.map(offset => point + offset.turned_if(is_turned)))
}

// Counts the separate patches of gray around a cell that are the size of one grown rhino. It looks
// at points that are laid out like a small copy of the grid.
fn rhinos_seen_around(tab: BrowserTab, cell: Cell) -> Int {
  middle = map.centers[grid.at(21, 16)]
  offsets = map.centers.map(it => Point { x: (it.x - middle.x) * 0.31, y: (it.y - middle.y) * 0.4 })
  colors = colors_around(tab, map.centers[cell], offsets)
  hide = grid.cells.filter(it => colors[it].a == 255 and 0 <= colors[it].b - colors[it].r <= 12)
  grid.clumps(hide).count(patch => 10 <= patch.size <= 30)
}

test "an idle herd can be counted around its waterhole, and after a reload too" {
  set_time_limit(240s)
  tab = open_on(each(Screen.wide, :phone))
  tab.click("First footsteps")
  tab.click("12×")
  wait(4s)
  for _ in 0..2 {
    expect player.text_of(tab, "#day") == "Day 4" and player.text_of(tab, "#trail") == "1"
    expect rhinos_seen_around(tab, grid.at(7, 15)) == 7
    shallows = List.filled_by(8, step => map.around(F64(step) / 8.0, 14.0))
    expect colors_around(tab, map.centers[grid.at(7, 15)], shallows).all(it => it.b > it.r + 20)
    tab.reload()
  }
}

test "a game that's drawn comes out just like one that isn't" {
  set_time_limit(120s)
  tab = open_on(each(Screen.wide, :phone))
  tab.click("First footsteps")
  tab.click("12×")
  wait(4s)
  var unseen = Game(:first_trail)
  while unseen.day() < 4 { unseen.tick() }
  expect saved_text(tab, :first_trail) == json.encode(unseen)

  // The herd sets off from where it has spread.
  unseen.play(:place(:wallow, grid.at(35, 15)))
  store_game(tab, unseen)
  wait(5500ms)
  while unseen.day() < 8 { unseen.tick() }
  expect unseen.won_on_day is not none
  expect saved_text(tab, :first_trail) == json.encode(unseen)
}

// The colors of a junction's number, and of the disc just around it.
fn mark_at(tab: BrowserTab, spot: Point) -> List<TestColor> {
  offsets = List.filled_by(63, step => Point { x: F64(step % 7 - 3), y: F64(step / 7 - 4) })
  colors_around(tab, spot, offsets)
}

// There's brown ink and there's chalk, and nothing but blends of the two.
fn is_readable(mark: [TestColor]) -> Bool {
  mark.any(color => color.r < 160) and mark.any(color => color.r > 245) and mark.all(color => {
    ink = F64(255 - color.r) / 133.0
    (251.0 - 191.0 * ink - F64(color.g)).abs() < 12.0
      and (234.0 - 212.0 * ink - F64(color.b)).abs() < 12.0
  })
}

test "all three of the first screen's junctions can be read" {
  set_time_limit(120s)
  survey = Game(:open).survey()
  expect survey.junctions.map(it => (it.cell, it.ways))
    == [(grid.at(19, 14), 4), (grid.at(29, 11), 3), (grid.at(10, 15), 3)]
  tab = open_on(each(Screen.wide, :phone, :sideways_phone))
  expect player.text_of(tab, "dd") == "90 | 73 | 3 | 2"
  for junction in survey.junctions {
    expect is_readable(mark_at(tab, roads.spot_of(survey.trails, junction.cell)))
  }
}

test "no traffic, route, dusk or piece in hand ever hides a junction's number" {
  set_time_limit(240s)
  tab = open_on(each(Screen.wide, :phone))
  var played = Game(:open)
  for _ in 0..5 {
    for _ in 0..61 { played.tick() }
    store_game(tab, played)
    tab.reload()
    tab.click("Pause")
    survey = played.survey()
    expect not survey.junctions.is_empty()
    for junction in survey.junctions {
      // Pointing at the junction shows a piece there, and pointing at a rhino shows its route.
      walkers = played.savanna.animals[..7].filter(rhino => rhino.steps.has(junction.cell))
      for cell in walkers.map(rhino => rhino.cell) + [junction.cell] {
        player.aim(tab, grid.column_of(cell), grid.row_of(cell))
        wait(250ms)
        expect is_readable(mark_at(tab, roads.spot_of(survey.trails, junction.cell)))
      }
    }
  }
}

test "a junction's number is at least seven pixels tall, on a phone too" {
  set_time_limit(120s)
  tab = open_on(each(Screen.wide, :phone, :sideways_phone))
  spot = roads.spot_of(Game(:open).survey().trails, grid.at(29, 11))
  middle = frame_of(tab).pixel_of(spot)
  steps = List.filled_by(11, step => F64(step - 5))
  inked_rows = steps.count(
    down => steps[3..8].any(
      across => tab.color_at(css("#map"), middle.x + across, middle.y + down).g < 110
    )
  )
  expect inked_rows >= 7
}

// Drags a finger across the map, and returns the game that the move has saved.
fn stroke(tab: BrowserTab, tool: Str, from: Cell, to: Cell) -> Game {
  tab.click(tool)
  (start, end) = (pixel_of(tab, from), pixel_of(tab, to))
  before = saved_text(tab, :open)
  tab.finger_down(css("#map"), start.x, start.y)
  tab.finger_move(css("#map"), end.x, end.y)
  tab.finger_up()
  wait(500ms)
  saved = saved_text(tab, :open)
  expect saved != before
  json.decode<Game>(saved else "")
}

// Compares a paused page with its game, wherever nothing stands in the way. It returns the cells
// that it saw as earth, and those that it saw as grass.
fn expect_painted_as_judged(tab: BrowserTab, shown: Game) -> (List<Cell>, List<Cell>) {
  survey = shown.survey()
  trails = survey.trails
  layout = shown.savanna.layout
  cells = grid.cells.filter(cell => {
    shown.savanna.animals.all(animal => distance(animal.cell, cell) > 3)
      and layout.pieces.all(piece => distance(piece.cell, cell) > 3)
      and survey.junctions.all(junction => distance(junction.cell, cell) > 1)
  })

  (earth, grass) = (cells.filter(it => trails.has(it)), cells.filter(it => not trails.has(it)))
  colors = colors_at(tab, grid.cells.map(cell => roads.spot_of(trails, cell)))
  expect cells.filter(cell => is_earth(colors[cell])) == earth

  // Away from the verges, a loop's flowers are all that's painted solid. Where they stand is worked
  // out here by the golden angle, and not asked of the painter.
  meadow = grass.filter(cell => trails.beside(cell).is_empty() and not layout.blocks(cell))
  stems = meadow.map(cell => map.centers[cell] + map.around(F64(cell) * 0.382, 5.0))
  for index, color in colors_at(tab, stems) {
    expect (color.a > 230) == survey.loops.any(land => land.has(meadow[index]))
  }

  for junction in survey.junctions {
    expect is_readable(mark_at(tab, roads.spot_of(trails, junction.cell)))
  }

  counts = [trails.length(), trails.highway_length(), survey.junctions.size, survey.loops.size]
  expect player.text_of(tab, "dd") == counts.map(count => "{count}").join(" | ")
  (earth, grass)
}

test "the canvas keeps to the judge when thorns cut a loop, and when they're moved off it" {
  set_time_limit(240s)
  tab = open_on(each(Screen.wide, :phone))
  tab.click("Pause")
  start = Game(:open)
  (earth, _) = expect_painted_as_judged(tab, start)
  cut = grid.at(26, 20)
  expect earth.has(cut) and start.survey().loops.size == 2

  planted = stroke(tab, "Thorns", cut, cut)
  expect planted.survey().loops.size == 1
  _ = expect_painted_as_judged(tab, planted)

  moved = stroke(tab, "Thorns", cut, grid.at(3, 18))
  expect moved.survey().loops.size == 2
  expect expect_painted_as_judged(tab, moved).0.has(cut)
}

test "the canvas keeps to the judge when a forgotten road fades, and a new one is worn" {
  set_time_limit(240s)
  tab = open_on(each(Screen.wide, :phone))
  tab.click("Pause")
  moved = stroke(tab, "Wallow", grid.at(35, 23), grid.at(3, 20))
  (old_earth, old_grass) = expect_painted_as_judged(tab, moved)

  // Twenty days take the wear off a highway. The move is only there to have the page save.
  tab.click("12×")
  wait(25s)
  tab.click("Pause")
  later = stroke(tab, "Remove", grid.at(9, 4), grid.at(9, 4))
  (earth, grass) = expect_painted_as_judged(tab, later)
  expect grass.count(cell => old_earth.has(cell)) >= 5
  expect earth.any(cell => old_grass.has(cell))
}

// Aims with these keys and puts down a waterhole, and says where that is on the screen.
fn place_by_keys(tab: BrowserTab, keys: [Str]) -> Point {
  tab.focus(css("#map"))
  for key in keys { tab.press(key) }
  tab.press("enter")
  [piece] = player.saved_game(tab, :crossroads).savanna.layout.pieces else panic("none was placed")
  pixel_of(tab, piece.cell)
}

test "the right arrow aims to the right when the map is turned" {
  set_time_limit(120s)
  tab = open_on(:phone)
  tab.click("Crossroads")
  spot = place_by_keys(tab, ["right"; 8])
  expect spot.x > 0.7 * tab.bounding_box(css("#map")).width
}

test "on any screen, each arrow key carries a piece the way that it points" {
  set_time_limit(120s)
  tab = open_on(each(Screen.wide, :phone, :sideways_phone))
  tab.click("Crossroads")
  var spot = place_by_keys(tab, ["right", "left"])
  arrows = [("right", 1.0, 0.0), ("down", 0.0, 1.0), ("left", -1.0, 0.0), ("up", 0.0, -1.0)]
  for (key, x, y) in arrows {
    next = place_by_keys(tab, ["enter", key, key, key, key])
    step = next - replace(edit spot, next)
    expect step.x * x + step.y * y > 0.9 * step.length()
  }
}

test "a lifted piece has a ring around it while the mouse is off the map" {
  set_time_limit(120s)
  tab = open_paused(:crossroads)
  player.put(tab, "Wallow", 20, 15)
  rim = List.filled_by(24, step => map.around(F64(step) / 24.0, 42.0))
  for key in ["enter", "escape"] {
    tab.press(key)
    tab.hover(css("h1"))
    wait(500ms)
    has_ring = colors_around(tab, map.centers[at(20, 15)], rim).any(it => it.a > 200 and it.b > 220)
    expect has_ring == (key == "enter")
  }
}

test "the whole map can be seen on a phone that's held sideways" {
  set_time_limit(120s)
  tab = open_page()
  tab.resize(844, 390)
  expect tab.bounding_box(css("#map")).height <= 390.0
}

// The grass is yellow to green. Rocks are grayer, and thorns and their berries darker.
fn shows_grass(tab: BrowserTab, point: Point) -> Bool {
  land = color_at(tab, point, canvas: player.land_canvas)
  color_at(tab, point).a < 128 and land.g > land.b + 45
}

fn shows_grass_between(tab: BrowserTab, from: Cell, to: Cell) -> Bool {
  steps = List.filled_by(41, step => map.centers[from].toward(map.centers[to], F64(step) / 40.0))
  steps.any(point => shows_grass(tab, point))
}

test "no grass shows between thorns and a hill that they touch, but it does in a way through" {
  set_time_limit(120s)
  tab = open_on(each(Screen.wide, :phone))
  tab.click("Pause")
  tab.click("A new favorite")
  var played = Game(:mirror)
  for (move, row) in [(game.Move.place(:thicket, at(31, 6)), 6), (:move(at(31, 6), at(31, 7)), 7)] {
    played.play(move)
    store_game(tab, played)
    wait(500ms)
    expect shows_grass_between(tab, at(30, 2), at(31, row)) == (row == 7)
  }
}

test "from any side, and for any size of hill, grass shows just where there's a way through" {
  set_time_limit(240s)
  (screen, radius) = each((Screen.wide, 1), (Screen.wide, 5), (Screen.phone, 2), (Screen.phone, 4))
  tab = open_on(screen)
  tab.click("Pause")
  hill = samples.hill(21, 15, radius)
  for gap in [0, 1] {
    ring = grid.cells.filter(cell => distance(hill.center, cell) == radius + 2 + gap)
    var fixtures = List<Fixture>()
    for cell in ring {
      if fixtures.all(it => distance(it.cell, cell) >= 3) {
        fixtures.push(Fixture { kind: :thicket, cell })
      }
    }

    name = "Gap {gap}"
    design = samples.named(name, Draft { hills: [hill], fixtures, hand: [1, 0, 0, 0, 0] })
    _ = player.keep(tab, "{gap}", design)
    player.play_own(tab, name)
    wait(500ms)
    blocked = design.plan.parts.fixed_layout().blocked()
    for cell in grid.within(hill.center, radius + 3) {
      if not blocked[cell] { expect shows_grass(tab, map.centers[cell]) }
      if not blocked[cell] or distance(hill.center, cell) < radius { continue }
      for next in grid.neighbors(cell).filter(it => it > cell and blocked[it]) {
        expect not shows_grass(tab, map.centers[cell].toward(map.centers[next], 0.5))
      }
    }
  }
}
