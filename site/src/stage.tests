import test_tabs { BrowserTab, css, wait }
import ./player { open_page, pixel_of }
import ./art/roads
import ./rules/game { Game }
import ./rules/grid { Cell, distance }

with test_tabs

fn shows_earth(tab: BrowserTab, point: Point) -> Bool {
  pixel = pixel_of(tab, point)
  color = tab.color_at(css("#map"), pixel.x, pixel.y)
  color.a == 255 and color.r > color.g + 40 and color.g > color.b + 25
}

// The cells on and beside any worn ground, apart from those that something may be standing over.
fn cells_in_plain_view(start: Game) -> List<Cell> {
  survey = start.survey()
  covers = start.savanna.animals.map(it => it.cell) + start.savanna.layout.pieces.map(it => it.cell)
  grid.cells.filter(cell => {
    grid.within(cell, 1).any(near => survey.trails.wear[near] > 0)
      and covers.all(cover => distance(cover, cell) > 3)
      and survey.junctions.all(junction => distance(junction.cell, cell) > 1)
  })
}

test "the canvas shows bare earth on just the cells that the judge counts as trail" {
  set_time_limit(120s)
  start = Game(:open)
  trails = start.survey().trails
  cells = cells_in_plain_view(start)
  expect cells.count(cell => trails.has(cell)) > 15
  expect cells.any(cell => trails.wear[cell] > 0 and not trails.has(cell))
  tab = open_page()
  expect cells.filter(cell => shows_earth(tab, roads.spot_of(trails, cell)))
    == cells.filter(cell => trails.has(cell))
}

test "on a phone the map is turned, and a finger still lands on what it touches" {
  set_time_limit(120s)
  tab = open_page()
  tab.resize(390, 1100)
  wait(500ms)
  box = tab.bounding_box(css("#map"))
  expect box.height > box.width and not tab.overflows_horizontally(css("html"))
  wallow = map.centers[grid.at(35, 23)] * (box.height / map.width)
  expect tab.color_at(css("#map"), wallow.y, wallow.x).a == 255
  tab.click("Remove")
  tab.finger_down(css("#map"), wallow.y, wallow.x)
  tab.finger_up()
  expect player.text_of(tab, "#left-wallow") == "5 left"
}
