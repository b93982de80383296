import test_tabs { BrowserTab, css }
import ./player { open_page, pixel_of }
import ./art/roads
import ./rules/game { Game }
import ./rules/grid { Cell, distance }

with test_tabs

fn shows_earth(tab: BrowserTab, point: Point) -> Bool {
  pixel = pixel_of(tab, point)
  color = tab.color_at(css("#map"), pixel.x, pixel.y)
  color.a == 255 and color.r > color.g + 40 and color.g > color.b + 25
}

// The cells on and beside any worn ground, apart from those that something may be standing over.
fn cells_in_plain_view(start: Game) -> List<Cell> {
  survey = start.survey()
  covers = start.savanna.animals.map(it => it.cell) + start.savanna.layout.pieces.map(it => it.cell)
  grid.cells.filter(cell => {
    grid.within(cell, 1).any(near => survey.trails.wear[near] > 0)
      and covers.all(cover => distance(cover, cell) > 3)
      and survey.junctions.all(junction => distance(junction.cell, cell) > 1)
  })
}

test "the canvas shows bare earth on just the cells that the judge counts as trail" {
  set_time_limit(120s)
  start = Game(:open)
  trails = start.survey().trails
  cells = cells_in_plain_view(start)
  expect cells.count(cell => trails.has(cell)) > 15
  expect cells.any(cell => trails.wear[cell] > 0 and not trails.has(cell))
  tab = open_page()
  expect cells.filter(cell => shows_earth(tab, roads.spot_of(trails, cell)))
    == cells.filter(cell => trails.has(cell))
}
