import random
import test_tabs { BrowserTab, css }
import ./player { click_map, look, open_page, open_paused, put, store_game, text_of }
import ./rules/grid { at }
import ./rules/route
import ./rules/terrain

with test_tabs

test "a click places the chosen piece, once, and Remove takes it back" {
  set_time_limit(120s)
  tab = open_page()
  put(tab, "Wallow", 4, 19)
  click_map(tab, 4, 19)
  expect text_of(tab, "#left-wallow") == "3 left" and look(tab, 4, 19) == "Wallow"
  put(tab, "Remove", 5, 19)
  expect text_of(tab, "#left-wallow") == "4 left" and look(tab, 4, 19) != "Wallow"
}

test "a piece that doesn't fit isn't spent, and the page says why" {
  set_time_limit(120s)
  tab = open_page()
  put(tab, "Stump", 27, 15)
  expect tab.is_visible("That's too near the rocks.") and text_of(tab, "#left-stump") == "4 left"
}

test "a piece can be dragged, and a plain click doesn't nudge it" {
  set_time_limit(120s)
  tab = open_page()
  click_map(tab, 8, 11)
  expect look(tab, 6, 11) == "Waterhole"
  tab.pointer_down()
  player.aim(tab, 4, 19)
  tab.pointer_up()
  expect look(tab, 4, 19) == "Waterhole" and look(tab, 7, 11) != "Waterhole"
  expect text_of(tab, "#left-waterhole") == "4 left"
}

test "a drag that's called off, or ends somewhere bad, leaves the piece where it was" {
  set_time_limit(120s)
  tab = open_page()
  for ending in ["escape", "rocks", "outside"] {
    player.aim(tab, 7, 11)
    tab.pointer_down()
    player.aim(tab, 4, 19)
    match ending {
      "escape" => tab.press("escape")
      "rocks" => player.aim(tab, 27, 15)
      else => tab.point_at(css("h1"), 5.0, 5.0)
    }

    tab.pointer_up()
    expect look(tab, 7, 11) == "Waterhole" and text_of(tab, "#left-waterhole") == "4 left"
  }
}

test "dragging thorns plants a hedge, until the button is let go" {
  set_time_limit(120s)
  tab = open_page()
  tab.click("Thorns")
  player.aim(tab, 26, 2)
  tab.pointer_down()
  for column in 27..=32 { player.aim(tab, column, 2) }
  tab.pointer_up()
  player.aim(tab, 35, 2)
  expect text_of(tab, "#left-thicket") == "24 left"
}

// Drags with the mouse, which is seen only at these cells.
fn drag_thorns(tab: BrowserTab, cells: [(Int, Int)]) {
  tab.click("Thorns")
  for index, (column, row) in cells {
    player.aim(tab, column, row)
    if index == 0 { tab.pointer_down() }
  }

  tab.pointer_up()
}

test "a hedge has no gaps if it's dragged quickly, from the edge or behind a tree" {
  set_time_limit(120s)
  (cells, middle): (List<(Int, Int)>, Int) = each(
    ([(4, 12), (8, 12), (12, 12)], 6),
    (List.filled_by(10, column => (column, 12)), 3),
    (List.filled_by(11, step => (15 + step, 12)), 21),
  )
  tab = open_paused(:crossroads)
  put(tab, "Shade tree", 20, 15)
  drag_thorns(tab, cells)
  expect player.saved_game(tab, :crossroads).savanna.layout.blocks(at(middle, 12))
}

test "thorns are planted on the edge and stay there, though a wallow is refused" {
  set_time_limit(120s)
  tab = open_paused(:crossroads)
  drag_thorns(tab, [(8, 5), (0, 5)])
  tab.reload()
  put(tab, "Wallow", 20, 0)
  expect tab.is_visible("That's too near the edge.") and text_of(tab, "#left-thicket") == "1 left"
  expect player.saved_game(tab, :crossroads).savanna.layout.pieces.map(it => (it.kind, it.cell))
    == [8, 6, 4, 2, 0].map(column => (Kind.thicket, at(column, 5)))
}

// Whether a walk leads from one open cell to another, on the saved "Crossroads".
fn has_walk(tab: BrowserTab, from: Cell, to: Cell) -> Bool {
  land = player.saved_game(tab, :crossroads).savanna
  expect not land.layout.blocks(from) and not land.layout.blocks(to)
  route.easiest(terrain.costs_for(:rhino, land.layout, land.ground), from, to) is not none
}

test "a hedge that's dragged from edge to edge fences off a corner" {
  set_time_limit(120s)
  tab = open_paused(:crossroads)
  expect has_walk(tab, at(0, 0), at(20, 15))
  drag_thorns(tab, [(0, 5), (6, 5), (6, 0)])
  expect not has_walk(tab, at(0, 0), at(20, 15))
}

// How far a cell's center is from the straight line between two others.
fn gap_to_line(cell: Cell, from: Cell, to: Cell) -> F64 {
  (start, end) = (map.centers[from], map.centers[to])
  gaps = List.filled_by(501, step => start.toward(end, F64(step) / 500.0) - map.centers[cell])
  gaps.map(gap => gap.length()).min() else panic("a line has ends")
}

test "a drag plants thorns along its line until no more fit, and nowhere else" {
  set_time_limit(240s)
  var luck = random.new(1)
  tab = open_paused()
  put(tab, "Shade tree", 20, 15)
  before = player.saved_game(tab, :open)

  // A press on a piece, or on a tree's crown, would lift it.
  starts = grid.cells.filter(cell => {
    before.savanna.layout.pieces.all(piece => grid.distance(piece.cell, cell) > 4)
  })

  for _ in 0..20 {
    from = starts[luck.below(starts.size)]
    to = grid.cells[luck.below(grid.cell_count)]
    drag_thorns(tab, [from, to].map(cell => (grid.column_of(cell), grid.row_of(cell))))
    after = player.saved_game(tab, :open)
    line = grid.cells.filter(cell => gap_to_line(cell, from, to) < 8.0)
    expect line.filter(cell => after.allows(:place(:thicket, cell))) == []
    planted = after.savanna.layout.pieces[before.savanna.layout.pieces.size..]
    expect planted.filter(piece => gap_to_line(piece.cell, from, to) > 18.0) == []
    store_game(tab, before)
  }
}

test "a drag that reaches any edge, or runs off it, leaves an unbroken hedge up to it" {
  set_time_limit(240s)
  var luck = random.new(1)
  overshoot = each(0.0, 40.0)
  tab = open_paused(:crossroads)

  // This leaves room for the pointer on every side of the map.
  tab.resize(1500, 800)
  before = player.saved_game(tab, :crossroads)
  var drags = 0
  while drags < 16 {
    to = grid.border[luck.below(grid.border.size)]
    starts = grid.within(to, 6).filter(cell => grid.distance(cell, to) >= 3)
    from = starts[luck.below(starts.size)]
    line = grid.cells.filter(cell => gap_to_line(cell, from, to) < 18.0)
    if line.any(cell => maps.herd.any(rhino => grid.distance(rhino, cell) <= 1)) { continue }

    (start, end) = (map.centers[from], map.centers[to])
    beyond = player.frame_of(tab).pixel_of(end.toward(start, -overshoot / (end - start).length()))
    tab.click("Thorns")
    player.aim(tab, grid.column_of(from), grid.row_of(from))
    tab.pointer_down()
    tab.point_at(css("#map"), beyond.x, beyond.y)
    tab.pointer_up()
    layout = player.saved_game(tab, :crossroads).savanna.layout
    hedge = grid.clumps(grid.cells.filter(cell => layout.blocks(cell)))
    expect hedge.any(cells => cells.has(from) and cells.has(to))
    store_game(tab, before)
    drags += 1
  }
}

test "a touch that the browser takes over places nothing" {
  set_time_limit(120s)
  tab = open_page()
  tab.finger_down(css("#map"), 100.0, 400.0)
  tab.cancel_touch()
  expect text_of(tab, "#left-waterhole") == "4 left"
  tab.finger_down(css("#map"), 100.0, 400.0)
  tab.finger_up()
  expect text_of(tab, "#left-waterhole") == "3 left"
}

test "the keyboard can place a piece, and carry it" {
  set_time_limit(120s)
  tab = open_page()
  tab.focus(css("#map"))
  for _ in 0..6 { tab.press("down") }
  tab.press("enter")
  expect text_of(tab, "#left-waterhole") == "3 left"
  for key in ["enter", "down", "down", "enter"] { tab.press(key) }
  expect look(tab, 21, 23) == "Waterhole" and look(tab, 21, 21) != "Waterhole"
}

test "changing the map in the middle of a touch neither places a piece nor jams the map" {
  set_time_limit(120s)
  tab = open_page()
  tab.finger_down(css("#map"), 100.0, 400.0)
  tab.click("Crossroads")
  tab.finger_up()
  put(tab, "Stump", 20, 15)
  expect text_of(tab, "#left-waterhole") == "1 left" and text_of(tab, "#left-stump") == "0 left"
}

test "a shade tree can be dragged by its crown" {
  set_time_limit(120s)
  tab = open_page()
  expect look(tab, 14, 21) == "Shade tree"
  tab.pointer_down()
  player.aim(tab, 4, 19)
  tab.pointer_up()
  expect look(tab, 4, 19) == "Shade tree" and look(tab, 14, 23) != "Shade tree"
}
