import random
import test_tabs { BrowserTab, becomes_true, css, wait }
import ./player { caption_at, click_map, look, open_page, open_paused, put, store_game, text_of }
import ./rules/design { Draft }
import ./rules/grid { at }
import ./rules/links
import ./rules/route
import ./rules/samples { polish_at }
import ./rules/terrain

with test_tabs

test "a click places the chosen piece, once, and Remove takes it back" {
  set_time_limit(120s)
  tab = open_page()
  put(tab, "Wallow", 4, 19)
  click_map(tab, 4, 19)
  expect text_of(tab, "#left-wallow") == "3 left" and look(tab, 4, 19) == "Wallow"
  put(tab, "Remove", 5, 19)
  expect text_of(tab, "#left-wallow") == "4 left" and look(tab, 4, 19) != "Wallow"
}

test "a piece that doesn't fit isn't spent, and the page says why" {
  set_time_limit(120s)
  tab = open_page()
  put(tab, "Stump", 27, 15)
  expect tab.is_visible("That's too near the rocks.") and text_of(tab, "#left-stump") == "4 left"
}

test "a piece can be dragged, and a plain click doesn't nudge it" {
  set_time_limit(120s)
  tab = open_page()
  click_map(tab, 8, 11)
  expect look(tab, 6, 11) == "Waterhole"
  tab.pointer_down()
  player.aim(tab, 4, 19)
  tab.pointer_up()
  expect look(tab, 4, 19) == "Waterhole" and look(tab, 7, 11) != "Waterhole"
  expect text_of(tab, "#left-waterhole") == "4 left"
}

test "a drag that's called off, or ends somewhere bad, leaves the piece where it was" {
  set_time_limit(120s)
  tab = open_page()
  for ending in ["escape", "rocks", "outside"] {
    player.aim(tab, 7, 11)
    tab.pointer_down()
    player.aim(tab, 4, 19)
    match ending {
      "escape" => tab.press("escape")
      "rocks" => player.aim(tab, 27, 15)
      else => tab.point_at(css("h1"), 5.0, 5.0)
    }

    tab.pointer_up()
    expect look(tab, 7, 11) == "Waterhole" and text_of(tab, "#left-waterhole") == "4 left"
  }
}

test "dragging thorns plants a hedge, until the button is let go" {
  set_time_limit(120s)
  tab = open_page()
  tab.click("Thorns")
  player.aim(tab, 26, 2)
  tab.pointer_down()
  for column in 27..=32 { player.aim(tab, column, 2) }
  tab.pointer_up()
  player.aim(tab, 35, 2)
  expect text_of(tab, "#left-thicket") == "24 left"
}

// Drags with the mouse, which is seen only at these cells.
fn drag_thorns(tab: BrowserTab, cells: [(Int, Int)]) {
  tab.click("Thorns")
  for index, (column, row) in cells {
    player.aim(tab, column, row)
    if index == 0 { tab.pointer_down() }
  }

  tab.pointer_up()
}

test "a hedge has no gaps if it's dragged quickly, from the edge or behind a tree" {
  set_time_limit(120s)
  (cells, middle): (List<(Int, Int)>, Int) = each(
    ([(4, 12), (8, 12), (12, 12)], 6),
    (List.filled_by(10, column => (column, 12)), 3),
    (List.filled_by(11, step => (15 + step, 12)), 21),
  )
  tab = open_paused(:crossroads)
  put(tab, "Shade tree", 20, 15)
  drag_thorns(tab, cells)
  expect player.saved_game(tab, :crossroads).savanna.layout.blocks(at(middle, 12))
}

test "thorns are planted on the edge and stay there, though a wallow is refused" {
  set_time_limit(120s)
  tab = open_paused(:crossroads)
  drag_thorns(tab, [(8, 5), (0, 5)])
  tab.reload()
  put(tab, "Wallow", 20, 0)
  expect tab.is_visible("That's too near the edge.") and text_of(tab, "#left-thicket") == "1 left"
  expect player.saved_game(tab, :crossroads).savanna.layout.pieces.map(it => (it.kind, it.cell))
    == [8, 6, 4, 2, 0].map(column => (Kind.thicket, at(column, 5)))
}

// Whether a walk leads from one open cell to another, on the saved "Crossroads".
fn has_walk(tab: BrowserTab, from: Cell, to: Cell) -> Bool {
  land = player.saved_game(tab, :crossroads).savanna
  expect not land.layout.blocks(from) and not land.layout.blocks(to)
  route.easiest(terrain.costs_for(:rhino, land.layout, land.ground), from, to) is not none
}

test "a hedge that's dragged from edge to edge fences off a corner" {
  set_time_limit(120s)
  tab = open_paused(:crossroads)
  expect has_walk(tab, at(0, 0), at(20, 15))
  drag_thorns(tab, [(0, 5), (6, 5), (6, 0)])
  expect not has_walk(tab, at(0, 0), at(20, 15))
}

// How far a cell's center is from the straight line between two others.
fn gap_to_line(cell: Cell, from: Cell, to: Cell) -> F64 {
  (start, end) = (map.centers[from], map.centers[to])
  gaps = List.filled_by(501, step => start.toward(end, F64(step) / 500.0) - map.centers[cell])
  gaps.map(gap => gap.length()).min() else panic("a line has ends")
}

test "a drag plants thorns along its line until no more fit, and nowhere else" {
  set_time_limit(240s)
  var luck = random.new(1)
  tab = open_paused()
  put(tab, "Shade tree", 20, 15)
  before = player.saved_game(tab, :open)

  // A press on a piece, or on a tree's crown, would lift it.
  starts = grid.cells.filter(cell => {
    before.savanna.layout.pieces.all(piece => grid.distance(piece.cell, cell) > 4)
  })

  for _ in 0..20 {
    from = starts[luck.below(starts.size)]
    to = grid.cells[luck.below(grid.cell_count)]
    drag_thorns(tab, [from, to].map(cell => (grid.column_of(cell), grid.row_of(cell))))
    after = player.saved_game(tab, :open)
    line = grid.cells.filter(cell => gap_to_line(cell, from, to) < 8.0)
    expect line.filter(cell => after.allows(:place(:thicket, cell))) == []
    planted = after.savanna.layout.pieces[before.savanna.layout.pieces.size..]
    expect planted.filter(piece => gap_to_line(piece.cell, from, to) > 18.0) == []
    store_game(tab, before)
  }
}

test "a drag that reaches any edge, or runs off it, leaves an unbroken hedge up to it" {
  set_time_limit(240s)
  var luck = random.new(1)
  overshoot = each(0.0, 40.0)
  tab = open_paused(:crossroads)

  // This leaves room for the pointer on every side of the map.
  tab.resize(1500, 800)
  before = player.saved_game(tab, :crossroads)
  var drags = 0
  while drags < 16 {
    to = grid.border[luck.below(grid.border.size)]
    starts = grid.within(to, 6).filter(cell => grid.distance(cell, to) >= 3)
    from = starts[luck.below(starts.size)]
    line = grid.cells.filter(cell => gap_to_line(cell, from, to) < 18.0)
    if line.any(cell => maps.herd.any(rhino => grid.distance(rhino, cell) <= 1)) { continue }

    (start, end) = (map.centers[from], map.centers[to])
    beyond = player.frame_of(tab).pixel_of(end.toward(start, -overshoot / (end - start).length()))
    tab.click("Thorns")
    player.aim(tab, grid.column_of(from), grid.row_of(from))
    tab.pointer_down()
    tab.point_at(css("#map"), beyond.x, beyond.y)
    tab.pointer_up()
    layout = player.saved_game(tab, :crossroads).savanna.layout
    hedge = grid.clumps(grid.cells.filter(cell => layout.blocks(cell)))
    expect hedge.any(cells => cells.has(from) and cells.has(to))
    store_game(tab, before)
    drags += 1
  }
}

test "a touch that the browser takes over places nothing" {
  set_time_limit(120s)
  tab = open_page()
  tab.finger_down(css("#map"), 100.0, 400.0)
  tab.cancel_touch()
  expect text_of(tab, "#left-waterhole") == "4 left"
  tab.finger_down(css("#map"), 100.0, 400.0)
  tab.finger_up()
  expect text_of(tab, "#left-waterhole") == "3 left"
}

test "the keyboard can place a piece, and carry it" {
  set_time_limit(120s)
  tab = open_page()
  tab.focus(css("#map"))
  for _ in 0..6 { tab.press("down") }
  tab.press("enter")
  expect text_of(tab, "#left-waterhole") == "3 left"
  for key in ["enter", "down", "down", "enter"] { tab.press(key) }
  expect look(tab, 21, 23) == "Waterhole" and look(tab, 21, 21) != "Waterhole"
}

test "pointing at a rhino says what it's doing" {
  set_time_limit(120s)
  tab = open_page()
  tab.click("Crossroads")
  player.aim(tab, 4, 8)
  expect text_of(tab, ".caption") == "Baraka is grazing, with nowhere to go"
  put(tab, "Stump", 30, 8)
  player.aim(tab, 4, 8)
  expect becomes_true(4s, () => text_of(tab, ".caption") == "Baraka is off for a scratch")
}

test "each rhino of an idle herd is named where it's drawn" {
  set_time_limit(120s)
  tab = open_page()
  tab.click("First footsteps")
  tab.click("12×")
  wait(4s)

  // These cells were read off a picture of the page.
  cells = [(10, 16), (3, 16), (8, 12), (8, 18), (4, 13), (11, 14), (5, 18)]
  expect cells.map(((column, row)) => look(tab, column, row))
    == ["Baraka", "Thandi", "Kifaru", "Nomsa", "Jabu", "Zuri", "Old Moses"]
  expect look(tab, 7, 15) == "Waterhole" and look(tab, 7, 22).ends_with("grass")
}

test "changing the map in the middle of a touch neither places a piece nor jams the map" {
  set_time_limit(120s)
  tab = open_page()
  tab.finger_down(css("#map"), 100.0, 400.0)
  tab.click("Crossroads")
  tab.finger_up()
  put(tab, "Stump", 20, 15)
  expect text_of(tab, "#left-waterhole") == "1 left" and text_of(tab, "#left-stump") == "0 left"
}

test "a shade tree can be dragged by its crown" {
  set_time_limit(120s)
  tab = open_page()
  expect look(tab, 14, 21) == "Shade tree"
  tab.pointer_down()
  player.aim(tab, 4, 19)
  tab.pointer_up()
  expect look(tab, 4, 19) == "Shade tree" and look(tab, 14, 23) != "Shade tree"
}

test "Remove asks before it takes a polished stump, and not before it takes a new one" {
  set_time_limit(120s)
  tab = open_paused()
  put(tab, "Remove", 20, 5)
  expect tab.count(css("dialog")) == 1
  expect tab.has_text(
    css("dialog"),
    "Its polish will be lost. Dragging the stump keeps it, if you choose another tool first.",
  )
  tab.press("escape")
  expect caption_at(tab, 20, 5) == "Stump · polish 62"
  click_map(tab, 20, 5)
  tab.click("Remove the stump")
  expect text_of(tab, "#left-stump") == "5 left" and look(tab, 20, 5) != "Stump"
  put(tab, "Stump", 20, 5)
  expect caption_at(tab, 20, 5) == "Stump · polish 0 · drag to move"
  put(tab, "Remove", 20, 5)
  expect tab.count(css("dialog")) == 0 and text_of(tab, "#left-stump") == "5 left"
}

test "a challenge's own stump is refused without a question" {
  set_time_limit(120s)
  tab = open_page()
  tab.click("A new favorite")
  put(tab, "Remove", 37, 4)
  expect tab.is_visible("That one belongs to the challenge, and stays put.")
  expect tab.count(css("dialog")) == 0 and look(tab, 37, 4) == "Stump"
}

test "the keyboard is asked too, and a key that's held down doesn't say yes" {
  set_time_limit(120s)
  key = each("enter", "space")
  tab = open_paused()
  tab.focus(css("#map"))
  for step in ["x", "left"][..] + ["up"; 10] { tab.press(step) }
  tab.key_down(key)
  expect tab.is_visible("Remove this stump?")
  for _ in 0..3 { tab.key_repeat(key) }
  tab.key_up(key)
  tab.press("escape")
  expect text_of(tab, ".caption") == "Stump · polish 62"
  tab.press(key)
  tab.press_in("Remove the stump", "enter")
  expect text_of(tab, "#left-stump") == "5 left"
}

test "a finger is asked too, and its tap doesn't press the button that comes up under it" {
  set_time_limit(120s)
  tab = open_paused()
  put(tab, "Remove", 20, 5)
  (yes, box) = (tab.bounding_box("Remove the stump"), tab.bounding_box(css("#map")))
  tab.click("Cancel")
  pixel = map.Point { x: yes.x + yes.width / 2.0 - box.x, y: yes.y + yes.height / 2.0 - box.y }
  under = map.cell_at(pixel * (map.width / box.width)) else panic("the button isn't over the map")
  var played = Game(:open)
  played.play(:move(at(20, 5), under))
  store_game(tab, played)
  tab.finger_down(css("#map"), pixel.x, pixel.y)
  tab.finger_up()
  wait(1s)
  expect tab.is_visible("Remove this stump?") and text_of(tab, "#left-stump") == "4 left"
  tab.tap("Remove the stump")
  expect text_of(tab, "#left-stump") == "5 left"
}

test "a yes removes a stump that has been rubbed since the question" {
  set_time_limit(120s)
  tab = open_page()
  tab.click("12×")
  put(tab, "Remove", 20, 5)
  wait(4s)
  expect player.saved_game(tab, :open).savanna.layout.pieces.any(piece => piece.polish > 66)
  tab.click("Remove the stump")
  tab.reload()
  expect text_of(tab, ".tools small") == "4 left | 4 left | 5 left | 3 left | 28 left"
}

// The first screen, with a second stump that's rubbed less than the one at (20, 5).
fn two_stumps() -> Game {
  var played = Game(:open)
  played.play(:place(:stump, at(31, 26)))
  while polish_at(played, at(31, 26)) == 0 { played.tick() }
  expect polish_at(played, at(31, 26)) < polish_at(played, at(20, 5))
  played
}

type Meanwhile = rub | move_other | move | remove
type Successor = nothing | wallow | new_stump | other_stump

test "whatever another tab does while the page asks, a yes removes that stump or nothing" {
  set_time_limit(240s)
  (asked, other) = each((at(20, 5), at(31, 26)), (at(31, 26), at(20, 5)))
  is_heard = each(true, false)
  start = two_stumps()
  stump = start.savanna.layout.piece_over(asked) else panic("there's no stump")
  tab = open_paused()
  for meanwhile in Meanwhile.all {
    is_gone = meanwhile is :move | :remove
    for successor in Successor.all.filter(it => is_gone or it == :nothing) {
      store_game(tab, start)
      put(tab, "Remove", grid.column_of(asked), grid.row_of(asked))
      var elsewhere = copy start
      match meanwhile {
        :rub => while polish_at(elsewhere, asked) == stump.polish { elsewhere.tick() }
        :move_other => elsewhere.play(:move(other, at(4, 19)))
        :move => elsewhere.play(:move(asked, at(4, 19)))
        :remove => elsewhere.give_up(stump)
      }

      match successor {
        :nothing => {}
        :wallow => elsewhere.play(:place(:wallow, asked))
        :new_stump => elsewhere.play(:place(:stump, asked))
        :other_stump => elsewhere.play(:move(other, asked))
      }

      store_game(tab, elsewhere, is_heard: is_heard)
      tab.click("Remove the stump")
      expect player.saved_game(tab, :open).savanna.layout.pieces
        == elsewhere.savanna.layout.pieces.filter(piece => is_gone or piece.cell != asked)
    }
  }
}

test "a yes still counts after a move in a tab that hadn't yet seen the latest rub" {
  set_time_limit(120s)
  tab = open_page()
  store_game(tab, Game(:open))
  tab.click("Remove")
  player.aim(tab, 20, 5)
  expect becomes_true(14s, () => text_of(tab, ".caption") == "Stump · polish 64")
  tab.click("Pause")
  click_map(tab, 20, 5)
  var elsewhere = player.saved_game(tab, :open)
  elsewhere.play(:place(:wallow, at(4, 19)))
  store_game(tab, elsewhere)
  tab.click("Remove the stump")
  expect text_of(tab, "#left-stump") == "5 left" and text_of(tab, "#left-wallow") == "3 left"
}

test "a tab that slept while a stump was polished still asks" {
  set_time_limit(120s)
  tab = open_paused()
  put(tab, "Stump", 31, 26)
  store_game(tab, two_stumps(), is_heard: false)
  put(tab, "Remove", 31, 26)
  tab.click("Cancel")
  expect caption_at(tab, 31, 26) == "Stump · polish 2"
}

test "a stump that was rubbed since the last dawn is asked about in another tab, or after a reload" {
  set_time_limit(120s)
  first = open_paused(:crossroads)
  put(first, "Stump", 6, 10)
  player.play_for(first, 9s)
  expect text_of(first, "#day") == "Day 1"
  expect caption_at(first, 6, 10) == "Stump · polish 6 · drag to move"
  is_reloaded = each(false, true)
  if is_reloaded { first.reload() }
  second = if is_reloaded { first } else { open_page() }
  second.click("Pause")
  put(second, "Remove", 6, 10)
  expect second.is_visible("Remove this stump?")
  second.click("Cancel")
  for tab in [first, second] {
    expect text_of(tab, ".stump") == "Favorite stump: Rough bark"
  }

  click_map(second, 6, 10)
  second.click("Remove the stump")
  for tab in [first, second] { expect text_of(tab, "#left-stump") == "1 left" }
}

fn shows_polish(tab: BrowserTab, stump: (Int, Int)) -> Bool {
  caption = caption_at(tab, stump.0, stump.1)
  expect caption.starts_with("Stump · polish ")
  not caption.starts_with("Stump · polish 0")
}

// What may come between a stump's first rub and a try at taking it.
type Interlude = nothing | reload | other_map | hide | drag | other_move | run_on

test "whatever two tabs do, a stump is asked about just when either has shown polish on it" {
  set_time_limit(240s)
  interlude = Interlude.all[each(0..Interlude.all.size)]
  var luck = random.new(Int(interlude))
  link = "/#{links.fragment_of(samples.named("Stumps", Draft { hand: [0, 0, 2, 0, 1] }))}"
  tabs = [open_page(address: link), open_page(address: link)]
  for tab in tabs { tab.click("Pause") }

  // One tab stops the clock soon after the first rub, wherever that falls in the day.
  (runner, placer, actor) = (tabs[0], tabs[luck.below(2)], tabs[luck.below(2)])
  var stumps: List<(Int, Int)> = [(6, 10), (27, 5), (20, 25), (37, 18)]
  luck.shuffle(edit stumps)
  stumps.truncate(2)
  player.play_for(runner, 250ms * luck.below(4), speed: "12×")
  for (column, row) in stumps { put(placer, "Stump", column, row) }
  runner.click("12×")
  expect becomes_true(5s, () => text_of(runner, ".stump").starts_with("Favorite"))
  runner.click("Pause")
  var has_shown = stumps.map(stump => shows_polish(runner, stump))
  match interlude {
    :nothing => {}
    :reload => {
      runner.reload()
      runner.click("Pause")
    }
    :other_map => {
      actor.click("Crossroads")
      player.play_own(actor, "Stumps")
    }
    :hide => for tab in tabs {
      tab.hide()
      tab.show()
    }
    :drag => player.drag(actor, replace(edit stumps[1], (30, 15)), (30, 15))
    :other_move => put(actor, "Thorns", 41, 0)
    :run_on => player.play_for(actor, 250ms, speed: "12×")
  }

  // Undo reaches a stump for as long as putting it down is the latest move.
  var by_undo = interlude is not :drag | :other_move and placer.is_enabled("Undo")
  for index, (column, row) in reverse stumps {
    has_shown[index] = has_shown[index] or tabs.any(tab => shows_polish(tab, (column, row)))
    by_undo = by_undo and luck.chance(0.7)
    taker = if by_undo { placer } else if luck.chance(0.25) { runner } else { tabs[1] }
    if by_undo { taker.click("Undo") } else { put(taker, "Remove", column, row) }
    expect taker.is_visible("Remove this stump?") == has_shown[index]
    if has_shown[index] { taker.click("Remove the stump") }
    for tab in tabs { expect text_of(tab, "#left-stump") == "{2 - index} left" }
  }
}
