// Undo, as a player meets it.
import json
import random
import test_tabs { BrowserTab, becomes_true, css, wait }
import ./player {
  caption_at, chosen_tool, click_map, drag, keep_and_play, open_paused, put, saved_game, saved_text,
  store_game, text_of,
}
import ./rules/grid { Cell, at }
import ./rules/pieces { Kind }
import ./rules/samples

with test_tabs

fn pieces_of(played: Game) -> List<(Kind, Int, Int)> {
  played.savanna.layout.pieces.map(it => (it.kind, grid.column_of(it.cell), grid.row_of(it.cell)))
}

fn saved_pieces(tab: BrowserTab, challenge: Challenge) -> List<(Kind, Int, Int)> {
  pieces_of(saved_game(tab, challenge))
}

test "a piece that's undone is in hand again, and the map is won as if it had never been" {
  set_time_limit(120s)
  tab = open_paused(:crossroads)
  expect tab.is_disabled("Undo")
  put(tab, "Waterhole", 20, 15)
  expect chosen_tool(tab) == "Wallow 1 left"
  tab.click("Undo")
  expect saved_pieces(tab, :crossroads) == [] and chosen_tool(tab) == "Waterhole 1 left"
  expect tab.is_disabled("Undo")
  player.make_four_moves(tab)
  player.play_until(tab, 6)
  expect text_of(tab, "#progress") == "Done on day 6!"

  // An undo takes back neither the win nor the wear.
  notes = text_of(tab, "dd")
  tab.click("Undo")
  expect chosen_tool(tab) == "Shade tree 1 left" and text_of(tab, "#trail") == notes.cut(' ').0
  expect text_of(tab, "#progress") == "Done on day 6!" and text_of(tab, "#day") == "Day 6"
}

test "all the thorns of one drag are one move" {
  set_time_limit(120s)
  tab = open_paused(:nest)
  tab.click("Thorns")
  drag(tab, (10, 24), (18, 24))
  hedge = saved_pieces(tab, :nest)
  click_map(tab, 30, 24)
  expect text_of(tab, "#left-thicket") == "8 left"
  tab.click("Undo")
  expect text_of(tab, "#left-thicket") == "9 left" and saved_pieces(tab, :nest) == hedge
  tab.click("Undo")
  expect text_of(tab, "#left-thicket") == "14 left" and tab.is_disabled("Undo")
}

test "Undo goes back as far as the last 20 moves" {
  set_time_limit(240s)
  tab = open_paused(:first_trail)
  click_map(tab, 10, 15)
  for column in 10..32 { drag(tab, (column, 15), (column + 1, 15)) }
  for column in reverse 12..32 {
    tab.click("Undo")
    expect saved_pieces(tab, :first_trail) == [(:waterhole, 7, 15), (:wallow, column, 15)]
  }

  expect tab.is_disabled("Undo")
}

test "the button only lets go of a piece that's lifted" {
  set_time_limit(120s)
  tab = open_paused(:first_trail)
  tab.focus(css("#map"))
  for key in ["down", "enter", "enter", "right", "right"] { tab.press(key) }
  expect tab.count(css(".carrying")) == 1
  if each(false, true) { tab.tap("Undo") } else { tab.click("Undo") }
  expect tab.count(css(".carrying")) == 0
  expect saved_pieces(tab, :first_trail) == [(:waterhole, 7, 15), (:wallow, 21, 16)]
}

// After two moves, the mouse points at the waterhole, and Enter lifts it.
fn with_lifted_waterhole() -> BrowserTab {
  tab = open_paused(:crossroads)
  put(tab, "Waterhole", 20, 15)
  put(tab, "Wallow", 10, 15)
  player.aim(tab, 20, 15)
  tab.press("enter")
  expect is_lifted(tab)
  tab
}

const both_pieces: List<(Kind, Int, Int)> = [(:waterhole, 20, 15), (:wallow, 10, 15)]

fn is_lifted(tab: BrowserTab) -> Bool { tab.count(css(".carrying")) == 1 }

fn tab_to_undo(tab: BrowserTab) {
  for _ in 0..7 { tab.press("tab") }
  expect tab.is_focused("Undo")
}

test "Undo only lets go of a piece that Enter lifted, though the mouse or the focus left the map" {
  set_time_limit(120s)
  tab = with_lifted_waterhole()
  by_tab = each(false, true)
  if by_tab { tab_to_undo(tab) }
  for left in [2, 1] {
    if by_tab { tab.press("enter") } else { tab.click("Undo") }
    expect not is_lifted(tab) and saved_pieces(tab, :crossroads) == both_pieces[..left]
  }

  expect chosen_tool(tab) == "Wallow 1 left"
}

test "a piece that Enter lifted can be put down once the mouse is back on the map" {
  set_time_limit(120s)
  tab = with_lifted_waterhole()
  tab.hover(css("h1"))
  player.aim(tab, 24, 15)
  tab.press("enter")
  expect saved_pieces(tab, :crossroads) == [(:wallow, 10, 15), (:waterhole, 24, 15)]
  tab.click("Undo")
  expect saved_pieces(tab, :crossroads) == both_pieces
}

// None of these puts a piece down, or asks to let go of it.
type Detour =
  | mouse_off
  | mouse_back
  | enter_with_no_aim
  | drag_off
  | broken_touch
  | tab_on
  | tab_back
  | clock
  | guide
  | my_maps
  | refuse_to_start_over
  | hide
  | dawn_elsewhere

fn take_detour(tab: BrowserTab, detour: Detour) {
  match detour {
    :mouse_off => tab.hover(css("h1"))
    :mouse_back => player.aim(tab, 24, 15)
    :enter_with_no_aim => {
      player.aim(tab, 24, 15)
      tab.hover(css("h1"))
      tab.press_in(css("#map"), "enter")
    }
    :drag_off => {
      player.aim(tab, 24, 15)
      tab.pointer_down()
      tab.point_at(css("h1"), 5.0, 5.0)
      tab.pointer_up()
    }
    :broken_touch => {
      tab.finger_down(css("#map"), 100.0, 400.0)
      tab.cancel_touch()
    }
    :tab_on => tab.press_in(css("#map"), "tab")
    :tab_back => tab.press_in(css("#map"), "shift+tab")
    :clock => for _ in 0..2 { tab.click("Pause") }
    :guide => {
      tab.click("Field guide")
      tab.press("escape")
    }
    :my_maps => for button in ["My maps", "Close"] { tab.click(button) }
    :refuse_to_start_over => for button in ["Start over", "Cancel"] { tab.click(button) }
    :hide => {
      tab.hide()
      tab.show()
    }
    :dawn_elsewhere => {
      var later = saved_game(tab, :crossroads)
      for _ in 0..300 { later.tick() }
      store_game(tab, later)
    }
  }
}

type LettingGo = click | tap | held_enter | space | u | escape | escape_at_tip | tool | other_map

fn let_go(tab: BrowserTab, way: LettingGo) {
  match way {
    :click => tab.click("Undo")
    :tap => tab.tap("Undo")
    :held_enter => {
      tab.focus("Undo")
      tab.key_down("enter")
      for _ in 0..2 { tab.key_repeat("enter") }
      tab.key_up("enter")
    }
    :space => tab.press_in("Undo", "space")
    :u => tab.press("u")
    :escape => tab.press_in("Pause", "escape")
    :escape_at_tip => {
      tab.focus(css("#map"))
      tab_to_undo(tab)
      expect becomes_true(1s, () => tab.is_visible("Take back your latest move."))
      tab.press("escape")
    }
    :tool => tab.click("Stump")
    :other_map => for title in ["Spectacles", "Crossroads"] { tab.click(title) }
  }
}

test "a piece stays lifted through any detour, and no way of letting go takes back a move" {
  set_time_limit(240s)
  var luck = random.new(each(1, 2))
  var detours = List.filled_by(18, index => Detour.all[index % Detour.all.size])
  luck.shuffle(edit detours)
  tab = with_lifted_waterhole()
  for index, way in LettingGo.all {
    if index > 0 {
      player.aim(tab, 20, 15)
      tab.press_in(css("#map"), "enter")
    }

    for detour in detours[2 * index..2 * index + 2] {
      take_detour(tab, detour)
      expect (detour, is_lifted(tab)) == (detour, true)
    }

    let_go(tab, way)
    expect (way, is_lifted(tab), saved_pieces(tab, :crossroads)) == (way, false, both_pieces)
  }
}

test "a lifted piece is let go if another tab takes it away, and not for another piece's move" {
  set_time_limit(120s)
  first = with_lifted_waterhole()
  second = open_paused(:crossroads)
  drag(second, (10, 15), (10, 20))
  expect is_lifted(first)
  put(second, "Remove", 20, 15)
  put(second, "Stump", 20, 15)
  expect not is_lifted(first)
}

test "the moves are forgotten on another map, and when another tab makes one" {
  set_time_limit(120s)
  first = open_paused(:crossroads)
  put(first, "Stump", 20, 15)
  first.click("Spectacles")
  expect first.is_disabled("Undo")
  first.click("Crossroads")
  expect saved_pieces(first, :crossroads) == [(:stump, 20, 15)] and first.is_disabled("Undo")
  drag(first, (20, 15), (24, 15))
  second = open_paused(:crossroads)
  expect second.is_disabled("Undo") and not first.is_disabled("Undo")
  put(second, "Wallow", 10, 15)
  expect first.is_disabled("Undo")
  second.click("Undo")
  expect saved_pieces(first, :crossroads) == [(:stump, 24, 15)]
  for tab in [first, second] {
    expect caption_at(tab, 24, 15).starts_with("Stump") and tab.is_disabled("Undo")
    expect text_of(tab, "#left-wallow") == "1 left"
  }
}

test "the moves are forgotten on starting over or reloading, but not after a no" {
  set_time_limit(120s)
  tab = open_paused(:crossroads)
  put(tab, "Stump", 20, 15)
  tab.click("Start over")
  tab.click("Cancel")
  expect not tab.is_disabled("Undo")
  if each(false, true) {
    tab.reload()
  } else {
    tab.click("Start over")
    tab.click("Start again")
  }

  expect tab.is_disabled("Undo")
}

// A paused tab, whose stump at (20, 15) has been rubbed since it was put down.
fn with_rubbed_stump() -> BrowserTab {
  tab = open_paused(:crossroads)
  put(tab, "Stump", 20, 15)
  player.play_until(tab, 2)
  expect text_of(tab, "#left-stump") == "0 left" and caption_at(tab, 20, 15) == rubbed
  tab
}

const rubbed = "Stump · polish 14 · drag to move"

test "Undo asks before it takes a stump that has been polished, and a no keeps the move" {
  set_time_limit(120s)
  tab = with_rubbed_stump()
  tab.click("Undo")
  expect tab.is_visible("Remove this stump?")
  tab.click("Cancel")
  expect caption_at(tab, 20, 15) == rubbed and chosen_tool(tab) == "Waterhole 1 left"
  tab.click("Undo")
  tab.click("Remove the stump")
  expect saved_pieces(tab, :crossroads) == [] and chosen_tool(tab) == "Stump 1 left"
  expect tab.is_disabled("Undo")
}

test "Undo asks about a stump that another tab has rubbed since the last dawn, and only then" {
  set_time_limit(120s)
  first = open_paused(:crossroads)
  put(first, "Stump", 6, 10)
  second = open_paused(:crossroads)
  if each(false, true) {
    player.play_for(second, 9s)
    first.click("Undo")
    expect first.is_visible("Remove this stump?")
    first.click("Cancel")
    expect text_of(first, "#left-stump") == "0 left" and first.is_enabled("Undo")
    first.click("Undo")
    first.click("Remove the stump")
  } else {
    first.click("Undo")
  }

  expect chosen_tool(first) == "Stump 1 left" and text_of(second, "#left-stump") == "1 left"
}

test "a stump that was removed after a yes comes back with its polish, and is asked about again" {
  set_time_limit(120s)
  tab = with_rubbed_stump()
  put(tab, "Remove", 20, 15)
  tab.click("Remove the stump")
  tab.click("Undo")
  expect caption_at(tab, 20, 15) == "Stump · polish 14" and chosen_tool(tab) == "Remove"
  tab.click("Undo")
  tab.click("Remove the stump")
  expect saved_pieces(tab, :crossroads) == [] and tab.is_disabled("Undo")
}

test "thorns wait for an animal to leave before they're put back" {
  set_time_limit(120s)
  tab = open_paused(:open)
  put(tab, "Thorns", 26, 20)
  put(tab, "Remove", 26, 20)
  var later = saved_game(tab, :open)
  for is_in_way in [true, false] {
    while later.allows(:place(:thicket, at(26, 20))) == is_in_way { later.tick() }
    store_game(tab, later)
    tab.click("Undo")
    expect tab.is_visible("An animal is standing there.")
    expect saved_pieces(tab, :open).has((:thicket, 26, 20)) == (not is_in_way)
  }
}

test "the button, U and Ctrl+Z each take back a move, which stays undone after a reload" {
  set_time_limit(120s)
  tab = open_paused(:open)
  start = pieces_of(Game(:open))
  drag(tab, (7, 11), (10, 18))
  put(tab, "Remove", 35, 9)
  put(tab, "Wallow", 34, 9)
  tab.click("Undo")
  expect text_of(tab, "#left-wallow") == "4 left" and text_of(tab, "#left-shade") == "4 left"
  tab.press("u")
  expect text_of(tab, "#left-shade") == "3 left" and saved_pieces(tab, :open).has((:shade, 35, 9))
  expect saved_pieces(tab, :open).has((:waterhole, 10, 18))
  tab.press(each("ctrl+z", "meta+z"))
  expect saved_pieces(tab, :open) == start
  before = player.maps_and_games(tab)
  tab.press("u")
  expect player.maps_and_games(tab) == before and tab.is_disabled("Undo")
  tab.reload()
  expect saved_pieces(tab, :open) == start and caption_at(tab, 7, 11).starts_with("Waterhole")
}

test "a refused move doesn't count, and U only lets go of a piece that's lifted" {
  set_time_limit(120s)
  tab = open_paused(:first_trail)
  click_map(tab, 35, 15)
  drag(tab, (7, 15), (7, 20))
  drag(tab, (35, 15), (22, 9))
  expect tab.count(css(".toast")) == 2
  player.aim(tab, 35, 15)
  for key in ["enter", "left", "left", "left"] { tab.press(key) }
  expect tab.count(css(".carrying")) == 1
  tab.press("u")
  expect tab.count(css(".carrying")) == 0
  expect saved_pieces(tab, :first_trail) == [(:waterhole, 7, 15), (:wallow, 35, 15)]
  tab.press("u")
  expect chosen_tool(tab) == "Wallow 1 left" and tab.is_disabled("Undo")
}

test "U lets go of a piece that's being dragged, even before any move" {
  set_time_limit(120s)
  tab = open_paused(:open)
  player.aim(tab, 7, 11)
  tab.pointer_down()
  player.aim(tab, 10, 18)
  tab.press("u")
  tab.pointer_up()
  expect caption_at(tab, 7, 11).starts_with("Waterhole") and tab.is_disabled("Undo")
}

test "U in the middle of a hedge takes back its thorns, and ends the drag" {
  set_time_limit(120s)
  tab = open_paused(:nest)
  put(tab, "Thorns", 30, 24)
  player.aim(tab, 10, 24)
  tab.pointer_down()
  player.aim(tab, 14, 24)
  expect text_of(tab, "#left-thicket") == "10 left"
  tab.press("u")
  player.aim(tab, 18, 24)
  tab.pointer_up()
  expect saved_pieces(tab, :nest)[2..] == [(:thicket, 30, 24)]
}

test "a key that's held down undoes once, and none undoes behind a dialog, or redoes" {
  set_time_limit(120s)
  tab = open_paused(:crossroads)
  player.make_four_moves(tab)
  tab.key_down("u")
  for _ in 0..3 { tab.key_repeat("u") }
  tab.key_up("u")
  for key in ["ctrl+shift+z", "ctrl+y", "z"] { tab.press(key) }
  for opener in ["Field guide", "My maps", "Start over"] {
    tab.click(opener)
    for key in ["u", "ctrl+z", "escape"] { tab.press(key) }
  }

  // The button that had the focus goes with its map.
  _ = player.keep(tab, "1", samples.four_ways([]))
  for button in ["My maps", "Delete Four ways", "Delete the map"] { tab.click(button) }
  tab.press("u")
  expect saved_pieces(tab, :crossroads).size == 3
}

test "the keys still work once the button that had the focus is disabled" {
  set_time_limit(120s)
  tab = open_paused(:crossroads)
  put(tab, "Stump", 20, 15)
  tab.press_in("Undo", "enter")
  expect tab.is_disabled("Undo")
  tab.press("x")
  expect chosen_tool(tab) == "Remove"
}

test "the maker has no Undo, and a map that's made has one that leaves its fixed pieces" {
  set_time_limit(120s)
  tab = open_paused(:crossroads)
  put(tab, "Stump", 20, 15)
  tab.click("My maps")
  tab.click("New map")
  put(tab, "Waterhole", 9, 15)
  for key in ["u", "ctrl+z"] { tab.press(key) }
  tab.type("Wallow in hand", "1")
  tab.press_in("Name", "u")
  expect not tab.is_visible("Undo") and tab.value("Name") == "u"
  tab.click("Save and play")
  expect tab.is_disabled("Undo")
  put(tab, "Wallow", 26, 6)
  tab.click("Undo")
  expect chosen_tool(tab) == "Wallow 1 left" and caption_at(tab, 9, 15) == "Waterhole · fixed"
  expect tab.is_disabled("Undo") and saved_pieces(tab, :crossroads) == [(:stump, 20, 15)]
}

test "two tabs that are both running keep the moves through each other's dawns" {
  set_time_limit(120s)
  (first, second) = (open_paused(:open), open_paused(:open))
  for tab in [first, second] { tab.click("12×") }
  drag(first, (20, 5), (23, 5))
  expect becomes_true(10s, () => text_of(first, "#day") == "Day 3")
  expect second.is_disabled("Undo")
  first.click("Undo")
  expect becomes_true(10s, () => text_of(first, "#day") == "Day 4")
  expect saved_pieces(first, :open) == pieces_of(Game(:open))
  expect saved_game(first, :open).savanna.layout.pieces[2].polish > 62
}

type Elsewhere = days_pass | move | move_and_undo | give_up_stump | start_over

// Another tab saves the open savanna, and this one isn't told.
fn do_unheard(tab: BrowserTab, elsewhere: Elsewhere) -> Game {
  var other = saved_game(tab, :open)
  match elsewhere {
    :days_pass => for _ in 0..300 { other.tick() }
    :move => other.play(:remove(at(9, 4)))
    :move_and_undo => {
      other.play(:place(:wallow, at(30, 3)))
      other.take_back(:placed(:wallow, [at(30, 3)]))
    }
    :give_up_stump => other.give_up(copy other.savanna.layout.pieces[2])
    :start_over => other = Game(:open)
  }

  store_game(tab, other, is_heard: false)
  other
}

test "a tab that slept undoes nothing, unless only days have passed in the other" {
  set_time_limit(240s)
  tab = open_paused(:open)
  for elsewhere in Elsewhere.all {
    store_game(tab, Game(:open))
    put(tab, "Shade tree", 4, 19)
    other = do_unheard(tab, elsewhere)
    tab.click("Undo")
    saved = saved_game(tab, :open)
    expect pieces_of(saved) == pieces_of(if elsewhere == :days_pass { Game(:open) } else { other })
    expect saved.savanna.ticks == other.savanna.ticks and tab.is_disabled("Undo")
  }
}

test "a yes to Undo's question does nothing if another tab has made a move meanwhile" {
  set_time_limit(240s)
  var placed = Game(:open)
  placed.play(:place(:stump, at(31, 26)))
  while placed.savanna.layout.pieces[7].polish == 0 { placed.tick() }
  tab = open_paused(:open)
  for elsewhere in Elsewhere.all {
    store_game(tab, Game(:open))
    put(tab, "Stump", 31, 26)

    // The page hasn't heard of the rub either, and still has to ask.
    store_game(tab, placed, is_heard: false)
    tab.click("Undo")
    other = do_unheard(tab, elsewhere)
    tab.click("Remove the stump")
    is_undone = elsewhere == :days_pass
    expect saved_pieces(tab, :open) == pieces_of(if is_undone { Game(:open) } else { other })
    expect is_undone != tab.is_visible("That move can no longer be undone, so nothing was removed.")
  }
}

test "a hidden tab forgets its moves though another starts over and makes the same ones" {
  set_time_limit(120s)
  (first, second) = (open_paused(:crossroads), open_paused(:crossroads))
  put(first, "Stump", 20, 15)
  first.hide()
  second.click("Start over")
  second.click("Start again")
  put(second, "Stump", 20, 15)
  first.show()
  expect first.is_disabled("Undo") and not second.is_disabled("Undo")
}

test "an undo that was meant for a map which has since been deleted touches no other" {
  set_time_limit(120s)
  tab = open_paused(:open)
  put(tab, "Wallow", 4, 19)
  before = saved_pieces(tab, :open)
  _ = keep_and_play(tab, samples.four_ways([]))
  put(tab, "Wallow", 4, 19)
  tab.store(:local, "rhinos.map.1", none, is_heard: false)
  tab.click("Undo")
  expect text_of(tab, "h2") == "Open savanna" and tab.is_disabled("Undo")
  expect saved_pieces(tab, :open) == before and chosen_tool(tab) == "Waterhole 4 left"
}

test "Undo works with no room to save" {
  set_time_limit(120s)
  tab = open_paused(:crossroads)
  put(tab, "Stump", 20, 15)
  tab.set_storage_full(true)
  put(tab, "Wallow", 10, 15)
  for _ in 0..2 { tab.click("Undo") }
  expect text_of(tab, ".tools small") == "1 left | 1 left | 1 left | 1 left | 6 left"
}

test "a game in which Undo is never used is saved just as its moves alone would leave it" {
  set_time_limit(120s)
  tab = open_paused(:open)
  drag(tab, (7, 11), (10, 18))
  put(tab, "Remove", 20, 5)
  tab.click("Remove the stump")
  tab.click("Thorns")
  drag(tab, (26, 2), (28, 2))
  player.play_until(tab, 3)

  var plain = Game(:open)
  plain.play(:move(at(7, 11), at(10, 18)))
  plain.give_up(plain.savanna.layout.piece_over(at(20, 5)) else panic("there's no stump"))
  for column in [26, 28] { plain.play(:place(:thicket, at(column, 2))) }
  while plain.day() < 3 { plain.tick() }
  expect saved_text(tab, :open) == json.encode(plain)
}

test "a hedge of more thorns than there are undos is still one move" {
  set_time_limit(120s)
  tab = open_paused(:open)
  put(tab, "Wallow", 4, 19)
  before = saved_pieces(tab, :open)
  tab.click("Thorns")
  player.aim(tab, 0, 0)
  tab.pointer_down()
  for (column, row) in [(41, 0), (41, 29)] { player.aim(tab, column, row) }
  tab.pointer_up()
  expect text_of(tab, "#left-thicket") == "0 left"
  tab.click("Undo")
  expect saved_pieces(tab, :open) == before and not tab.is_disabled("Undo")
}
