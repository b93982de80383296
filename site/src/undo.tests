// Undo, as a player meets it. See lifting.tests and stump_question.tests too.
import json
import test_tabs { becomes_true }
import ./player {
  caption_at, chosen_tool, click_map, do_unheard, drag, keep_and_play, open_paused, pieces_of, put,
  saved_game, saved_pieces, saved_text, store_game, text_of,
}
import ./rules/game { Game }
import ./rules/grid { at }
import ./rules/samples

with test_tabs

test "a piece that's undone is in hand again, and the map is won as if it had never been" {
  set_time_limit(120s)
  tab = open_paused(:crossroads)
  expect tab.is_disabled("Undo")
  put(tab, "Waterhole", 20, 15)
  expect chosen_tool(tab) == "Wallow 1 left"
  tab.click("Undo")
  expect saved_pieces(tab, :crossroads) == [] and chosen_tool(tab) == "Waterhole 1 left"
  expect tab.is_disabled("Undo")
  player.make_four_moves(tab)
  player.play_until(tab, 6)
  expect text_of(tab, "#progress") == "Done on day 6!"

  // An undo takes back neither the win nor the wear.
  notes = text_of(tab, "dd")
  tab.click("Undo")
  expect chosen_tool(tab) == "Shade tree 1 left" and text_of(tab, "#trail") == notes.cut(' ').0
  expect text_of(tab, "#progress") == "Done on day 6!" and text_of(tab, "#day") == "Day 6"
}

test "all the thorns of one drag are one move" {
  set_time_limit(120s)
  tab = open_paused(:nest)
  tab.click("Thorns")
  drag(tab, (10, 24), (18, 24))
  hedge = saved_pieces(tab, :nest)
  click_map(tab, 30, 24)
  expect text_of(tab, "#left-thicket") == "8 left"
  tab.click("Undo")
  expect text_of(tab, "#left-thicket") == "9 left" and saved_pieces(tab, :nest) == hedge
  tab.click("Undo")
  expect text_of(tab, "#left-thicket") == "14 left" and tab.is_disabled("Undo")
}

test "Undo goes back as far as the last 20 moves" {
  set_time_limit(240s)
  tab = open_paused(:first_trail)
  click_map(tab, 10, 15)
  for column in 10..32 { drag(tab, (column, 15), (column + 1, 15)) }
  for column in reverse 12..32 {
    tab.click("Undo")
    expect saved_pieces(tab, :first_trail) == [(:waterhole, 7, 15), (:wallow, column, 15)]
  }

  expect tab.is_disabled("Undo")
}

test "the moves are forgotten on another map, and when another tab makes one" {
  set_time_limit(120s)
  first = open_paused(:crossroads)
  put(first, "Stump", 20, 15)
  first.click("Spectacles")
  expect first.is_disabled("Undo")
  first.click("Crossroads")
  expect saved_pieces(first, :crossroads) == [(:stump, 20, 15)] and first.is_disabled("Undo")
  drag(first, (20, 15), (24, 15))
  second = open_paused(:crossroads)
  expect second.is_disabled("Undo") and not first.is_disabled("Undo")
  put(second, "Wallow", 10, 15)
  expect first.is_disabled("Undo")
  second.click("Undo")
  expect saved_pieces(first, :crossroads) == [(:stump, 24, 15)]
  for tab in [first, second] {
    expect caption_at(tab, 24, 15).starts_with("Stump") and tab.is_disabled("Undo")
    expect text_of(tab, "#left-wallow") == "1 left"
  }
}

test "the moves are forgotten on starting over or reloading, but not after a no" {
  set_time_limit(120s)
  tab = open_paused(:crossroads)
  put(tab, "Stump", 20, 15)
  tab.click("Start over")
  tab.click("Cancel")
  expect not tab.is_disabled("Undo")
  if each(false, true) {
    tab.reload()
  } else {
    tab.click("Start over")
    tab.click("Start again")
  }

  expect tab.is_disabled("Undo")
}

test "thorns wait for an animal to leave before they're put back" {
  set_time_limit(120s)
  tab = open_paused(:open)
  put(tab, "Thorns", 26, 20)
  put(tab, "Remove", 26, 20)
  var later = saved_game(tab, :open)
  for is_in_way in [true, false] {
    while later.allows(:place(:thicket, at(26, 20))) == is_in_way { later.tick() }
    store_game(tab, later)
    tab.click("Undo")
    expect tab.is_visible("An animal is standing there.")
    expect saved_pieces(tab, :open).has((:thicket, 26, 20)) == (not is_in_way)
  }
}

test "the button, U and Ctrl+Z each take back a move, which stays undone after a reload" {
  set_time_limit(120s)
  tab = open_paused(:open)
  start = pieces_of(Game(:open))
  drag(tab, (7, 11), (10, 18))
  put(tab, "Remove", 35, 9)
  put(tab, "Wallow", 34, 9)
  tab.click("Undo")
  expect text_of(tab, "#left-wallow") == "4 left" and text_of(tab, "#left-shade") == "4 left"
  tab.press("u")
  expect text_of(tab, "#left-shade") == "3 left" and saved_pieces(tab, :open).has((:shade, 35, 9))
  expect saved_pieces(tab, :open).has((:waterhole, 10, 18))
  tab.press(each("ctrl+z", "meta+z"))
  expect saved_pieces(tab, :open) == start
  before = player.maps_and_games(tab)
  tab.press("u")
  expect player.maps_and_games(tab) == before and tab.is_disabled("Undo")
  tab.reload()
  expect saved_pieces(tab, :open) == start and caption_at(tab, 7, 11).starts_with("Waterhole")
}

test "U in the middle of a hedge takes back its thorns, and ends the drag" {
  set_time_limit(120s)
  tab = open_paused(:nest)
  put(tab, "Thorns", 30, 24)
  player.aim(tab, 10, 24)
  tab.pointer_down()
  player.aim(tab, 14, 24)
  expect text_of(tab, "#left-thicket") == "10 left"
  tab.press("u")
  player.aim(tab, 18, 24)
  tab.pointer_up()
  expect saved_pieces(tab, :nest)[2..] == [(:thicket, 30, 24)]
}

test "a key that's held down undoes once, and none undoes behind a dialog, or redoes" {
  set_time_limit(120s)
  tab = open_paused(:crossroads)
  player.make_four_moves(tab)
  tab.key_down("u")
  for _ in 0..3 { tab.key_repeat("u") }
  tab.key_up("u")
  for key in ["ctrl+shift+z", "ctrl+y", "z"] { tab.press(key) }
  for opener in ["Field guide", "My maps", "Start over"] {
    tab.click(opener)
    for key in ["u", "ctrl+z", "escape"] { tab.press(key) }
  }

  // The button that had the focus goes with its map.
  _ = player.keep(tab, "1", samples.four_ways([]))
  for button in ["My maps", "Delete Four ways", "Delete the map"] { tab.click(button) }
  tab.press("u")
  expect saved_pieces(tab, :crossroads).size == 3
}

test "the keys still work once the button that had the focus is disabled" {
  set_time_limit(120s)
  tab = open_paused(:crossroads)
  put(tab, "Stump", 20, 15)
  tab.press_in("Undo", "enter")
  expect tab.is_disabled("Undo")
  tab.press("x")
  expect chosen_tool(tab) == "Remove"
}

test "the maker has no Undo, and a map that's made has one that leaves its fixed pieces" {
  set_time_limit(120s)
  tab = open_paused(:crossroads)
  put(tab, "Stump", 20, 15)
  tab.click("My maps")
  tab.click("New map")
  put(tab, "Waterhole", 9, 15)
  for key in ["u", "ctrl+z"] { tab.press(key) }
  tab.type("Wallow in hand", "1")
  tab.press_in("Name", "u")
  expect not tab.is_visible("Undo") and tab.value("Name") == "u"
  tab.click("Save and play")
  expect tab.is_disabled("Undo")
  put(tab, "Wallow", 26, 6)
  tab.click("Undo")
  expect chosen_tool(tab) == "Wallow 1 left" and caption_at(tab, 9, 15) == "Waterhole · fixed"
  expect tab.is_disabled("Undo") and saved_pieces(tab, :crossroads) == [(:stump, 20, 15)]
}

test "two tabs that are both running keep the moves through each other's dawns" {
  set_time_limit(120s)
  (first, second) = (open_paused(:open), open_paused(:open))
  for tab in [first, second] { tab.click("12×") }
  drag(first, (20, 5), (23, 5))
  expect becomes_true(10s, () => text_of(first, "#day") == "Day 3")
  expect second.is_disabled("Undo")
  first.click("Undo")
  expect becomes_true(10s, () => text_of(first, "#day") == "Day 4")
  expect saved_pieces(first, :open) == pieces_of(Game(:open))
  expect saved_game(first, :open).savanna.layout.pieces[2].polish > 62
}

test "a tab that slept undoes nothing, unless only days have passed in the other" {
  set_time_limit(240s)
  tab = open_paused(:open)
  for elsewhere in player.Elsewhere.all {
    store_game(tab, Game(:open))
    put(tab, "Shade tree", 4, 19)
    other = do_unheard(tab, elsewhere)
    tab.click("Undo")
    saved = saved_game(tab, :open)
    expect pieces_of(saved) == pieces_of(if elsewhere == :days_pass { Game(:open) } else { other })
    expect saved.savanna.ticks == other.savanna.ticks and tab.is_disabled("Undo")
  }
}

test "a hidden tab forgets its moves though another starts over and makes the same ones" {
  set_time_limit(120s)
  (first, second) = (open_paused(:crossroads), open_paused(:crossroads))
  put(first, "Stump", 20, 15)
  first.hide()
  second.click("Start over")
  second.click("Start again")
  put(second, "Stump", 20, 15)
  first.show()
  expect first.is_disabled("Undo") and not second.is_disabled("Undo")
}

test "an undo that was meant for a map which has since been deleted touches no other" {
  set_time_limit(120s)
  tab = open_paused(:open)
  put(tab, "Wallow", 4, 19)
  before = saved_pieces(tab, :open)
  _ = keep_and_play(tab, samples.four_ways([]))
  put(tab, "Wallow", 4, 19)
  tab.store(:local, "rhinos.map.1", none, is_heard: false)
  tab.click("Undo")
  expect text_of(tab, "h2") == "Open savanna" and tab.is_disabled("Undo")
  expect saved_pieces(tab, :open) == before and chosen_tool(tab) == "Waterhole 4 left"
}

test "Undo works with no room to save" {
  set_time_limit(120s)
  tab = open_paused(:crossroads)
  put(tab, "Stump", 20, 15)
  tab.set_storage_full(true)
  put(tab, "Wallow", 10, 15)
  for _ in 0..2 { tab.click("Undo") }
  expect text_of(tab, ".tools small") == "1 left | 1 left | 1 left | 1 left | 6 left"
}

test "a game in which Undo is never used is saved just as its moves alone would leave it" {
  set_time_limit(120s)
  tab = open_paused(:open)
  drag(tab, (7, 11), (10, 18))
  put(tab, "Remove", 20, 5)
  tab.click("Remove the stump")
  tab.click("Thorns")
  drag(tab, (26, 2), (28, 2))
  player.play_until(tab, 3)

  var plain = Game(:open)
  plain.play(:move(at(7, 11), at(10, 18)))
  plain.give_up(plain.savanna.layout.piece_over(at(20, 5)) else panic("there's no stump"))
  for column in [26, 28] { plain.play(:place(:thicket, at(column, 2))) }
  while plain.day() < 3 { plain.tick() }
  expect saved_text(tab, :open) == json.encode(plain)
}

test "a hedge of more thorns than there are undos is still one move" {
  set_time_limit(120s)
  tab = open_paused(:open)
  put(tab, "Wallow", 4, 19)
  before = saved_pieces(tab, :open)
  tab.click("Thorns")
  player.aim(tab, 0, 0)
  tab.pointer_down()
  for (column, row) in [(41, 0), (41, 29)] { player.aim(tab, column, row) }
  tab.pointer_up()
  expect text_of(tab, "#left-thicket") == "0 left"
  tab.click("Undo")
  expect saved_pieces(tab, :open) == before and not tab.is_disabled("Undo")
}

test "a click with no piece left, or with none to remove, says so and is no move" {
  set_time_limit(120s)
  tab = open_paused(:first_trail)
  put(tab, "Wallow", 35, 15)
  click_map(tab, 20, 20)
  expect tab.is_visible("You have no more of those. Drag one to move it.")
  put(tab, "Remove", 20, 20)
  expect tab.is_visible("There's no piece there.")
  tab.click("Undo")
  expect chosen_tool(tab) == "Wallow 1 left" and tab.is_disabled("Undo")
}
