// A piece that's lifted: what keeps it so, and what lets go of it.
import random
import test_tabs { BrowserTab, becomes_true, css }
import ./player {
  caption_at, chosen_tool, click_map, drag, open_paused, put, saved_game, saved_pieces, store_game,
}
import ./rules/pieces { Kind }

with test_tabs

fn is_lifted(tab: BrowserTab) -> Bool { tab.count(css(".carrying")) == 1 }

test "the button only lets go of a piece that's lifted" {
  set_time_limit(120s)
  tab = open_paused(:first_trail)
  tab.focus(css("#map"))
  for key in ["down", "enter", "enter", "right", "right"] { tab.press(key) }
  expect is_lifted(tab)
  if each(false, true) { tab.tap("Undo") } else { tab.click("Undo") }
  expect tab.count(css(".carrying")) == 0
  expect saved_pieces(tab, :first_trail) == [(:waterhole, 7, 15), (:wallow, 21, 16)]
}

// After two moves, the mouse points at the waterhole, and Enter lifts it.
fn with_lifted_waterhole() -> BrowserTab {
  tab = open_paused(:crossroads)
  put(tab, "Waterhole", 20, 15)
  put(tab, "Wallow", 10, 15)
  player.aim(tab, 20, 15)
  tab.press("enter")
  expect is_lifted(tab)
  tab
}

const both_pieces: List<(Kind, Int, Int)> = [(:waterhole, 20, 15), (:wallow, 10, 15)]

fn tab_to_undo(tab: BrowserTab) {
  for _ in 0..7 { tab.press("tab") }
  expect tab.is_focused("Undo")
}

test "Undo only lets go of a piece that Enter lifted, though the mouse or the focus left the map" {
  set_time_limit(120s)
  tab = with_lifted_waterhole()
  by_tab = each(false, true)
  if by_tab { tab_to_undo(tab) }
  for left in [2, 1] {
    if by_tab { tab.press("enter") } else { tab.click("Undo") }
    expect not is_lifted(tab) and saved_pieces(tab, :crossroads) == both_pieces[..left]
  }

  expect chosen_tool(tab) == "Wallow 1 left"
}

test "a piece that Enter lifted can be put down once the mouse is back on the map" {
  set_time_limit(120s)
  tab = with_lifted_waterhole()
  tab.hover(css("h1"))
  player.aim(tab, 24, 15)
  tab.press("enter")
  expect saved_pieces(tab, :crossroads) == [(:wallow, 10, 15), (:waterhole, 24, 15)]
  tab.click("Undo")
  expect saved_pieces(tab, :crossroads) == both_pieces
}

// None of these puts a piece down, or asks to let go of it.
type Detour =
  | mouse_off
  | mouse_back
  | enter_with_no_aim
  | drag_off
  | broken_touch
  | tab_on
  | tab_back
  | clock
  | guide
  | my_maps
  | refuse_to_start_over
  | hide
  | dawn_elsewhere

fn take_detour(tab: BrowserTab, detour: Detour) {
  match detour {
    :mouse_off => tab.hover(css("h1"))
    :mouse_back => player.aim(tab, 24, 15)
    :enter_with_no_aim => {
      player.aim(tab, 24, 15)
      tab.hover(css("h1"))
      tab.press_in(css("#map"), "enter")
    }
    :drag_off => {
      player.aim(tab, 24, 15)
      tab.pointer_down()
      tab.point_at(css("h1"), 5.0, 5.0)
      tab.pointer_up()
    }
    :broken_touch => {
      tab.finger_down(css("#map"), 100.0, 400.0)
      tab.cancel_touch()
    }
    :tab_on => tab.press_in(css("#map"), "tab")
    :tab_back => tab.press_in(css("#map"), "shift+tab")
    :clock => for _ in 0..2 { tab.click("Pause") }
    :guide => {
      tab.click("Field guide")
      tab.press("escape")
    }
    :my_maps => for button in ["My maps", "Close"] { tab.click(button) }
    :refuse_to_start_over => for button in ["Start over", "Cancel"] { tab.click(button) }
    :hide => {
      tab.hide()
      tab.show()
    }
    :dawn_elsewhere => {
      var later = saved_game(tab, :crossroads)
      for _ in 0..300 { later.tick() }
      store_game(tab, later)
    }
  }
}

type LettingGo = click | tap | held_enter | space | u | escape | escape_at_tip | tool | other_map

fn let_go(tab: BrowserTab, way: LettingGo) {
  match way {
    :click => tab.click("Undo")
    :tap => tab.tap("Undo")
    :held_enter => {
      tab.focus("Undo")
      tab.key_down("enter")
      for _ in 0..2 { tab.key_repeat("enter") }
      tab.key_up("enter")
    }
    :space => tab.press_in("Undo", "space")
    :u => tab.press("u")
    :escape => tab.press_in("Pause", "escape")
    :escape_at_tip => {
      tab.focus(css("#map"))
      tab_to_undo(tab)
      expect becomes_true(1s, () => tab.is_visible("Take back your latest move."))
      tab.press("escape")
    }
    :tool => tab.click("Stump")
    :other_map => for title in ["Spectacles", "Crossroads"] { tab.click(title) }
  }
}

test "a piece stays lifted through any detour, and no way of letting go takes back a move" {
  set_time_limit(240s)
  var luck = random.new(each(1, 2))
  var detours = List.filled_by(18, index => Detour.all[index % Detour.all.size])
  luck.shuffle(edit detours)
  tab = with_lifted_waterhole()
  for index, way in LettingGo.all {
    if index > 0 {
      player.aim(tab, 20, 15)
      tab.press_in(css("#map"), "enter")
    }

    for detour in detours[2 * index..2 * index + 2] {
      take_detour(tab, detour)
      expect (detour, is_lifted(tab)) == (detour, true)
    }

    let_go(tab, way)
    expect (way, is_lifted(tab), saved_pieces(tab, :crossroads)) == (way, false, both_pieces)
  }
}

test "a lifted piece is let go if another tab takes it away, and not for another piece's move" {
  set_time_limit(120s)
  first = with_lifted_waterhole()
  second = open_paused(:crossroads)
  drag(second, (10, 15), (10, 20))
  expect is_lifted(first)
  put(second, "Remove", 20, 15)
  put(second, "Stump", 20, 15)
  expect not is_lifted(first)
}

test "a refused move doesn't count, and U only lets go of a piece that's lifted" {
  set_time_limit(120s)
  tab = open_paused(:first_trail)
  click_map(tab, 35, 15)
  drag(tab, (7, 15), (7, 20))
  drag(tab, (35, 15), (22, 9))
  expect tab.count(css(".toast")) == 2
  player.aim(tab, 35, 15)
  for key in ["enter", "left", "left", "left"] { tab.press(key) }
  expect is_lifted(tab)
  tab.press("u")
  expect tab.count(css(".carrying")) == 0
  expect saved_pieces(tab, :first_trail) == [(:waterhole, 7, 15), (:wallow, 35, 15)]
  tab.press("u")
  expect chosen_tool(tab) == "Wallow 1 left" and tab.is_disabled("Undo")
}

test "U lets go of a piece that's being dragged, even before any move" {
  set_time_limit(120s)
  tab = open_paused(:open)
  player.aim(tab, 7, 11)
  tab.pointer_down()
  player.aim(tab, 10, 18)
  tab.press("u")
  tab.pointer_up()
  expect caption_at(tab, 7, 11).starts_with("Waterhole") and tab.is_disabled("Undo")
}
