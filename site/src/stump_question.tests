// The question that Remove and Undo ask before they take a polished stump.
import random
import test_tabs { BrowserTab, becomes_true, css, wait }
import ./art/map
import ./player {
  caption_at, chosen_tool, click_map, do_unheard, drag, look, open_page, open_paused, pieces_of,
  put, saved_pieces, store_game, text_of,
}
import ./rules/design { Draft }
import ./rules/game { Game }
import ./rules/grid { at }
import ./rules/links
import ./rules/samples { polish_at }

with test_tabs

test "Remove asks before it takes a polished stump, and not before it takes a new one" {
  set_time_limit(120s)
  tab = open_paused()
  put(tab, "Remove", 20, 5)
  expect tab.count(css("dialog")) == 1
  expect tab.has_text(
    css("dialog"),
    "Its polish will be lost. Dragging the stump keeps it, if you choose another tool first.",
  )
  tab.press("escape")
  expect caption_at(tab, 20, 5) == "Stump · polish 62"
  click_map(tab, 20, 5)
  tab.click("Remove the stump")
  expect text_of(tab, "#left-stump") == "5 left" and look(tab, 20, 5) != "Stump"
  put(tab, "Stump", 20, 5)
  expect caption_at(tab, 20, 5) == "Stump · polish 0 · drag to move"
  put(tab, "Remove", 20, 5)
  expect tab.count(css("dialog")) == 0 and text_of(tab, "#left-stump") == "5 left"
}

test "a challenge's own stump is refused without a question" {
  set_time_limit(120s)
  tab = open_page()
  tab.click("A new favorite")
  put(tab, "Remove", 37, 4)
  expect tab.is_visible("That one belongs to the challenge, and stays put.")
  expect tab.count(css("dialog")) == 0 and look(tab, 37, 4) == "Stump"
}

test "the keyboard is asked too, and a key that's held down doesn't say yes" {
  set_time_limit(120s)
  key = each("enter", "space")
  tab = open_paused()
  tab.focus(css("#map"))
  for step in ["x", "left"][..] + ["up"; 10] { tab.press(step) }
  tab.key_down(key)
  expect tab.is_visible("Remove this stump?")
  for _ in 0..3 { tab.key_repeat(key) }
  tab.key_up(key)
  tab.press("escape")
  expect text_of(tab, ".caption") == "Stump · polish 62"
  tab.press(key)
  tab.press_in("Remove the stump", "enter")
  expect text_of(tab, "#left-stump") == "5 left"
}

test "a finger is asked too, and its tap doesn't press the button that comes up under it" {
  set_time_limit(120s)
  tab = open_paused()
  put(tab, "Remove", 20, 5)
  (yes, box) = (tab.bounding_box("Remove the stump"), tab.bounding_box(css("#map")))
  tab.click("Cancel")
  pixel = map.Point { x: yes.x + yes.width / 2.0 - box.x, y: yes.y + yes.height / 2.0 - box.y }
  under = map.cell_at(pixel * (map.width / box.width)) else panic("the button isn't over the map")
  var played = Game(:open)
  played.play(:move(at(20, 5), under))
  store_game(tab, played)
  tab.finger_down(css("#map"), pixel.x, pixel.y)
  tab.finger_up()
  wait(1s)
  expect tab.is_visible("Remove this stump?") and text_of(tab, "#left-stump") == "4 left"
  tab.tap("Remove the stump")
  expect text_of(tab, "#left-stump") == "5 left"
}

test "a yes removes a stump that has been rubbed since the question" {
  set_time_limit(120s)
  tab = open_page()
  tab.click("12×")
  put(tab, "Remove", 20, 5)
  wait(4s)
  expect player.saved_game(tab, :open).savanna.layout.pieces.any(piece => piece.polish > 66)
  tab.click("Remove the stump")
  tab.reload()
  expect text_of(tab, ".tools small") == "4 left | 4 left | 5 left | 3 left | 28 left"
}

// The first screen, with a second stump that's rubbed less than the one at (20, 5).
fn two_stumps() -> Game {
  var played = Game(:open)
  played.play(:place(:stump, at(31, 26)))
  while polish_at(played, at(31, 26)) == 0 { played.tick() }
  expect polish_at(played, at(31, 26)) < polish_at(played, at(20, 5))
  played
}

type Meanwhile = rub | move_other | move | remove
type Successor = nothing | wallow | new_stump | other_stump

test "whatever another tab does while the page asks, a yes removes that stump or nothing" {
  set_time_limit(240s)
  (asked, other) = each((at(20, 5), at(31, 26)), (at(31, 26), at(20, 5)))
  is_heard = each(true, false)
  start = two_stumps()
  stump = start.savanna.layout.piece_over(asked) else panic("there's no stump")
  tab = open_paused()
  for meanwhile in Meanwhile.all {
    is_gone = meanwhile is :move | :remove
    for successor in Successor.all.filter(it => is_gone or it == :nothing) {
      store_game(tab, start)
      put(tab, "Remove", grid.column_of(asked), grid.row_of(asked))
      var elsewhere = copy start
      match meanwhile {
        :rub => while polish_at(elsewhere, asked) == stump.polish { elsewhere.tick() }
        :move_other => elsewhere.play(:move(other, at(4, 19)))
        :move => elsewhere.play(:move(asked, at(4, 19)))
        :remove => elsewhere.give_up(stump)
      }

      match successor {
        :nothing => {}
        :wallow => elsewhere.play(:place(:wallow, asked))
        :new_stump => elsewhere.play(:place(:stump, asked))
        :other_stump => elsewhere.play(:move(other, asked))
      }

      store_game(tab, elsewhere, is_heard: is_heard)
      tab.click("Remove the stump")
      expect player.saved_game(tab, :open).savanna.layout.pieces
        == elsewhere.savanna.layout.pieces.filter(piece => is_gone or piece.cell != asked)
    }
  }
}

test "a yes says that nothing was removed, if another tab has dragged the stump away" {
  set_time_limit(120s)
  first = open_paused()
  put(first, "Remove", 20, 5)
  drag(open_paused(), (20, 5), (23, 5))
  first.click("Remove the stump")
  expect first.is_visible("That stump is no longer there, so nothing was removed.")
  expect caption_at(first, 23, 5) == "Stump · polish 62" and first.is_disabled("Undo")
}

test "a yes still counts after a move in a tab that hadn't yet seen the latest rub" {
  set_time_limit(120s)
  tab = open_page()
  store_game(tab, Game(:open))
  tab.click("Remove")
  player.aim(tab, 20, 5)
  expect becomes_true(14s, () => text_of(tab, ".caption") == "Stump · polish 64")
  tab.click("Pause")
  click_map(tab, 20, 5)
  var elsewhere = player.saved_game(tab, :open)
  elsewhere.play(:place(:wallow, at(4, 19)))
  store_game(tab, elsewhere)
  tab.click("Remove the stump")
  expect text_of(tab, "#left-stump") == "5 left" and text_of(tab, "#left-wallow") == "3 left"
}

test "a tab that slept while a stump was polished still asks" {
  set_time_limit(120s)
  tab = open_paused()
  put(tab, "Stump", 31, 26)
  store_game(tab, two_stumps(), is_heard: false)
  put(tab, "Remove", 31, 26)
  tab.click("Cancel")
  expect caption_at(tab, 31, 26) == "Stump · polish 2"
}

test "a stump that was rubbed since the last dawn is asked about in another tab, or after a reload" {
  set_time_limit(120s)
  first = open_paused(:crossroads)
  put(first, "Stump", 6, 10)
  player.play_for(first, 9s)
  expect text_of(first, "#day") == "Day 1"
  expect caption_at(first, 6, 10) == "Stump · polish 6 · drag to move"
  is_reloaded = each(false, true)
  if is_reloaded { first.reload() }
  second = if is_reloaded { first } else { open_page() }
  second.click("Pause")
  put(second, "Remove", 6, 10)
  expect second.is_visible("Remove this stump?")
  second.click("Cancel")
  for tab in [first, second] {
    expect text_of(tab, ".stump") == "Favorite stump: Rough bark"
  }

  click_map(second, 6, 10)
  second.click("Remove the stump")
  for tab in [first, second] { expect text_of(tab, "#left-stump") == "1 left" }
}

// A paused tab, whose stump at (20, 15) has been rubbed since it was put down.
fn with_rubbed_stump() -> BrowserTab {
  tab = open_paused(:crossroads)
  put(tab, "Stump", 20, 15)
  player.play_until(tab, 2)
  expect text_of(tab, "#left-stump") == "0 left" and caption_at(tab, 20, 15) == rubbed
  tab
}

const rubbed = "Stump · polish 14 · drag to move"

test "Undo asks before it takes a stump that has been polished, and a no keeps the move" {
  set_time_limit(120s)
  tab = with_rubbed_stump()
  tab.click("Undo")
  expect tab.is_visible("Remove this stump?")
  tab.click("Cancel")
  expect caption_at(tab, 20, 15) == rubbed and chosen_tool(tab) == "Waterhole 1 left"
  tab.click("Undo")
  tab.click("Remove the stump")
  expect saved_pieces(tab, :crossroads) == [] and chosen_tool(tab) == "Stump 1 left"
  expect tab.is_disabled("Undo")
}

test "Undo asks about a stump that another tab has rubbed since the last dawn, and only then" {
  set_time_limit(120s)
  first = open_paused(:crossroads)
  put(first, "Stump", 6, 10)
  second = open_paused(:crossroads)
  if each(false, true) {
    player.play_for(second, 9s)
    first.click("Undo")
    expect first.is_visible("Remove this stump?")
    first.click("Cancel")
    expect text_of(first, "#left-stump") == "0 left" and first.is_enabled("Undo")
    first.click("Undo")
    first.click("Remove the stump")
  } else {
    first.click("Undo")
  }

  expect chosen_tool(first) == "Stump 1 left" and text_of(second, "#left-stump") == "1 left"
}

test "a stump that was removed after a yes comes back with its polish, and is asked about again" {
  set_time_limit(120s)
  tab = with_rubbed_stump()
  put(tab, "Remove", 20, 15)
  tab.click("Remove the stump")
  tab.click("Undo")
  expect caption_at(tab, 20, 15) == "Stump · polish 14" and chosen_tool(tab) == "Remove"
  tab.click("Undo")
  tab.click("Remove the stump")
  expect saved_pieces(tab, :crossroads) == [] and tab.is_disabled("Undo")
}

test "a yes to Undo's question does nothing if another tab has made a move meanwhile" {
  set_time_limit(240s)
  var placed = Game(:open)
  placed.play(:place(:stump, at(31, 26)))
  while placed.savanna.layout.pieces[7].polish == 0 { placed.tick() }
  tab = open_paused(:open)
  for elsewhere in player.Elsewhere.all {
    store_game(tab, Game(:open))
    put(tab, "Stump", 31, 26)

    // The page hasn't heard of the rub either, and still has to ask.
    store_game(tab, placed, is_heard: false)
    tab.click("Undo")
    other = do_unheard(tab, elsewhere)
    tab.click("Remove the stump")
    is_undone = elsewhere == :days_pass
    expect saved_pieces(tab, :open) == pieces_of(if is_undone { Game(:open) } else { other })
    expect is_undone != tab.is_visible("That move can no longer be undone, so nothing was removed.")
  }
}

fn shows_polish(tab: BrowserTab, stump: (Int, Int)) -> Bool {
  caption = caption_at(tab, stump.0, stump.1)
  expect caption.starts_with("Stump · polish ")
  not caption.starts_with("Stump · polish 0")
}

// What may come between a stump's first rub and a try at taking it.
type Interlude = nothing | reload | other_map | hide | drag | other_move | run_on

test "whatever two tabs do, a stump is asked about just when either has shown polish on it" {
  set_time_limit(240s)
  interlude = Interlude.all[each(0..Interlude.all.size)]
  var luck = random.new(Int(interlude))
  link = "/#{links.fragment_of(samples.named("Stumps", Draft { hand: [0, 0, 2, 0, 1] }))}"
  tabs = [open_page(address: link), open_page(address: link)]
  for tab in tabs { tab.click("Pause") }

  // One tab stops the clock soon after the first rub, wherever that falls in the day.
  (runner, placer, actor) = (tabs[0], tabs[luck.below(2)], tabs[luck.below(2)])
  var stumps: List<(Int, Int)> = [(6, 10), (27, 5), (20, 25), (37, 18)]
  luck.shuffle(edit stumps)
  stumps.truncate(2)
  player.play_for(runner, 250ms * luck.below(4), speed: "12×")
  for (column, row) in stumps { put(placer, "Stump", column, row) }
  runner.click("12×")
  expect becomes_true(5s, () => text_of(runner, ".stump").starts_with("Favorite"))
  runner.click("Pause")
  var has_shown = stumps.map(stump => shows_polish(runner, stump))
  match interlude {
    :nothing => {}
    :reload => {
      runner.reload()
      runner.click("Pause")
    }
    :other_map => {
      actor.click("Crossroads")
      player.play_own(actor, "Stumps")
    }
    :hide => for tab in tabs {
      tab.hide()
      tab.show()
    }
    :drag => drag(actor, replace(edit stumps[1], (30, 15)), (30, 15))
    :other_move => put(actor, "Thorns", 41, 0)
    :run_on => player.play_for(actor, 250ms, speed: "12×")
  }

  // Undo reaches a stump for as long as putting it down is the latest move.
  var by_undo = interlude is not :drag | :other_move and placer.is_enabled("Undo")
  for index, (column, row) in reverse stumps {
    has_shown[index] = has_shown[index] or tabs.any(tab => shows_polish(tab, (column, row)))
    by_undo = by_undo and luck.chance(0.7)
    taker = if by_undo { placer } else if luck.chance(0.25) { runner } else { tabs[1] }
    if by_undo { taker.click("Undo") } else { put(taker, "Remove", column, row) }
    expect taker.is_visible("Remove this stump?") == has_shown[index]
    if has_shown[index] { taker.click("Remove the stump") }
    for tab in tabs { expect text_of(tab, "#left-stump") == "{2 - index} left" }
  }
}
