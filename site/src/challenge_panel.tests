import test_tabs { BrowserTab, becomes_true, wait }
import ./player {
  chosen_tool, click_map, nearly_won, open_page, open_paused, put, store_game, text_of,
}
import ./rules/game { Game }

with test_tabs

test "the first challenge is played to its end, and leads to the second" {
  set_time_limit(120s)
  tab = open_page()
  tab.click("Try the challenges")
  expect text_of(tab, "#progress") == "0 of 20 paces of trail"
  click_map(tab, 35, 15)
  expect text_of(tab, "#left-wallow") == "0 left"
  tab.click("12×")
  expect becomes_true(10s, () => text_of(tab, "#held") == "Held for 2 of 3 dawns")
  expect text_of(tab, "#progress") == "20 of 20 paces of trail"
    and not tab.is_visible("Next challenge")
  expect becomes_true(2s, () => tab.is_visible("Next challenge"))
  expect text_of(tab, "#progress") == "Done on {text_of(tab, "#day").lower_ascii()}!"
  expect tab.is_visible("The rhinos made it!")
  tab.click("Next challenge")
  expect text_of(tab, "#progress") == "0 of 3 ways meet" and text_of(tab, "#day") == "Day 1"
}

fn is_done(tab: BrowserTab) -> Bool { text_of(tab, "#progress").starts_with("Done on day") }
fn has_banner(tab: BrowserTab) -> Bool { tab.is_visible("The rhinos made it!") }

test "the banner for a win leaves after five seconds, and doesn't come back" {
  set_time_limit(120s)
  tab = open_page()
  tab.click("First footsteps")
  click_map(tab, 35, 15)
  tab.click("12×")
  expect becomes_true(10s, () => is_done(tab)) and has_banner(tab)
  tab.click("Pause")
  wait(4s)
  expect has_banner(tab)
  wait(2s)
  expect not has_banner(tab)
  tab.reload()
  expect is_done(tab) and not has_banner(tab)
  tab.click("Crossroads")
  tab.click("First footsteps, done")
  expect is_done(tab) and not has_banner(tab)
}

// Plays the first challenge up to the frame in which it's won.
fn win(tab: BrowserTab, speed: Str) {
  tab.click("Pause")
  tab.click("First footsteps")
  store_game(tab, nearly_won(0))
  expect not is_done(tab) and not has_banner(tab)
  tab.click(speed)
  expect becomes_true(2s, () => is_done(tab))
}

test "the banner shows for just five seconds, whatever the clock does" {
  set_time_limit(120s)
  (speed, next) = (each("1×", "12×"), each("4×", "Pause", "Field guide"))
  tab = open_page()
  win(tab, speed)
  tab.click(next)
  for step in 0..20 {
    expect has_banner(tab) == (step * 450 < 5000)
    wait(450ms)
  }
}

type Leaving = reload | look_away | start_over | start_over_elsewhere

test "the banner goes with the game that was won, even within its five seconds" {
  set_time_limit(120s)
  tab = open_page()
  win(tab, "1×")
  tab.click("Pause")
  expect has_banner(tab)
  match each(Leaving.reload, :look_away, :start_over, :start_over_elsewhere) {
    :reload => tab.reload()
    :look_away => {
      tab.click("Crossroads")
      expect not has_banner(tab)
      tab.click("First footsteps, done")
    }
    :start_over => {
      tab.click("Start over")
      tab.click("Start again")
    }
    :start_over_elsewhere => store_game(tab, Game(:first_trail))
  }

  expect not has_banner(tab)
}

test "another tab's win has a banner in one that's watching, but not in one that comes to it late" {
  set_time_limit(120s)
  (is_hidden, ticks_since) = each((false, 0), (false, 100), (false, 300), (true, 0))
  var elsewhere = nearly_won(0)
  while elsewhere.won_on_day is none { elsewhere.tick() }
  for _ in 0..ticks_since { elsewhere.tick() }
  tab = open_paused(:first_trail)
  if is_hidden { tab.hide() }
  store_game(tab, elsewhere)
  wait(if is_hidden { 1m } else { 1s })
  if is_hidden { tab.show() }
  expect is_done(tab) and has_banner(tab) == (not is_hidden and ticks_since == 0)

  // A later save, such as that of a move, doesn't prolong it.
  elsewhere.play(:remove(elsewhere.savanna.layout.pieces[1].cell))
  store_game(tab, elsewhere)
  wait(4500ms)
  expect not has_banner(tab)
}

test "a challenge's own waterhole can't be removed or dragged" {
  set_time_limit(120s)
  tab = open_page()
  tab.click("Ring around the hill")
  player.aim(tab, 9, 15)
  tab.pointer_down()
  player.aim(tab, 9, 22)
  tab.pointer_up()
  expect tab.is_visible("That one belongs to the challenge, and stays put.")
  put(tab, "Remove", 9, 15)
  expect text_of(tab, ".caption") == "Waterhole · fixed"
}

test "starting over asks first, and then gives the pieces back" {
  set_time_limit(120s)
  tab = open_page()
  tab.click("Crossroads")
  put(tab, "Stump", 20, 15)
  tab.click("Start over")
  tab.click("Cancel")
  expect text_of(tab, "#left-stump") == "0 left"
  tab.click("Start over")
  tab.click("Start again")
  expect text_of(tab, "#left-stump") == "1 left"
}

test "placing the last of one piece takes up the next" {
  set_time_limit(120s)
  tab = open_page()
  tab.click("Where three ways meet")
  for column in [10, 20, 30, 35] { click_map(tab, column, 15) }
  expect text_of(tab, ".tools small") == "0 left | 0 left | 0 left | 6 left"
}

test "the first challenge still has its wallow in hand after a reload" {
  set_time_limit(120s)
  tab = open_page()
  tab.click("First footsteps")
  click_map(tab, 35, 15)
  tab.reload()
  expect chosen_tool(tab) == "Wallow 0 left"
}

test "Hint shows and hides a challenge's hint, which doesn't follow to another map or back" {
  set_time_limit(120s)
  tab = open_paused(:crossroads)
  for is_shown in [true, false, true] {
    tab.click("Hint")
    hint = text_of(tab, ".hint")
    expect hint.starts_with("Set the four pieces at the corners of a square") == is_shown
  }

  for title in ["Spectacles", "Crossroads"] {
    tab.click(title)
    expect text_of(tab, "h2") == title and text_of(tab, ".hint") == ""
  }
}
