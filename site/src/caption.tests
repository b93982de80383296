import test_tabs { becomes_true, wait }
import ./player { caption_at, look, open_page, open_paused, put, text_of }

with test_tabs

test "pointing at the ground says what it is, and how worn" {
  set_time_limit(120s)
  tab = open_paused()
  expect caption_at(tab, 27, 15) == "Rocks"
  expect caption_at(tab, 26, 20) == "Highway · wear 152"
  expect caption_at(tab, 17, 18) == "Trail · wear 93"
  expect caption_at(tab, 24, 14) == "Flattened grass · wear 16"
  expect caption_at(tab, 12, 2) == "Tall grass · wear 0"
  expect caption_at(tab, 20, 28) == "Short grass · wear 0"
}

test "pointing at a rhino says what it's doing" {
  set_time_limit(120s)
  tab = open_page()
  tab.click("Crossroads")
  player.aim(tab, 4, 8)
  expect text_of(tab, ".caption") == "Baraka is grazing, with nowhere to go"
  put(tab, "Stump", 30, 8)
  player.aim(tab, 4, 8)
  expect becomes_true(4s, () => text_of(tab, ".caption") == "Baraka is off for a scratch")
}

test "each rhino of an idle herd is named where it's drawn" {
  set_time_limit(120s)
  tab = open_page()
  tab.click("First footsteps")
  tab.click("12×")
  wait(4s)

  // These cells were read off a picture of the page.
  cells = [(10, 16), (3, 16), (8, 12), (8, 18), (4, 13), (11, 14), (5, 18)]
  expect cells.map(((column, row)) => look(tab, column, row))
    == ["Baraka", "Thandi", "Kifaru", "Nomsa", "Jabu", "Zuri", "Old Moses"]
  expect look(tab, 7, 15) == "Waterhole" and look(tab, 7, 22).ends_with("grass")
}
