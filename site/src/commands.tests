import test_tabs { css, wait }
import ./player { open_page, open_paused, text_of }

with test_tabs

test "keys choose the tools that a challenge has, and work the clock" {
  set_time_limit(120s)
  tab = open_page()
  tab.click("Ring around the hill")
  for key in ["3", "1", "s"] { tab.press(key) }
  expect tab.name_of(css(".tools [aria-pressed=true]")) == "Stump"
  expect text_of(tab, ".segmented [aria-pressed=true]") == "4×"
  tab.press("p")
  expect tab.attribute("Pause", "aria-pressed") == "true"
}

test "the field guide gives the rules' numbers, and no days are lost while it's read" {
  set_time_limit(120s)
  tab = open_page()
  tab.click("12×")
  tab.click("Field guide")
  wait(2s)
  expect tab.has_text(css("dialog"), "adds 12 wear, and each dawn takes 8 away. At 24 the red")
  expect tab.has_text(css("dialog"), "You can keep 12 maps of your own. Each has up to 8 hills")
  expect tab.has_text(css("dialog"), "and then the one before, as far as the last 20.")
  tab.click("Back to the savanna")
  expect tab.count(css("dialog")) == 0 and text_of(tab, "#day") == "Day 1"
}

test "S starts the clock at the next speed, and comes round to the slowest" {
  set_time_limit(120s)
  tab = open_paused(:crossroads)
  for speed in ["4×", "12×", "1×"] {
    tab.press("s")
    expect text_of(tab, ".segmented [aria-pressed=true]") == speed
  }
}
