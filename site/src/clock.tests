import test_tabs { wait }
import ./player { open_page, text_of }

test "a day lasts fifteen seconds, which can be sped up or paused" with test_tabs {
  set_time_limit(120s)
  tab = open_page()
  tab.click("4×")
  wait(3500ms)
  expect text_of(tab, "#day") == "Day 1"
  wait(750ms)
  expect text_of(tab, "#day") == "Day 2"
  tab.click("12×")
  tab.click("Pause")
  wait(2s)
  expect text_of(tab, "#day") == "Day 2"
  tab.click("Pause")
  wait(2500ms)
  expect text_of(tab, "#day") == "Day 4"
}
