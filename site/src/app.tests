import test_tabs { css, open_tab, wait }

test "a day lasts fifteen seconds" with test_tabs {
  tab = open_tab("/")
  tab.set_frame_rate(4)
  wait(14s)
  expect tab.texts(css("#day")) == ["Day 1"]
  wait(2s)
  expect tab.texts(css("#day")) == ["Day 2"]
}
