import test_tabs { css, open_tab }

test "the page paints the savanna" with test_tabs {
  tab = open_tab("/")
  expect tab.color_at(css("canvas"), 10.0, 10.0).a == 255
}
