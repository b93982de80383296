import test_tabs { css }
import ./player { open_page }

test "the page survives being used at random" with test_tabs {
  set_time_limit(120s)
  tab = open_page()
  tab.run_random_steps(40)
  expect tab.count(css("#map")) == 1
}
