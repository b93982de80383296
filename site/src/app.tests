import test_tabs { css }
import ./player { open_page }

test "the page survives being used at random" with test_tabs {
  set_time_limit(120s)
  tab = open_page()
  tab.run_random_steps(40)
  expect tab.count(css("#map")) == 1
}

// A finger on the map can't scroll, so it needs somewhere else to swipe.
test "in any window, the map and its tools fit together, and leave room to scroll" with test_tabs {
  set_time_limit(240s)
  tab = open_page()
  tab.click("Pause")
  var misfits = List<(Int, Int)>()
  for width in [320, 390, 568, 600, 601, 844, 860, 861, 1180, 1181, 1920] {
    for height in [320, 390, 500, 501, 568, 640, 800, 1100] {
      tab.resize(width, height)
      map = tab.bounding_box(css("#map"))
      fits = tab.bounding_box(css(".board")).height <= F64(height)
        and max(F64(width) - map.width, F64(height) - map.height) >= 90.0
        and not tab.overflows_horizontally(css("html"))
        and not tab.overflows_horizontally(css(".tools button"))
      if not fits { misfits.push((width, height)) }
    }
  }

  expect misfits == []
}
