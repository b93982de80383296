import test_tabs { becomes_true, css }
import ./player { click_map, keep_and_play, open_page, open_paused, text_of }
import ./rules/samples

test "the README's first game goes as it says" with test_tabs {
  set_time_limit(120s)
  (column, row, day) = each((35, 15, 4), (38, 14, 5))
  tab = open_paused()
  tab.click("Try the challenges")
  expect text_of(tab, "h2") == "First footsteps"
  expect text_of(tab, "#progress") == "0 of 20 paces of trail"
  click_map(tab, column, row)
  tab.click("12×")
  expect becomes_true(10s, () => tab.is_visible("The rhinos made it!"))
  expect text_of(tab, "#progress") == "Done on day {day}!"
}

test "the page survives being used at random" with test_tabs {
  set_time_limit(120s)
  tab = open_page()
  tab.run_random_steps(40)
  expect tab.count(css("#map")) == 1
}

// A finger on the map can't scroll, so it needs somewhere else to swipe.
test "in any window, the map and its tools fit together, and leave room to scroll" with test_tabs {
  set_time_limit(240s)
  tab = open_paused()
  if each(false, true) {
    tab.click("My maps")
    tab.click("New map")
  }

  var misfits = List<(Int, Int)>()
  for width in [320, 381, 390, 568, 600, 601, 844, 860, 861, 1180, 1181, 1920] {
    for height in [320, 390, 500, 501, 568, 640, 800, 1100] {
      tab.resize(width, height)
      map = tab.bounding_box(css("#map"))
      fits = tab.bounding_box(css(".board")).height <= F64(height)
        and max(F64(width) - map.width, F64(height) - map.height) >= 90.0
        and not tab.overflows_horizontally(css("html"))
        and not tab.overflows_horizontally(css(".tools button"))
      if not fits { misfits.push((width, height)) }
    }
  }

  expect misfits == []
}

test "the longest name fits the narrowest phone, in play and in My maps" with test_tabs {
  set_time_limit(120s)
  tab = open_page()
  tab.resize(320, 640)
  name = "W".repeat(40)
  _ = keep_and_play(tab, samples.named(name, samples.fullest().plan.parts))
  expect not tab.overflows_horizontally(css("html"))
  tab.click("My maps")
  expect not tab.overflows_horizontally(css("dialog"))
  tab.click("Delete {name}")
  expect not tab.overflows_horizontally(css("dialog"))
}

test "the maker survives being used at random" with test_tabs {
  set_time_limit(120s)
  tab = open_page()
  _ = keep_and_play(tab, samples.fullest())
  tab.click("Edit")
  tab.run_random_steps(40)
  expect tab.count(css("#map")) == 1
}
