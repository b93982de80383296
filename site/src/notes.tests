import test_tabs
import ./player { open_page, open_paused, play_until, put, saved_game, store_game, text_of }
import ./rules/game { Game }
import ./rules/grid { at }
import ./rules/pieces { Kind }
import ./rules/samples

with test_tabs

test "the notes count the first screen's trails, shapes, stump and animals" {
  set_time_limit(120s)
  start = Game(:open)
  wear = start.savanna.ground.wear
  tab = open_paused()
  expect text_of(tab, "#trail") == "{wear.count(it => it >= 24)}"
  expect text_of(tab, "#highway") == "{wear.count(it => it >= 120)}"

  // These were counted by eye, in a picture of the page.
  expect text_of(tab, "#junctions") == "3" and text_of(tab, "#loops") == "2"
  expect text_of(tab, ".stump") == "Favorite stump: Gleaming"
  expect text_of(tab, "#company") == "Moved in: 2 warthog families and 1 flock of guineafowl."
}

test "a fresh map has nothing to count" {
  set_time_limit(120s)
  tab = open_page()
  tab.click("Crossroads")
  put(tab, "Stump", 20, 15)
  expect text_of(tab, "dd") == "0 | 0 | 0 | 0" and text_of(tab, ".stump") == "Stump: Rough bark"
  expect text_of(tab, "#company") == "Smaller animals move in at dawn, if there's enough trail."
}

test "a fork that's four paces from a crossroads is counted" {
  set_time_limit(120s)
  var played = Game(:crossroads)
  for index, cell in [at(13, 5), at(28, 22), at(29, 8), at(14, 22)] {
    played.play(:place(Kind.all[index], cell))
  }

  while played.day() < 11 { played.tick() }
  expect played.survey().junctions.map(it => (it.cell, it.ways))
    == [(at(23, 15), 4), (at(19, 15), 3)]
  tab = open_paused()
  store_game(tab, played)
  tab.click("Crossroads")
  expect text_of(tab, "#junctions") == "2" and text_of(tab, "#progress") == "Done on day 6!"
}

test "the smoothest stump is the favorite" {
  set_time_limit(120s)
  tab = open_page()
  tab.click("A new favorite")
  put(tab, "Stump", 20, 15)
  expect text_of(tab, ".stump") == "Favorite stump: Mirror | Stump: Rough bark"
  expect text_of(tab, "#progress") == "0 of 100 polish"
}

test "a favorite stump goes from rough bark to a mirror" {
  set_time_limit(120s)
  tab = open_paused(:crossroads)
  put(tab, "Waterhole", 14, 15)
  put(tab, "Stump", 20, 15)
  dawns = [(2, 10, "Rough bark"), (3, 34, "Rubbed smooth"), (5, 66, "Gleaming"), (7, 100, "Mirror")]
  for (day, polish, words) in dawns {
    play_until(tab, day)
    expect samples.polish_at(saved_game(tab, :crossroads), at(20, 15)) == polish
    expect text_of(tab, ".stump") == "Favorite stump: {words}"
  }
}
