import json
import test_tabs { BrowserTab, css, wait }
import ./art/map
import ./player {
  caption_at, chosen_tool, click_map, color_at, drag, keep, look, maps_and_games, open_page,
  open_paused, own_maps, pixel_of, put, saved_text, store_game, text_of,
}
import ./rules/game { Game }
import ./rules/goals { Aim }
import ./rules/grid { at }
import ./rules/links
import ./rules/samples { four_ways, three_goals }

with test_tabs

fn open_maker(tab: BrowserTab) {
  tab.click("My maps")
  tab.click("New map")
}

fn in_maker() -> BrowserTab {
  tab = open_page()
  open_maker(tab)
  tab
}

// Expects this one toast, and waits for it to go.
fn expect_told(tab: BrowserTab, why: Str) {
  expect tab.is_visible(why) and tab.count(css(".toast")) == 1
  tab.hover(css("h1"))
  wait(6s)
}

test "the maker opens on bare grass with seven starting places, and no time passes in it" {
  set_time_limit(120s)
  tab = open_page()
  tab.click("12×")
  open_maker(tab)
  before = maps_and_games(tab)
  wait(3s)
  starts = [(4, 8), (13, 3), (25, 3), (39, 17), (31, 27), (18, 27), (3, 20)]
  for (column, row) in starts[..] + [(7, 11), (19, 14), (27, 15)] {
    is_painted = color_at(tab, map.centers[at(column, row)]).a > 0
    expect is_painted == starts.has((column, row))
    expect is_painted == (look(tab, column, row) == "Starting place")
  }

  put(tab, "Wallow", 20, 15)
  tab.click("Leave unsaved")
  expect text_of(tab, "#day") == "Day 1" and maps_and_games(tab) == before
  expect chosen_tool(tab) == "Waterhole 4 left"
}

test "the maker refuses a hill or a piece that would break a rule, and says why" {
  set_time_limit(120s)
  tab = in_maker()
  put(tab, "Radius 2", 4, 10)
  expect_told(tab, "That would cover a rhino's starting place.")
  click_map(tab, 4, 11)
  put(tab, "Wallow", 7, 11)
  expect_told(tab, "That's too near the rocks.")
  click_map(tab, 8, 11)
  drag(tab, (4, 11), (5, 11))
  expect_told(tab, "That's too near a piece.")
  expect look(tab, 2, 11) == "Hill" and look(tab, 8, 11) == "Wallow"
  put(tab, "Thorns", 13, 4)
  expect_told(tab, "That would cover a rhino's starting place.")
  expect text_of(tab, ".tools small") == "5 left | 4 left | 5 left | 5 left | 30 left | 7 left"
}

fn ground_at(tab: BrowserTab, column: Int, row: Int) -> test_tabs.TestColor {
  wait(250ms)
  color_at(tab, map.centers[at(column, row)], canvas: player.land_canvas)
}

test "hills and pieces are placed, dragged and removed, and the land is painted to match" {
  set_time_limit(120s)
  tab = in_maker()
  grass = ground_at(tab, 20, 15)
  put(tab, "Radius 3", 20, 15)
  put(tab, "Radius 1", 21, 15)
  expect text_of(tab, "#left-hill") == "6 left" and ground_at(tab, 20, 15) != grass
  drag(tab, (21, 15), (41, 0))
  expect look(tab, 41, 1) == "Hill" and look(tab, 17, 15) == "Hill"

  // A hedge that begins on the rocks doesn't move them.
  tab.click("Thorns")
  drag(tab, (23, 15), (30, 15))
  expect text_of(tab, "#left-thicket") == "26 left" and look(tab, 17, 15) == "Hill"
  put(tab, "Stump", 10, 20)
  drag(tab, (10, 20), (12, 24))
  expect look(tab, 12, 24) == "Stump" and look(tab, 10, 20) != "Stump"
  put(tab, "Remove", 12, 24)
  click_map(tab, 18, 15)
  expect text_of(tab, "#left-stump") == "5 left" and text_of(tab, "#left-hill") == "7 left"
  expect ground_at(tab, 20, 15) == grass
}

test "the keyboard places, carries and removes a hill" {
  set_time_limit(120s)
  tab = in_maker()
  tab.focus(css("#map"))
  for key in ["2", "6", "right", "enter", "enter"] { tab.press(key) }
  for key in ["right"; 5] { tab.press(key) }
  tab.press("enter")
  expect text_of(tab, ".caption") == "Hill · radius 2 · drag to move"
  expect text_of(tab, "#left-hill") == "7 left"
  for key in ["x", "enter"] { tab.press(key) }
  expect text_of(tab, "#left-hill") == "8 left"
}

test "a count for the hand can be typed, and isn't taken for a tool's key" {
  set_time_limit(120s)
  tab = in_maker()
  tab.press_in("Stump in hand", "2")
  expect tab.value("Stump in hand") == "2" and tab.attribute("Hill", "aria-pressed") == "true"
}

test "a finger places and drags a hill on a phone" {
  set_time_limit(120s)
  tab = open_page()
  tab.resize(390, 1100)
  open_maker(tab)
  expect player.frame_of(tab).is_turned
  (from, to) = (pixel_of(tab, at(10, 15)), pixel_of(tab, at(30, 12)))
  tab.finger_down(css("#map"), from.x, from.y)
  tab.finger_up()
  tab.finger_down(css("#map"), from.x, from.y)
  tab.finger_move(css("#map"), to.x, to.y)
  tab.finger_up()
  expect text_of(tab, "#left-hill") == "7 left"
  tab.tap("Remove")
  tab.finger_down(css("#map"), to.x, to.y)
  tab.finger_up()
  expect text_of(tab, "#left-hill") == "8 left"
}

fn add_goal(tab: BrowserTab, aim: Aim, count: Int) {
  tab.click(aim.label)
  tab.type("{aim.label} how many", "{count}")
}

fn expect_unsaved(tab: BrowserTab, why: Str) {
  tab.click("Save and play")
  expect text_of(tab, "#flaw") == why and kept_in(tab) == []
}

fn kept_in(tab: BrowserTab) -> List<Kept> {
  maps = maps_and_games(tab).filter(entry => entry.0.starts_with("rhinos.map."))
  maps.map(entry => json.decode<Kept>(entry.1 else ""))
}

test "a hand or a goal that would break a rule is refused, and so is saving such a map" {
  set_time_limit(120s)
  tab = in_maker()
  click_map(tab, 4, 11)
  put(tab, "Wallow", 8, 11)
  tab.type("Name", "1 six, plus?")
  expect tab.count(css("dialog")) == 0 and tab.attribute("Wallow", "aria-pressed") == "true"
  expect_unsaved(tab, "The player's hand needs at least one piece.")
  for count in ["4", "5"] { tab.type("Wallow in hand", count) }
  expect_told(tab, "Wallow: fixed pieces and hand can come to at most 5.")
  expect tab.value("Wallow in hand") == "4" and text_of(tab, "#left-wallow") == "0 left"
  tab.type("Name", "   ")
  expect_unsaved(tab, "A map needs a name of 1 to 40 characters.")
  tab.type("Name", "Mine")
  add_goal(tab, :loops, 2)
  expect_unsaved(tab, "A map can't ask for more loops than it has hills.")
  tab.click(Aim.loops.label)
  add_goal(tab, :trail, 50)
  expect_unsaved(tab, "A limit on paces of trail is only allowed with another goal.")
  for aim in [Aim.highway, :mirror, :ways] { tab.click(aim.label) }
  expect_told(tab, "A map can have at most 3 goals.")
  expect not tab.is_checked(Aim.ways.label) and tab.is_checked(Aim.mirror.label)
  for count in ["", "9", "201", "10.5"] {
    tab.type("Paces of highway, at least how many", count)
    expect_unsaved(tab, "“Paces of highway, at least” takes a whole number from 10 to 200.")
  }
}

test "a map is made, saved and played to its win" {
  set_time_limit(120s)
  tab = open_paused()
  open_maker(tab)
  tab.type("Name", "Ring and mirror")
  put(tab, "Radius 5", 21, 15)
  put(tab, "Waterhole", 9, 15)
  for field in ["Wallow in hand", "Stump in hand"] { tab.type(field, "1") }
  for aim in [Aim.mirror, :loops] { tab.click(aim.label) }
  tab.click("Save and play")
  expect kept_in(tab).map(kept => kept.design) == [samples.ring_and_mirror()]
  expect text_of(tab, "h2") == "Ring and mirror" and text_of(tab, "#day") == "Day 1"
  expect text_of(tab, ".goals b")
    == "At least 1 loop with a hill inside | A mirror on a stump of your own"

  drag(tab, (9, 15), (9, 22))
  put(tab, "Remove", 9, 15)
  expect text_of(tab, ".caption") == "Waterhole · fixed"
  put(tab, "Wallow", 26, 6)
  put(tab, "Stump", 26, 24)
  player.play_until(tab, 21)
  expect text_of(tab, "#progress") == "Done on day 21!"
}

test "a thirteenth map isn't made, even if another tab adds the twelfth meanwhile" {
  set_time_limit(120s)
  full = "You have 12 maps. Delete one first."
  tab = open_page()
  for index in 0..11 { _ = keep(tab, "{index}", four_ways([])) }
  open_maker(tab)
  tab.type("Name", "Mine")
  tab.type("Thorns in hand", "30")
  _ = keep(tab, "twelfth", samples.ring_and_mirror())
  tab.click("Save and play")
  expect_told(tab, full)
  player.delete_own(tab, "Ring and mirror")
  tab.click("Save and play")
  expect text_of(tab, "h2") == "Mine" and text_of(tab, ".tools small") == "30 left"
  open_maker(tab)
  expect tab.is_visible(full) and not tab.is_visible("Save and play") and kept_in(tab).size == 12
}

test "with no room to save a map, the maker says so and keeps it" {
  set_time_limit(120s)
  tab = in_maker()
  tab.type("Name", "Mine")
  tab.type("Stump in hand", "1")
  tab.set_storage_full(true)
  tab.click("Save and play")
  expect_told(tab, "This browser won't save the map, so nothing was changed.")
  tab.set_storage_full(false)
  tab.click("Save and play")
  expect own_maps(tab) == ["Mine Free play"]
}

const odd_name = "Nomsa's <b> & 100% 🦏"

// Goes to "Four ways", which was won on day 10.
fn play_won_map(tab: BrowserTab) -> Kept {
  kept = keep(tab, "1", four_ways(three_goals))
  var played = Game(kept.challenge())
  for (kind, column, row) in samples.four_moves { played.play(:place(kind, at(column, row))) }
  while played.won_on_day is none { played.tick() }
  store_game(tab, played)
  player.play_own(tab, "Four ways")
  expect text_of(tab, "#best") == "Best: day 10"
  kept
}

test "a new name keeps the game and the best day, and any other edit asks and starts over" {
  set_time_limit(240s)
  tab = open_paused()
  kept = play_won_map(tab)
  tab.click("Edit")
  tab.type("Name", odd_name)

  // A hill that's put back where it was is no change.
  put(tab, "Remove", 38, 3)
  put(tab, "Radius 1", 38, 3)
  tab.click("Save and play")
  expect text_of(tab, "h2") == odd_name and text_of(tab, "#progress") == "Done on day 10!"
  expect own_maps(tab) == ["{odd_name} Best: day 10"]
  expect links.design_in(player.copy_link(tab)[2..])
    == samples.named(odd_name, kept.design.plan.parts)

  tab.click("My maps")
  tab.click("Edit {odd_name}")
  for aim in [Aim.highway, :families] { tab.click(aim.label) }
  add_goal(tab, :trail, 45)
  before = maps_and_games(tab)
  tab.click("Save and play")
  expect tab.is_visible("Save your changes?")
  tab.press("escape")
  expect maps_and_games(tab) == before and own_maps(tab) == ["{odd_name} Best: day 10"]
  tab.click("Save and play")
  tab.click("Save and start over")
  expect text_of(tab, "#day") == "Day 1" and text_of(tab, "#left-wallow") == "1 left"
  expect own_maps(tab) == ["{odd_name} Not won yet"] and tab.is_disabled("Copy link")
  expect kept_in(tab).map(it => it.design.plan) == [four_ways([(:ways, 4), (:trail, 45)]).plan]
  expect saved_text(tab, kept.challenge()) is none
}

test "leaving the maker unsaved changes no map" {
  set_time_limit(120s)
  tab = open_paused()
  _ = play_won_map(tab)
  before = maps_and_games(tab)
  tab.click("Edit")
  tab.type("Name", "Other")
  put(tab, "Remove", 38, 3)
  if each(true, false) { tab.click("Leave unsaved") } else { tab.reload() }
  expect maps_and_games(tab) == before and text_of(tab, "h2") == "Four ways"
  tab.click("Edit")
  expect tab.value("Name") == "Four ways" and text_of(tab, "#left-hill") == "6 left"
}

fn deal_thorns(tab: BrowserTab, count: Int) {
  tab.click("Edit")
  tab.type("Thorns in hand", "{count}")
  tab.click("Save and play")
  tab.click("Save and start over")
}

test "another tab follows an edit, and one that's undone doesn't bring back the old game" {
  set_time_limit(120s)
  tab = open_paused()
  kept = play_won_map(tab)
  (watching, asleep) = (open_page(), open_page())
  asleep.hide()
  deal_thorns(tab, 7)
  expect text_of(watching, "#left-thicket") == "7 left" and text_of(watching, "#day") == "Day 1"
  deal_thorns(tab, 6)
  asleep.show()
  expect kept_in(tab).map(it => it.design) == [kept.design]
  for each_tab in [tab, watching, asleep] {
    expect text_of(each_tab, "#left-wallow") == "1 left" and each_tab.is_disabled("Copy link")
  }
}

test "saving doesn't bring back a map that was deleted before the question, or during it" {
  set_time_limit(120s)
  (is_renamed, is_asked) = each((true, false), (false, false), (false, true))
  tab = open_paused()
  _ = play_won_map(tab)
  tab.click("Edit")
  if is_renamed { tab.type("Name", "Other") } else { tab.type("Thorns in hand", "7") }
  if is_asked { tab.click("Save and play") }
  tab.store(:local, "rhinos.map.1", none, is_heard: false)
  tab.click(if is_asked { "Save and start over" } else { "Save and play" })
  expect tab.is_visible("This map has been deleted, so nothing was saved.") and kept_in(tab) == []
}

test "a new name doesn't undo an edit that another tab has made meanwhile" {
  set_time_limit(120s)
  tab = open_paused()
  _ = play_won_map(tab)
  tab.click("Edit")
  tab.type("Name", "Other")
  newer = keep(tab, "1", four_ways([]), version: "b")
  tab.click("Save and play")
  expect kept_in(tab) == [Kept { ..newer, design: samples.named("Other", newer.design.plan.parts) }]
}

test "an edit that there's no room for costs no game or best day" {
  set_time_limit(120s)
  tab = open_paused()
  _ = play_won_map(tab)
  before = maps_and_games(tab)
  tab.set_storage_full(true)
  deal_thorns(tab, 30)
  expect maps_and_games(tab) == before and own_maps(tab) == ["Four ways Best: day 10"]
}

test "a link that's opened in the maker's tab doesn't cost the map that's being made" {
  set_time_limit(120s)
  tab = in_maker()
  tab.type("Name", "Mine")
  address = "/#{links.fragment_of(four_ways([]))}"
  tab.visit(address)
  tab.click("Go on making")
  expect tab.value("Name") == "Mine" and own_maps(tab) == ["Four ways Free play"]
  tab.visit(address)
  tab.click("Leave the maker")
  expect text_of(tab, "h2") == "Four ways"
}

test "a hill that Enter lifted waits for the mouse to come back, and My maps opens no other" {
  set_time_limit(120s)
  tab = in_maker()
  put(tab, "Radius 2", 20, 15)
  tab.press("enter")
  tab.hover(css("h1"))
  player.aim(tab, 30, 15)
  tab.press("enter")
  expect caption_at(tab, 30, 15) == "Hill · radius 2 · drag to move"
  expect caption_at(tab, 20, 15) == "Short grass" and text_of(tab, "#left-hill") == "7 left"
  tab.click("My maps")
  expect tab.is_visible("Save or leave the map that you're making before you open another.")
  expect tab.count(css("dialog button", text: "New map")) == 0
}

test "a map with no goal is shared at once, and another tab is told of its edit and its deletion" {
  set_time_limit(120s)
  first = open_paused()
  open_maker(first)
  first.type("Name", "Mine")
  first.type("Thorns in hand", "6")
  first.click("Save and play")
  expect first.is_visible(
    "This map has no goal. Put down what rhinos love, and see what they wear."
  )
  expect not first.is_visible("Hint")
  first.click("Copy link")
  expect first.is_visible("The link is copied.")
  second = open_paused()
  deal_thorns(first, 7)
  expect second.is_visible("That map was edited in another tab.")
  expect text_of(second, "#left-thicket") == "7 left"
  player.delete_own(first, "Mine")
  expect second.is_visible("That map was deleted in another tab.")
  expect text_of(second, "h2") == "Open savanna" and second.is_visible("Hint")
}
