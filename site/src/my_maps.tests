import json
import test_tabs { BrowserTab, css, wait }
import ./player {
  chosen_tool, delete_own, keep, keep_and_play, open_page, open_paused, own_maps, play_own,
  play_until, put, saved_text, store_game, store_text, text_of,
}
import ./rules/game { Game }
import ./rules/grid { at }
import ./rules/samples { four_ways, three_goals }

with test_tabs

fn own_keys(tab: BrowserTab) -> List<Text> {
  tab.stored_keys(:local).filter(key => key.contains(".map.") or key.contains(".own."))
}

test "a map's goals are worded, their progress shows, and its win is kept" {
  set_time_limit(120s)
  tab = open_paused()
  _ = keep_and_play(tab, four_ways(three_goals))
  expect text_of(tab, ".goals b")
    == "A junction of at least 4 ways | At least 40 paces of highway | At least 2 families moved in"
  expect own_maps(tab) == ["Four ways Not won yet"]
  player.make_four_moves(tab)
  play_until(tab, 7)
  expect text_of(tab, "#held") == "Held for 0 of 3 dawns"
  expect text_of(tab, ".met small") == "Met: 4 of 4 ways meet | Met: 2 of 2 families"
  expect text_of(tab, "#progress") == "2 of 3 goals met"
  play_until(tab, 10)
  expect tab.is_visible("The rhinos made it!")
  tab.reload()
  expect text_of(tab, "h2") == "Four ways" and text_of(tab, "#progress") == "Done on day 10!"
  expect own_maps(tab) == ["Four ways Best: day 10"]
}

test "each map has its own game, even if two are alike, and free play has no standing" {
  set_time_limit(120s)
  tab = open_paused()
  _ = keep_and_play(tab, four_ways(three_goals))
  _ = keep(tab, "2", samples.named("Twin", four_ways(three_goals).plan.parts))
  _ = keep(tab, "3", samples.named("Free", four_ways([]).plan.parts))
  put(tab, "Stump", 20, 15)
  play_own(tab, "Twin")
  expect text_of(tab, "#left-stump") == "1 left" and tab.count(css("#progress")) == 1
  play_own(tab, "Free")
  expect tab.count(css("#progress")) == 0 and not tab.is_visible("Next challenge")
  play_own(tab, "Four ways")
  expect text_of(tab, "#left-stump") == "0 left"
  tab.click("Crossroads")
  tab.reload()
  expect text_of(tab, "h2") == "Crossroads"
}

test "deleting asks first, and leaves nothing of the map behind" {
  set_time_limit(120s)
  tab = open_paused()
  _ = keep_and_play(tab, four_ways(three_goals))
  tab.click("My maps")
  tab.click("Delete Four ways")
  tab.press("escape")
  tab.click("Close")
  expect own_keys(tab).size == 2
  delete_own(tab, "Four ways")
  expect text_of(tab, "h2") == "Open savanna"
  tab.reload()
  expect own_maps(tab) == [] and own_keys(tab) == []
}

test "a second tab leaves a map that's deleted, and doesn't bring it back" {
  set_time_limit(120s)
  first = open_paused()
  _ = keep_and_play(first, four_ways(three_goals))
  second = open_page()
  expect text_of(second, "h2") == "Four ways"
  delete_own(first, "Four ways")
  expect text_of(second, "h2") == "Open savanna"
  play_until(second, 2)
  for tab in [first, second] { tab.reload() }
  for tab in [first, second] { expect own_maps(tab) == [] and own_keys(tab) == [] }
}

// What a tab does next, when it has missed another tab's save.
type Next = dawn | move | hedge | switch | start_over | remove_stump | find_room

test "whatever a tab that has missed a deletion or an edit does next, no game comes back or is lost" {
  set_time_limit(240s)
  (next, is_deleted) = (Next.all[each(0..Next.all.size)], each(true, false))
  tab = open_paused()
  kept = keep_and_play(tab, four_ways(three_goals))
  var played = Game(kept.challenge())
  played.play(:place(:stump, at(20, 5)))
  played.play(:place(:wallow, at(26, 5)))
  for _ in 0..590 { played.tick() }
  store_game(tab, played)
  savanna = json.encode(player.saved_game(tab, :open))
  match next {
    :start_over => tab.click("Start over")
    :remove_stump => put(tab, "Remove", 20, 5)
    :find_room => {
      tab.set_storage_full(true)
      put(tab, "Shade tree", 4, 19)
      tab.set_storage_full(false)
    }
    else => {}
  }

  edited = Kept { ..kept, version: "2", design: four_ways([]) }
  entry = if is_deleted { none } else { some(json.encode(edited)) }
  tab.store(:local, "rhinos.map.1", entry, is_heard: false)
  store_text(tab, kept.challenge(), none, is_heard: false)
  match next {
    :dawn => {
      tab.click("1×")
      wait(1s)
    }
    :move => put(tab, "Shade tree", 4, 19)
    :hedge => put(tab, "Thorns", 30, 25)
    :switch | :find_room => tab.click("Crossroads")
    :start_over => tab.click("Start again")
    :remove_stump => tab.click("Remove the stump")
  }

  expect saved_text(tab, kept.challenge()) is none
  expect tab.stored(:local, "rhinos.map.1") == entry
  expect json.encode(player.saved_game(tab, :open)) == savanna
  if next is :switch | :find_room { return }
  expect text_of(tab, "h2") == (if is_deleted { "Open savanna" } else { "Four ways" })
  if not is_deleted { expect text_of(tab, "#left-shade") == "1 left" }
}

test "a damaged map isn't listed, and costs no other" {
  set_time_limit(120s)
  tab = open_paused()
  kept = keep_and_play(tab, four_ways(three_goals))
  broken = json.encode(Kept { ..kept, id: "2" }).replace(`"radius":2`, `"radius":9`)
  tab.store(:local, "rhinos.map.2", broken)
  tab.store(:local, "rhinos.map.3", `{oops`)
  tab.reload()
  expect own_maps(tab) == ["Four ways Not won yet"]
}

test "an empty My maps says so, a look at the maker forgets no move, and no days pass meanwhile" {
  set_time_limit(120s)
  tab = open_paused(:crossroads)
  put(tab, "Stump", 20, 15)
  tab.click("My maps")
  expect text_of(tab, "#map-count") == "0 of 12"
  expect tab.is_visible("You have no maps yet. Make one, and set a friend a puzzle.")
  tab.click("New map")
  tab.click("Leave unsaved")
  expect tab.is_enabled("Undo")
  tab.click("Undo")
  expect chosen_tool(tab) == "Stump 1 left"
  tab.click("12×")
  tab.click("My maps")
  wait(5s)
  tab.click("Close")
  expect text_of(tab, "#day") == "Day 1"
}
