import test_tabs { BrowserTab, css, open_blank_tab, wait }
import ./player {
  copy_link, keep, keep_and_play, maps_and_games, open_page, open_paused, own_maps, put, store_game,
  store_text, text_of,
}
import ./rules/design { Design }
import ./rules/game { Game }
import ./rules/samples { four_ways, three_goals }

with test_tabs

const why_not = "Win this map first, to show that it can be done."
const no_map = "That link isn't a map that can be played."

fn address_of(design: Design) -> Text { "/#{links.fragment_of(design)}" }

fn win_four_ways(tab: BrowserTab) {
  player.make_four_moves(tab)
  player.play_until(tab, 10)
  expect text_of(tab, "#progress") == "Done on day 10!"
}

test "a map that's won is shared, and a friend gets all of it and none of its game" {
  set_time_limit(240s)
  tab = open_paused()
  _ = keep_and_play(tab, four_ways(three_goals))
  expect tab.is_disabled("Copy link") and tab.is_visible(why_not)
  win_four_ways(tab)
  expect not tab.is_visible(why_not)
  address = copy_link(tab)
  tab.close()

  friend = open_page(address: address, browser: "friend")
  friend.click("Pause")
  expect own_maps(friend) == ["Four ways Not won yet"] and friend.is_disabled("Copy link")
  expect text_of(friend, "#day") == "Day 1" and text_of(friend, "#trail") == "0"
  expect text_of(friend, ".tools small") == "1 left | 1 left | 1 left | 1 left | 6 left"
  win_four_ways(friend)
  friend.click("Crossroads")
  friend.visit(address)
  expect own_maps(friend) == ["Four ways Best: day 10"]
  expect text_of(friend, "#progress") == "Done on day 10!"

  friend.click("Start over")
  friend.click("Start again")
  expect copy_link(friend) == address
  player.delete_own(friend, "Four ways")
  friend.reload()
  expect own_maps(friend) == [] and friend.address() == "/"
}

test "free play is shared at once, by its very name" {
  set_time_limit(120s)
  name = "Nomsa's <b> & 100% 🦏"
  design = samples.named(name, four_ways([]).plan.parts)
  tab = open_page(address: address_of(design))
  expect text_of(tab, "h2") == name and copy_link(tab) == address_of(design)
}

test "on a phone, a link's map begins in the top half, below all three of its goals" {
  set_time_limit(240s)
  (name, width, height): (Text, Int, Int) = each(
    ("Four ways", 390, 800),
    ("W".repeat(40), 390, 800),
    ("Four ways", 320, 640),
    ("Four ways", 844, 390),
  )
  tab = open_page()
  tab.resize(width, height)
  tab.visit(address_of(samples.named(name, four_ways(three_goals).plan.parts)))
  top = tab.bounding_box(css("#map")).y
  expect top <= F64(height) / 2.0 and not tab.overflows_horizontally(css("html"))
  wordings = [
    "A junction of at least 4 ways",
    "At least 40 paces of highway",
    "At least 2 families moved in",
  ]
  for wording in wordings {
    box = tab.bounding_box(css(".goals b", text: wording))
    expect tab.is_visible(wording) and 0.0 < box.y and box.y + box.height < top
  }

  expect tab.is_visible("Get every goal to hold together at three dawns in a row.")
  for button in ["Copy link", "Edit", "Start over"] { expect tab.bounding_box(button).y > top }
}

// Gives the player something to lose: a move on the map that's showing, and maps with their games.
fn stock_with_maps(tab: BrowserTab, count: Int) {
  put(tab, "Stump", 20, 15)
  for index in 0..count {
    kept = keep(tab, "{index}", samples.named("Map {index}", four_ways([]).plan.parts))
    store_game(tab, Game(kept.challenge()))
  }
}

// Opens an address in a new tab, and expects it to say why it has changed nothing.
fn expect_refused(tab: BrowserTab, address: Str, why: Str) {
  before = (maps_and_games(tab), tab.stored(:local, "rhinos.record"))
  other = open_page(address: address)
  expect other.is_visible(why) and text_of(other, "h2") == "Crossroads"
  expect (maps_and_games(tab), tab.stored(:local, "rhinos.record")) == before
  other.reload()
  expect not other.is_visible(why)
  other.close()
}

test "a link that's cut short or garbled adds nothing, and costs nothing" {
  set_time_limit(120s)
  tab = open_paused(:crossroads)
  stock_with_maps(tab, 2)
  whole = address_of(four_ways(three_goals))
  for address in [whole[..whole.size - 5], "/#map=", "/#ma", "/#map=%E0%A4%A.%00"] {
    expect_refused(tab, address, no_map)
  }
}

test "a link adds no thirteenth map, but still opens one that's kept" {
  set_time_limit(120s)
  tab = open_paused(:crossroads)
  stock_with_maps(tab, 12)
  expect_refused(tab, address_of(four_ways(three_goals)), "You have 12 maps. Delete one first.")
  tab.visit(address_of(samples.named("Map 7", four_ways([]).plan.parts)))
  expect text_of(tab, "h2") == "Map 7" and own_maps(tab).size == 12
}

test "a link that there's no room for says so" {
  set_time_limit(120s)
  tab = open_paused(:crossroads)
  stock_with_maps(tab, 1)
  tab.set_storage_full(true)
  tab.visit(address_of(four_ways(three_goals)))
  expect tab.is_visible("This browser won't save the map, so nothing was changed.")
  expect text_of(tab, "h2") == "Crossroads" and own_maps(tab).size == 1
}

fn open_in_background(address: Str, is_storage_full: Bool = false) -> BrowserTab {
  tab = open_blank_tab()
  tab.set_frame_rate(4)
  tab.set_storage_full(is_storage_full)
  tab.hide()
  tab.visit(address)
  wait(1m)
  tab
}

fn messages(tab: BrowserTab) -> List<Text> {
  tab.texts(css(".toast")).map(text => text.replace(" ×", ""))
}

test "a link that's refused in a background tab says why when that's first seen, and only then" {
  set_time_limit(120s)
  whole = address_of(four_ways(three_goals))
  (maps, cut, is_storage_full, why): (Int, Int, Bool, Text) = each(
    (0, 5, false, no_map),
    (12, 0, false, "You have 12 maps. Delete one first."),
    (0, 0, true, "This browser won't save the map, so nothing was changed."),
  )
  first = open_paused(:crossroads)
  stock_with_maps(first, maps)
  first.close()
  tab = open_in_background(whole[..whole.size - cut], is_storage_full: is_storage_full)
  tab.show()
  expect messages(tab) == [why] and tab.address() == "/"
  wait(9s)
  expect tab.is_visible(why)
  wait(2s)
  expect not tab.is_visible(why)
  tab.hide()
  tab.show()
  expect not tab.is_visible(why)
  tab.reload()
  expect not tab.is_visible(why)
}

test "a background tab that the browser reloads before it's seen still says why, once" {
  set_time_limit(120s)
  tab = open_in_background("/#map=")
  tab.reload()
  wait(1m)
  tab.show()
  expect messages(tab) == [no_map]
}

test "a link's map that's opened in the background keeps its warnings until it's seen" {
  set_time_limit(120s)
  first = open_paused(:crossroads)
  stock_with_maps(first, 0)
  kept = keep(first, "1", four_ways([]))
  (is_storage_full, warning): (Bool, Text) = each(
    (false, "This map's save couldn't be read, so it starts afresh."),
    (true, "This browser won't save your savanna."),
  )
  if not is_storage_full { store_text(first, kept.challenge(), `{oops`) }
  first.close()
  tab = open_in_background(address_of(kept.design), is_storage_full: is_storage_full)
  tab.show()
  expect text_of(tab, "h2") == "Four ways" and messages(tab) == [warning]
}

test "links that are opened in several tabs are all kept, beside a map of the same name" {
  set_time_limit(120s)
  tab = open_paused(:crossroads)
  stock_with_maps(tab, 1)
  before = maps_and_games(tab)
  for ways in 3..=5 {
    design = samples.named("Map 0", four_ways([(:ways, ways)]).plan.parts)
    other = open_page(address: address_of(design))
    expect text_of(other, ".goals b") == "A junction of at least {ways} ways"
  }

  expect own_maps(tab).size == 4 and before.all(entry => maps_and_games(tab).has(entry))
}

data NoClipboard {}

NoClipboard is Copier {
  fn copy_text(self, _text: Str) -> Copier.copy_text { :refused }
}

test "a link that can't be copied is shown" with Copier = NoClipboard {} {
  set_time_limit(120s)
  tab = open_page(address: address_of(four_ways([])))
  expect tab.count(css("input")) == 0
  tab.click("Copy link")
  expect tab.value(css("input")).ends_with(address_of(four_ways([])))
    and tab.is_focused(css("input"))
}
