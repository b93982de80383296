// What the page tests do with the mouse.
import json
import test_tabs { BrowserTab, css, open_blank_tab }
import ./art/map
import ./rules/challenges { Challenge }
import ./rules/game { Game }
import ./rules/grid { Cell, at }
import ./saves

// A low frame rate keeps long waits cheap.
pub fn open_page() -> BrowserTab {
  tab = open_blank_tab()
  tab.set_frame_rate(4)
  tab.visit("/")
  tab
}

pub fn pixel_of(tab: BrowserTab, point: map.Point) -> map.Point {
  point * (tab.bounding_box(css("#map")).width / map.width)
}

pub fn aim(tab: BrowserTab, column: Int, row: Int) {
  pixel = pixel_of(tab, map.centers[at(column, row)])
  tab.point_at(css("#map"), pixel.x, pixel.y)
}

pub fn click_map(tab: BrowserTab, column: Int, row: Int) {
  aim(tab, column, row)
  tab.pointer_down()
  tab.pointer_up()
}

pub fn put(tab: BrowserTab, tool: Str, column: Int, row: Int) {
  tab.click(tool)
  click_map(tab, column, row)
}

pub fn text_of(tab: BrowserTab, selector: Str) -> Text { tab.texts(css(selector)).join(" | ") }

pub fn saved_game(tab: BrowserTab, challenge: Challenge) -> Game {
  text = tab.stored(:local, saves.key_of(challenge)) else panic("the map has no save")
  Game.restored(challenge, text) else panic("the save can't be read")
}

// The first challenge, a few ticks before it's won by a player who began by doing nothing.
pub fn nearly_won(idle_days: Int) -> Text {
  var played = Game(:first_trail)
  for _ in 0..idle_days * 300 { played.tick() }
  played.play(:place(:wallow, at(35, 15)))
  while played.dawns_held < 2 { played.tick() }
  for _ in 0..295 { played.tick() }
  json.encode(played)
}
