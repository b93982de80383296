// What the page tests share: opening the page, playing it, and reading it and its storage.
import json
import test_tabs { BrowserTab, TestColor, becomes_true, css, open_blank_tab, wait }
import ./art/map { Point }
import ./rules/challenges { Challenge }
import ./rules/design { Design }
import ./rules/game { Game }
import ./rules/grid { Cell, at }
import ./rules/pieces { Kind }
import ./rules/samples
import ./saves
import ./shelf { Kept }

// A low frame rate keeps long waits cheap.
pub fn open_page(address: Str = "/", browser: Str = "tab") -> BrowserTab {
  tab = open_blank_tab(browser: browser)
  tab.set_frame_rate(4)
  tab.visit(address)
  tab
}

// Pauses before any time has passed. With no challenge, it stays on the map that the page opens.
pub fn open_paused(challenge: Challenge? = none) -> BrowserTab {
  tab = open_page()
  tab.click("Pause")
  if challenge is some(chosen) { tab.click(challenges.title(chosen)) }
  tab
}

// How the map lies on the screen. On an upright phone it's turned.
pub data Frame { scale: F64, is_turned: Bool }

pub fn frame_of(tab: BrowserTab) -> Frame {
  box = tab.bounding_box(css("#map"))
  Frame { scale: max(box.width, box.height) / map.width, is_turned: box.height > box.width }
}

pub fn Frame.pixel_of(self, point: Point) -> Point { point.turned_if(@is_turned) * @scale }

pub fn pixel_of(tab: BrowserTab, cell: Cell) -> Point { frame_of(tab).pixel_of(map.centers[cell]) }

// The land has a canvas of its own, under the one that everything else is painted on.
pub const land_canvas = ".stage canvas:first-child"

pub fn colors_at(tab: BrowserTab, points: [Point], canvas: Str = "#map") -> List<TestColor> {
  frame = frame_of(tab)
  points.map(point => frame.pixel_of(point)).map(it => tab.color_at(css(canvas), it.x, it.y))
}

pub fn color_at(tab: BrowserTab, point: Point, canvas: Str = "#map") -> TestColor {
  colors_at(tab, [point], canvas: canvas)[0]
}

pub fn aim(tab: BrowserTab, column: Int, row: Int) {
  pixel = pixel_of(tab, at(column, row))
  tab.point_at(css("#map"), pixel.x, pixel.y)
}

pub fn click_map(tab: BrowserTab, column: Int, row: Int) {
  aim(tab, column, row)
  tab.pointer_down()
  tab.pointer_up()
}

pub fn put(tab: BrowserTab, tool: Str, column: Int, row: Int) {
  tab.click(tool)
  click_map(tab, column, row)
}

pub fn drag(tab: BrowserTab, from: (Int, Int), to: (Int, Int)) {
  aim(tab, from.0, from.1)
  tab.pointer_down()
  aim(tab, to.0, to.1)
  tab.pointer_up()
}

pub fn text_of(tab: BrowserTab, selector: Str) -> Text { tab.texts(css(selector)).join(" | ") }

// What the page says is at a cell.
pub fn look(tab: BrowserTab, column: Int, row: Int) -> Text {
  aim(tab, column, row)
  text_of(tab, ".caption b")
}

// The whole caption for a cell.
pub fn caption_at(tab: BrowserTab, column: Int, row: Int) -> Text {
  aim(tab, column, row)
  text_of(tab, ".caption")
}

pub fn chosen_tool(tab: BrowserTab) -> Text { text_of(tab, ".tools [aria-pressed=true]") }

pub fn saved_text(tab: BrowserTab, challenge: Challenge) -> Text? {
  tab.stored(:local, saves.key_of(challenge))
}

pub fn saved_game(tab: BrowserTab, challenge: Challenge) -> Game {
  text = saved_text(tab, challenge) else panic("the map has no save")
  Game.restored(challenge, text) else panic("the save can't be read")
}

pub fn pieces_of(played: Game) -> List<(Kind, Int, Int)> {
  played.savanna.layout.pieces.map(it => (it.kind, grid.column_of(it.cell), grid.row_of(it.cell)))
}

pub fn saved_pieces(tab: BrowserTab, challenge: Challenge) -> List<(Kind, Int, Int)> {
  pieces_of(saved_game(tab, challenge))
}

// Saves a game, as another tab would. A page that's asleep doesn't hear of that.
pub fn store_game(tab: BrowserTab, played: Game, is_heard: Bool = true) {
  store_text(tab, played.challenge, json.encode(played), is_heard: is_heard)
}

// This is for a save that's damaged or dropped.
pub fn store_text(tab: BrowserTab, challenge: Challenge, text: Str?, is_heard: Bool = true) {
  tab.store(:local, saves.key_of(challenge), text, is_heard: is_heard)
}

pub type Elsewhere = days_pass | move | move_and_undo | give_up_stump | start_over

// Another tab saves the open savanna, and this one isn't told.
pub fn do_unheard(tab: BrowserTab, elsewhere: Elsewhere) -> Game {
  var other = saved_game(tab, :open)
  match elsewhere {
    :days_pass => for _ in 0..300 { other.tick() }
    :move => other.play(:remove(at(9, 4)))
    :move_and_undo => {
      other.play(:place(:wallow, at(30, 3)))
      other.take_back(:placed(:wallow, [at(30, 3)]))
    }
    :give_up_stump => other.give_up(copy other.savanna.layout.pieces[2])
    :start_over => other = Game(:open)
  }

  store_game(tab, other, is_heard: false)
  other
}

// The first challenge, a few ticks before it's won by a player who began by doing nothing.
pub fn nearly_won(idle_days: Int) -> Game {
  var played = Game(:first_trail)
  for _ in 0..idle_days * 300 { played.tick() }
  played.play(:place(:wallow, at(35, 15)))
  while played.dawns_held < 2 { played.tick() }
  for _ in 0..295 { played.tick() }
  played
}

// Puts a map in My maps, as another tab would.
pub fn keep(tab: BrowserTab, id: Str, design: Design, version: Str = "") -> Kept {
  kept = Kept { id, version: "{id}{version}", design }
  tab.store(:local, "rhinos.map.{id}", json.encode(kept))
  kept
}

pub fn play_own(tab: BrowserTab, name: Str) {
  tab.click("My maps")
  tab.click("Play {name}")
}

pub fn keep_and_play(tab: BrowserTab, design: Design) -> Kept {
  kept = keep(tab, "1", design)
  play_own(tab, design.name)
  kept
}

pub fn delete_own(tab: BrowserTab, name: Str) {
  tab.click("My maps")
  tab.click("Delete {name}")
  tab.click("Delete the map")
  tab.click("Close")
}

// The rows of My maps.
pub fn own_maps(tab: BrowserTab) -> List<Text> {
  tab.click("My maps")
  rows = tab.texts(css(".maps .name"))
  tab.click("Close")
  rows
}

pub fn make_four_moves(tab: BrowserTab) {
  for (kind, column, row) in samples.four_moves { put(tab, kind.label, column, row) }
}

// Runs the clock until a day has begun, and pauses it.
pub fn play_until(tab: BrowserTab, day: Int) {
  tab.click("12×")
  expect becomes_true(60s, () => text_of(tab, "#day") == "Day {day}")
  tab.click("Pause")
}

// Runs the clock for a while, and pauses it.
pub fn play_for(tab: BrowserTab, time: Duration, speed: Str = "1×") {
  tab.click(speed)
  wait(time)
  tab.click("Pause")
}

// All that the browser keeps, but for where the player was.
pub fn maps_and_games(tab: BrowserTab) -> List<(Text, Text?)> {
  keys = tab.stored_keys(:local).filter(key => key != "rhinos.record")
  keys.map(key => (key, tab.stored(:local, key)))
}

// The address that "Copy link" gives, without its site.
pub fn copy_link(tab: BrowserTab) -> Text {
  tab.click("Copy link")
  link = tab.copied() else panic("nothing was copied")
  expect link.starts_with("http") and link.size < 2000
  (_, some(fragment)) = link.cut('#') else panic("the link has no map")
  "/#{fragment}"
}
