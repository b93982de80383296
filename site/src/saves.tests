import random { Rng }
import test_tabs { BrowserTab, wait }
import ./player { nearly_won, open_page, put, saved_text, store_game, store_text, text_of }
import ./rules/grid { at }

with test_tabs

test "a saved game reads back, and goes on just as it would have" {
  var original = Game(:open)
  var restored = json.decode<Game>(json.encode(original))
  for _ in 0..600 {
    original.tick()
    restored.tick()
  }

  expect json.encode(restored) == json.encode(original)
}

test "each built-in map is saved under the name that it always had" {
  names = "open first_trail three_ways ring nest mirror crossroads two_rings network"
  expect challenges.built_in.map(key_of) == names.words().list().map(name => "rhinos.game.{name}")
}

test "each map is kept through a change of challenge, and through a reload" {
  set_time_limit(120s)
  tab = open_page()
  put(tab, "Wallow", 4, 19)
  tab.click("Crossroads")
  put(tab, "Stump", 20, 15)
  tab.reload()
  expect text_of(tab, "h2") == "Crossroads" and text_of(tab, "#left-stump") == "0 left"
  tab.click("Open savanna")
  expect text_of(tab, "#left-wallow") == "3 left"
}

test "a slower win doesn't replace the best one" {
  set_time_limit(120s)
  tab = open_page()
  tab.click("First footsteps")
  for idle_days in [0, 5] {
    store_game(tab, nearly_won(idle_days))
    wait(1s)
  }

  expect text_of(tab, "#progress") == "Done on day 9!"
  expect text_of(tab, "#best") == "Best: day 4" and tab.is_visible("First footsteps, done")
}

test "a best day that's too early to be true doesn't count, or keep out a real one" {
  set_time_limit(120s)
  tab = open_page()
  best_days = Map.of([(Challenge.first_trail, 3), (Challenge.ring, 4)], entry => entry)
  tab.store(:local, "rhinos.record", json.encode(Record { last: :first_trail, best_days }))
  tab.reload()
  expect tab.is_visible("Ring around the hill, done")
    and not tab.is_visible("First footsteps, done")
  store_game(tab, nearly_won(5))
  wait(1s)
  expect text_of(tab, "#best") == "Best: day 9"
}

test "a record from before there were maps of one's own is still read" {
  set_time_limit(120s)
  tab = open_page()
  tab.store(:local, "rhinos.record", `{"last":"ring","best_days":[["ring",7]]}`)
  tab.reload()
  expect text_of(tab, "h2") == "Ring around the hill" and text_of(tab, "#best") == "Best: day 7"
}

test "two tabs share one savanna, and don't undo each other's moves" {
  set_time_limit(120s)
  (first, second) = (open_page(), open_page())
  put(first, "Wallow", 4, 19)
  put(second, "Stump", 30, 3)
  first.reload()
  expect text_of(first, "#left-wallow") == "3 left" and text_of(first, "#left-stump") == "3 left"
}

test "a tab that slept through another's move doesn't save over it at the next dawn" {
  set_time_limit(120s)
  tab = open_page()
  tab.click("Crossroads")
  tab.click("12×")
  tab.hide()
  var elsewhere = Game(:crossroads)
  elsewhere.play(:place(:stump, at(20, 15)))
  store_game(tab, elsewhere, is_heard: false)
  tab.show()
  expect text_of(tab, "#left-stump") == "0 left"
  wait(3s)
  tab.reload()
  expect text_of(tab, "#left-stump") == "0 left" and text_of(tab, "#day") != "Day 1"
}

test "a save that the browser drops during play is made again" {
  set_time_limit(120s)
  tab = open_page()
  put(tab, "Wallow", 4, 19)
  store_text(tab, :open, none)
  put(tab, "Stump", 30, 3)
  tab.reload()
  expect text_of(tab, "#left-wallow") == "3 left" and text_of(tab, "#left-stump") == "3 left"
}

test "the page plays on with a damaged save, or with no room to save" {
  set_time_limit(120s)
  tab = open_page()
  store_text(tab, :open, json.encode(Game(:open)).replace(`"wear":[0,`, `"wear":[`))
  tab.reload()
  tab.set_storage_full(true)
  put(tab, "Wallow", 4, 19)
  expect text_of(tab, "#left-wallow") == "3 left"
  expect tab.is_visible("This browser won't save your savanna.")
}

test "with no room to save, a map is still there after a look at another" {
  set_time_limit(120s)
  tab = open_page()
  tab.set_storage_full(true)
  put(tab, "Wallow", 4, 19)
  tab.click("Crossroads")
  tab.click("Open savanna")
  expect text_of(tab, "#left-wallow") == "3 left"
}

test "a win that there was no room for is kept once there is" {
  set_time_limit(120s)
  tab = open_page()
  tab.click("First footsteps")
  store_game(tab, nearly_won(0))
  tab.set_storage_full(true)
  wait(1s)
  tab.click("Next challenge")
  expect tab.is_visible("First footsteps, done")
  tab.set_storage_full(false)
  pass_a_dawn(tab)
  tab.reload()
  expect tab.is_visible("First footsteps, done")
}

test "a save that decodes, but that no play could have led to, starts afresh" {
  set_time_limit(120s)
  (from, to) = each((`"radius":2`, `"radius":9223372036854775807`), (`"ticks":1500`, `"ticks":0`))
  var played = Game(:nest)
  played.play(:place(:thicket, at(10, 5)))
  tab = open_page()
  tab.click("Let it grass over")
  store_game(tab, played)
  expect text_of(tab, "#left-thicket") == "13 left"
  store_text(tab, :nest, json.encode(played).replace(from, to))
  for _ in 0..2 {
    wait(500ms)
    expect text_of(tab, "#day") == "Day 1" and text_of(tab, "#left-thicket") == "14 left"
    tab.reload()
  }
}

// How many warnings of an unreadable save are showing.
fn warnings(tab: BrowserTab) -> Int {
  tab.screen().lines().count(line => {
    line.contains("This map's save couldn't be read, so it starts afresh.")
  })
}

test "a save that can't be read is warned of once, and a missing one isn't" {
  set_time_limit(120s)
  tab = open_page()
  store_text(tab, :crossroads, `{oops`)
  tab.click("Crossroads")
  expect warnings(tab) == 1
  expect text_of(tab, "#day") == "Day 1"
    and player.saved_game(tab, :crossroads).savanna.layout.pieces.is_empty()
  tab.reload()
  expect warnings(tab) == 0
  tab.click("Spectacles")
  expect warnings(tab) == 0
}

// The ways in which the page comes to read a save.
type Reading = opening | reloading | hearing | waking | moving | dawn | starting_over

fn come_upon(tab: BrowserTab, text: Str?, reading: Reading) {
  if reading == :opening { tab.click("Spectacles") }
  if reading == :waking { tab.hide() }
  store_text(tab, :crossroads, text, is_heard: reading == :hearing)
  match reading {
    :opening => tab.click("Crossroads")
    :reloading => tab.reload()
    :hearing => {}
    :waking => tab.show()
    :moving => put(tab, "Remove", 20, 15)
    :dawn => pass_a_dawn(tab)
    :starting_over => {
      tab.click("Start over")
      tab.click("Start again")
    }
  }
}

test "however the page comes upon a save, it warns once if that can't be read, and else never" {
  set_time_limit(240s)
  reading = Reading.all[each(0..Reading.all.size)]
  sound = json.encode(Game(:crossroads))
  damaged: List<Text> = ["", sound[..sound.size / 2], json.encode(Game(:ring)), `{oops`, `{oops`]
  tab = open_page()
  tab.click("Crossroads")
  for text in damaged {
    come_upon(tab, text, reading)
    expect warnings(tab) == 1
    tab.reload()
    expect warnings(tab) == 0
  }

  for text in [some(sound), none] {
    come_upon(tab, text, reading)
    expect warnings(tab) == 0
  }
}

test "a tab that's hidden when its save is damaged still has the warning when it's shown" {
  set_time_limit(120s)
  tab = open_page()
  tab.click("Crossroads")
  tab.hide()
  come_upon(tab, `{oops`, :hearing)
  wait(1m)
  tab.show()
  expect warnings(tab) == 1
}

test "with no room to replace it, an unreadable save is still warned of only once" {
  set_time_limit(120s)
  tab = open_page()
  store_text(tab, :crossroads, `{oops`)
  tab.set_storage_full(true)
  tab.click("Crossroads")
  expect warnings(tab) == 1
  wait(6s)
  pass_a_dawn(tab)
  tab.click("Spectacles")
  tab.click("Crossroads")
  expect warnings(tab) == 0
}

// Each of these maps has six thorns to plant, and a herd that stands still.
const twin_maps = [Challenge.crossroads, :network]

type Twin = Int where 0 <= it < 2

type Step =
  | plant
  | plant_in_other_tab(Twin, is_heard: Bool)
  | switch
  | start_over
  | dawn
  | reload
  | fill_or_free_storage

fn draw_step(edit luck: Rng) -> Step {
  elsewhere = Step.plant_in_other_tab(luck.below(2), luck.chance(0.3))
  steps = [
    Step.plant,
    :plant,
    elsewhere,
    elsewhere,
    :switch,
    :switch,
    :start_over,
    :dawn,
    :reload,
    :fill_or_free_storage,
  ]
  steps[luck.below(steps.size)]
}

fn plant_in_other_tab(tab: BrowserTab, challenge: Challenge, column: Int, is_heard: Bool) {
  var other = Game.restored(challenge, saved_text(tab, challenge) else "") else Game(challenge)
  other.play(:place(:thicket, at(column, 12)))
  store_game(tab, other, is_heard: is_heard)
}

fn pass_a_dawn(tab: BrowserTab) {
  tab.click("12×")
  wait(1500ms)
}

// A run takes several seconds, so there are a few long ones.
test "whatever the tabs do, every piece stays until its map is started over" {
  set_time_limit(240s)
  var luck = random.new(each(1..=4))
  tab = open_page()
  var planted = [0, 0], shown: Twin = 0, is_full = false
  tab.click(challenges.title(twin_maps[shown]))
  for _ in 0..40 {
    match draw_step(edit luck) {
      :plant => {
        if planted[shown] == 6 { continue }
        put(tab, "Thorns", 8 + 4 * planted[shown], 12)
        planted[shown] += 1
      }
      // The other tab has no room for a game either, but may still store something small.
      :plant_in_other_tab(_, _) if is_full => tab.store(:local, "other", "{luck.next()}")
      :plant_in_other_tab(twin, is_heard) => {
        if planted[twin] == 6 { continue }
        plant_in_other_tab(tab, twin_maps[twin], 8 + 4 * planted[twin], is_heard)
        planted[twin] += 1

        // Nothing has told the page yet.
        if not is_heard { continue }
      }
      :switch => {
        shown = 1 - shown
        tab.click(challenges.title(twin_maps[shown]))
      }
      :start_over => {
        tab.click("Start over")
        tab.click("Start again")
        planted[shown] = 0
      }
      :dawn => pass_a_dawn(tab)
      :reload => {
        if is_full { continue }
        tab.reload()
        tab.click(challenges.title(twin_maps[shown]))
      }
      :fill_or_free_storage => {
        is_full = not is_full
        tab.set_storage_full(is_full)
        pass_a_dawn(tab)
      }
    }

    expect text_of(tab, "#left-thicket") == "{6 - planted[shown]} left"
  }

  tab.set_storage_full(false)
  pass_a_dawn(tab)
  tab.reload()
  for twin, challenge in twin_maps {
    tab.click(challenges.title(challenge))
    expect text_of(tab, "#left-thicket") == "{6 - planted[twin]} left"
  }
}
