import bytes { Bytes }
import json
import ./challenges { OwnMap }
import ./design { Draft, Fixture }
import ./game { Game }
import ./grid { at }
import ./samples { four_ways, goals_of, hill }

test "a link gives back its map, whatever the name" (typed: Text) {
  name = design.name_from(typed) catch _ { design.name_from("Nomsa's <b> & 100% 🦏") }
  shared = Design { ..samples.ring_and_mirror(), name }
  expect design_in(fragment_of(shared)) == shared
}

test "the fullest map leaves a thousand characters for the site's address" {
  fragment = fragment_of(samples.fullest())
  expect fragment.size < 1000 and design_in(fragment) == samples.fullest()
}

// Links that are already shared have to go on opening.
test "a link that this version wrote is still read" {
  link = "map=gt8w2XBJRm91ciB3YXlzgRj8hJ2j6bG_6ZrrogIIQQlBGKQBGUoEAmCjAsRpReTAMCUEwOPQGCjARiECRQEBAQEG.2130513632"
  expect design_in(link) == four_ways(samples.three_goals)
}

test "a link that's cut short anywhere, or has any character changed, is no map" {
  whole = fragment_of(four_ways(samples.three_goals))
  for size in 1..whole.size {
    expect is_meant_as_map(whole[..size]) and design_in(whole[..size]) is none
    other = if whole[size] == '0' { "1" } else { "0" }
    expect design_in("{whole[..size]}{other}{whole[size + 1..]}") is none
  }

  expect not is_meant_as_map("") and not is_meant_as_map("top")
}

// These are written as a Design is, but can hold anything.
data Forged is Bytes { name: Text, plan: ForgedPlan }
data ForgedPlan { parts: Draft }

fn forge(name: Str, parts: Draft) -> Text {
  packed = bytes.encode(Forged { name, plan: ForgedPlan { parts } })
  "map={codec.base64_url(packed)}.{crc.crc32(0, packed)}"
}

test "a link with a true checksum still can't break a rule of making" {
  sound = samples.ring_and_mirror().plan.parts
  expect design_in(forge("Sound", sound)) is not none
  for name in ["", " ", " padded", "a".repeat(41)] { expect design_in(forge(name, sound)) is none }
  broken = [
    Draft { ..sound, hills: [hill(21, 15, 6)] },
    Draft { ..sound, hills: [hill(21, 15, Int.min_value())] },
    Draft { ..sound, hills: [hill(4, 10, 2)] },
    Draft { ..sound, hills: List.filled(9, hill(21, 15, 5)) },
    Draft { ..sound, hills: [] },
    Draft { ..sound, fixtures: [Fixture { kind: :thicket, cell: at(13, 4) }] },
    Draft { ..sound, fixtures: [Fixture { kind: :stump, cell: at(0, 4) }] },
    Draft { ..sound, fixtures: [Fixture { kind: :stump, cell: at(15, 15) }] },
    Draft { ..sound, fixtures: sound.fixtures + sound.fixtures },
    Draft { ..sound, fixtures: List.filled(100_000, sound.fixtures[0]) },
    Draft { ..sound, hand: [0; 5] },
    Draft { ..sound, hand: [5, 0, 0, 0, 0] },
    Draft { ..sound, hand: [Int.max_value(), -1, 0, 0, 0] },
    Draft { ..sound, goals: goals_of([(:trail, 50)]) },
    Draft { ..sound, goals: goals_of([(:ways, 0)]) },
    Draft { ..sound, goals: goals_of([(:ways, 3), (:ways, 4)]) },
  ]
  for parts in broken { expect design_in(forge("Broken", parts)) is none }
}

test "a forged link is read only if the maker would have saved just that" (parts: Draft) {
  expect design_in(forge("Forged", parts)) is none or parts.finish().parts == parts
}

test "the same moves wear the same trails for whoever gets the link" {
  shared = samples.fullest()
  linked = design_in(fragment_of(shared)) else panic("the link can't be read")
  var mine = Game(:own(OwnMap { id: "1", version: "1", plan: shared.plan }))
  var theirs = Game(:own(OwnMap { id: "2", version: "3", plan: linked.plan }))
  for tick in 0..900 {
    if tick == 400 {
      mine.play(:place(:shade, at(38, 3)))
      theirs.play(:place(:shade, at(38, 3)))
    }

    mine.tick()
    theirs.tick()
  }

  expect mine.savanna.ground.wear.any(wear => wear > 0)
  expect json.encode(mine.savanna) == json.encode(theirs.savanna)
}
