import ./grid { at }
import ./samples { goals_of, hill }

fn one_hill() -> Draft { Draft { hills: [hill(4, 11, 2)], hand: [0, 1, 0, 0, 0] } }

test "a name has 1 to 40 characters, without the spaces at its ends" {
  expect name_from(each("", "   ", "\u{a0}\u{3000}\t")) fails Flaw.bad_name
  expect name_from("  Four  ways ") == "Four  ways"
  expect name_from("🦏".repeat(40)) succeeds
  expect name_from("a".repeat(41)) fails Flaw.bad_name
}

test "a map can't be saved with an empty hand, too many loops, or only a limit on trail" {
  expect one_hill().finish() succeeds
  expect Draft { ..one_hill(), hand: [0; 5] }.finish() fails Flaw.empty_hand
  expect Draft { ..one_hill(), goals: goals_of([(:loops, 2)]) }.finish() fails Flaw.too_few_hills
  expect Draft { ..one_hill(), goals: goals_of([(:trail, 50)]) }.finish() fails Flaw.only_a_limit
}

test "each goal's count keeps to its range" {
  (aim, least, most) = each(
    (Aim.junctions, 1, 6),
    (Aim.ways, 3, 5),
    (Aim.loops, 1, 1),
    (Aim.highway, 10, 200),
    (Aim.trail, 10, 200),
    (Aim.families, 1, 4),
  )
  for count in [least - 1, least, most, most + 1] {
    draft = Draft { ..one_hill(), goals: goals_of([(aim, count), (:mirror, 1)]) }
    expect (draft.finish() succeeds) == (least <= count <= most)
  }
}

test "a map has at most three goals, each of another kind" {
  twice = goals_of([(:ways, 3), (:mirror, 1), (:ways, 4)])
  expect Draft { ..one_hill(), goals: twice }.finish() fails Flaw.repeated_goal
  four = goals_of(samples.three_goals + [(Aim.mirror, 1)])
  expect Draft { ..one_hill(), goals: four }.finish() fails Flaw.too_many_goals
}

test "hills may overlap each other and the edge, but keep to their sizes" {
  hills: List<Hill> = [hill(41, 0, 5), hill(41, 0, 1), hill(40, 1, 5)]
  expect Draft { ..one_hill(), hills }.finish() succeeds
  radius = each(0, 6, Int.max_value(), Int.min_value())
  expect Draft { ..one_hill(), hills: [hill(21, 15, radius)] }.finish() fails Flaw.bad_radius
}

test "the order in which a map's parts were put in makes no difference" {
  plan = samples.fullest().plan.parts
  backward = Draft {
    hills: plan.hills.reversed(),
    fixtures: plan.fixtures.reversed(),
    hand: plan.hand,
    goals: plan.goals.reversed(),
  }

  expect backward.finish().parts == plan
}

test "the fullest map has room for nothing more" {
  plan = samples.fullest().plan.parts
  expect Draft { ..plan, hills: plan.hills + [hill(41, 0, 1)] }.finish() fails Flaw.too_many_hills
  expect Draft { ..plan, hand: [0, 0, 0, 1, 1] }.finish() fails Flaw.too_many(:thicket)
  fixtures = plan.fixtures + [Fixture { kind: :shade, cell: at(38, 3) }]
  expect Draft { ..plan, fixtures }.finish() fails Flaw.too_many(:shade)
}
