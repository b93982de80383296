// What each challenge asks for, and how that's judged.
import ./design { Plan }
import ./goals { Evidence, Goal, Progress, has_hill, tally }
import ./grid { Cell, at }
import ./layout { Layout }
import ./survey { Survey }

pub type Challenge =
  | open
  | first_trail
  | three_ways
  | ring
  | nest
  | mirror
  | crossroads
  | two_rings
  | network
  | own(OwnMap)

// One version of a map of the player's own. An edit keeps the `id` and changes the `version`, so a
// game of one version is never taken for another's. The name isn't here, since it's free to change.
pub data OwnMap { id: Text, version: Text, plan: Plan }

pub const built_in: List<Challenge> = [
  :open, :first_trail, :three_ways, :ring, :nest, :mirror, :crossroads, :two_rings, :network,
]

pub fn Challenge.next(self) -> Challenge? { built_in.get((try built_in.find(self)) + 1) }

// Only a map of the player's own has any.
pub fn Challenge.goals(self) -> List<Goal> {
  if self is :own(map) { map.plan.parts.goals } else { [] }
}

pub fn Challenge.is_free_play(self) -> Bool {
  self == :open or (self is :own(_) and @goals().is_empty())
}

pub table title(challenge: Challenge) -> Str {
  :open        => "Open savanna"
  :first_trail => "First footsteps"
  :three_ways  => "Where three ways meet"
  :ring        => "Ring around the hill"
  :nest        => "Let it grass over"
  :mirror      => "A new favorite"
  :crossroads  => "Crossroads"
  :two_rings   => "Spectacles"
  :network     => "The road map"
  :own(_)      => "My map"
}

pub table brief(challenge: Challenge) -> Str {
  :open        => "You can't draw a path. Click the map to put down what rhinos love, and they'll wear the roads between."
  :first_trail => "The herd has water, and wants mud. Put down a wallow, and get 20 paces of trail worn."
  :three_ways  => "Get three trails to meet in a junction, out in the open."
  :ring        => "Get the rhinos to wear an unbroken ring around the hill."
  :nest        => "An ostrich has nested by the road. Let her pale patch grass over, but keep a trail from the water to the mud."
  :mirror      => "Everyone loves the old stump among the rocks. Get a stump of your own polished to a mirror."
  :crossroads  => "Get four trails to meet in one junction, out in the open."
  :two_rings   => "Give each of the two hills a loop of its own."
  :network     => "Grow a network that has three junctions at once."
  :own(_)      => "Get every goal to hold together at three dawns in a row."
}

pub table hint(challenge: Challenge) -> Str? {
  :open        => "Drag a piece somewhere new, and watch its old road grass over."
  :first_trail => "Put the wallow on the far side of the map. It takes a few rhinos to make a trail, so try a faster speed."
  :three_ways  => "Let one long road wear in first. Then put the third piece well off to one side of its middle."
  :ring        => "Spread the three pieces evenly around the hill, so that going on is always easier than going back."
  :nest        => "Old habits are strong. Curve a hedge halfway around her patch, and leave no gaps."
  :mirror      => "Fence the old stump off with thorns. A short round means more rubs in a day."
  :crossroads  => "Set the four pieces at the corners of a square, so that the walk from water to mud crosses the walk from stump to shade."
  :two_rings   => "A figure of eight will do it. Make the round cross itself between the hills."
  :network     => "String the pieces out on both sides of one long road, so that each needs its own turning. Don't count on a second stump, since they soon pick a favorite."
  :own(_)      => none
}

pub const nest_cell = at(21, 14)
pub const nest_radius = 4

// What each brief asks for.
spec fn has_shape(challenge: Challenge, evidence: Evidence) -> Bool {
  Evidence { survey, layout, .. } = evidence
  match challenge {
    :open => false
    :first_trail => grid.cells.count(cell => survey.trails.has(cell)) >= 20
    :three_ways => any junction in survey.junctions { junction.ways >= 3 }
    :ring => any land in survey.loops { has_hill(land, layout) }
    :nest => is_nest_at_peace(survey, layout)
    :mirror => any piece in layout.pieces { not piece.is_fixed and piece.polish == 100 }
    :crossroads => any junction in survey.junctions { junction.ways >= 4 }
    :two_rings => survey.loops.count(land => has_hill(land, layout)) >= 2
    :network => survey.junctions.size >= 3
    :own(map) => map.plan.parts.goals.size > 0
      and every goal in map.plan.parts.goals { goal.holds(evidence) }
  }
}

spec fn is_nest_at_peace(survey: Survey, layout: Layout) -> Bool {
  (every cell: Cell {
    grid.distance(nest_cell, cell) > 4 or not survey.trails.has(cell)
  }) and survey.trails.joins(layout.pieces.filter(it => it.kind != :thicket).map(it => it.cell))
}

pub fn progress(challenge: Challenge, evidence: Evidence) -> Progress {
  claim result.is_met == has_shape(challenge, evidence)

  match challenge {
    :open => Progress { is_met: false, summary: "" }
    :first_trail => tally(evidence.survey.trails.length(), 20, "paces of trail")
    :three_ways => Goal { aim: :ways, count: 3 }.progress(evidence)
    :ring => Goal { aim: :loops, count: 1 }.progress(evidence, words: "ring closed")
    :nest => nest_progress(evidence.survey, evidence.layout)
    :mirror => Goal { aim: :mirror, count: 1 }.progress(evidence)
    :crossroads => Goal { aim: :ways, count: 4 }.progress(evidence)
    :two_rings => Goal { aim: :loops, count: 2 }.progress(evidence, words: "rings closed")
    :network => Goal { aim: :junctions, count: 3 }.progress(evidence)
    :own(map) => own_progress(map.plan.parts.goals, evidence)
  }
}

fn own_progress(asked: [Goal], evidence: Evidence) -> Progress {
  met = asked.count(goal => goal.progress(evidence).is_met)
  Progress {
    is_met: met > 0 and met == asked.size,
    summary: "{met} of {asked.size.with_noun("goal", "goals")} met",
  }
}

fn nest_progress(survey: Survey, layout: Layout) -> Progress {
  inside = grid.within(nest_cell, nest_radius).count(cell => survey.trails.has(cell))
  if inside > 0 {
    return Progress {
      is_met: false,
      summary: "{inside.with_noun("pace", "paces")} of trail in her patch",
    }
  }

  places = layout.pieces.filter(piece => piece.kind.is_visited())
  is_met = survey.trails.joins(places.map(piece => piece.cell))
  Progress {
    is_met,
    summary: if is_met { "The nest is left in peace" } else { "No trail joins water and mud" },
  }
}
