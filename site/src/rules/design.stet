// A map that a player has made, and the rules of making one.
import bytes { Bytes }
import json { Json }
import unicode
import ./goals { Aim, Goal }
import ./grid { Cell, distance }
import ./layout { Hill, Layout, Refusal }
import ./maps
import ./pieces { Kind, Piece }

pub const longest_name = 40
pub const most_hills = 8
pub const widest_hill = 5
pub const most_goals = 3

// The most of a kind that a map's fixed pieces and its hand may come to.
pub table most_of(kind: Kind) -> Int {
  :thicket => 30
  else     => 5
}

// A piece that comes with the map.
pub data Fixture { kind: Kind, cell: Cell }

// All of a map but its name. There's nowhere in it for wear, polish or a win. `hand` has a count
// for each kind of piece.
pub data Draft {
  hills: List<Hill> = [],
  fixtures: List<Fixture> = [],
  hand: [Int; 5] = [0; 5],
  goals: List<Goal> = [],
}

// Wherever one of these comes from, even a link or a save, it keeps the rules of making.
pub type Plan { pub readonly parts: Draft }
  // allow(slow-guard): hills, pieces and goals are counted before any two are compared.
  claim is_playable(@parts) and is_in_order(@parts)

pub Plan is Json, Bytes

pub type Name = Text where 1 <= it.char_count() <= 40 and unicode.trim(it) == it

pub data Design { name: Name, plan: Plan }
pub Design is Bytes

// The rules of making. Their numbers are written out, so that a slip in the code's own can't change
// them too.
pub spec fn is_playable(draft: Draft) -> Bool {
  is_well_laid_out(draft) and (any count in draft.hand { count > 0 }) and has_fair_goals(draft)
}

// The rules that hold at every step of making.
pub spec fn is_well_laid_out(draft: Draft) -> Bool {
  draft.hills.size <= 8
    and (every hill in draft.hills {
      1 <= hill.radius <= 5
        and every start in maps.herd { distance(hill.center, start) > hill.radius }
    })
    and (every kind in Kind.all {
      room = (if kind == :thicket { 30 } else { 5 }) - draft.fixtures.count(it => it.kind == kind)
      0 <= draft.hand[Int(kind)] <= room
    })
    and (every i, fixture in draft.fixtures { has_room(fixture, draft.hills, draft.fixtures[..i]) })
    and draft.goals.size <= 3
}

spec fn has_room(fixture: Fixture, hills: [Hill], others: [Fixture]) -> Bool {
  Fixture { kind, cell } = fixture
  is_thorns = kind == :thicket
  (is_thorns or not grid.border.has(cell))
    and (not is_thorns or every start in maps.herd { distance(cell, start) > 1 })
    and (every hill in hills {
      distance(hill.center, cell) - (if is_thorns { 1 } else { 2 }) >= hill.radius
    })
    and every other in others {
      distance(other.cell, cell) >= (if is_thorns and other.kind == :thicket { 2 } else { 3 })
    }
}

spec fn has_fair_goals(draft: Draft) -> Bool {
  every i, goal in draft.goals {
    (every other in draft.goals[..i] { other.aim != goal.aim }) and match goal.aim {
      :junctions => 1 <= goal.count <= 6
      :ways => 3 <= goal.count <= 5
      :loops => 1 <= goal.count <= draft.hills.size
      :highway => 10 <= goal.count <= 200
      :trail => 10 <= goal.count <= 200 and draft.goals.size > 1
      :families => 1 <= goal.count <= 4
      :mirror => goal.count == 1
    }
  }
}

// Plans that have the same parts are equal, in whatever order those were put in.
spec fn is_in_order(draft: Draft) -> Bool {
  Draft { hills, fixtures, goals, .. } = draft
  (every i in 1..hills.size {
    (hills[i - 1].center, hills[i - 1].radius) <= (hills[i].center, hills[i].radius)
  })
    and (every i in 1..fixtures.size { fixtures[i - 1].cell <= fixtures[i].cell })
    and (every i in 1..goals.size { Int(goals[i - 1].aim) <= Int(goals[i].aim) })
}

pub type Flaw =
  | bad_name
  | too_many_hills
  | bad_radius
  | covers_start
  | hill_near_piece
  | misplaced(Refusal)
  | too_many(Kind)
  | empty_hand
  | too_many_goals
  | repeated_goal
  | bad_count(Aim)
  | too_few_hills
  | only_a_limit

pub fn Flaw.message(self) -> Text {
  match self {
    :bad_name => "A map needs a name of 1 to {longest_name} characters."
    :too_many_hills => "A map can have at most {most_hills} hills."
    :bad_radius => "A hill's radius is from 1 to {widest_hill}."
    :covers_start => "That would cover a rhino's starting place."
    :hill_near_piece => "That's too near a piece."
    :misplaced(refusal) => refusal.message
    :too_many(kind) => "{kind.label}: fixed pieces and hand can come to at most {most_of(kind)}."
    :empty_hand => "The player's hand needs at least one piece."
    :too_many_goals => "A map can have at most {most_goals} goals."
    :repeated_goal => "A map's goals have to be different."
    :bad_count(aim) => "“{aim.label}” takes a whole number from {aim.least} to {aim.most}."
    :too_few_hills => "A map can't ask for more loops than it has hills."
    :only_a_limit => "A limit on paces of trail is only allowed with another goal."
  }
}

// Fails with a Flaw if what was typed won't do.
pub fn name_from(typed: Str) -> Name { Name.of(unicode.trim(typed)) else fail Flaw.bad_name }

// The map as it's played, with its pieces fixed.
pub fn Draft.fixed_layout(self) -> Layout { @layout(is_fixed: true) }

// The map as it's made, with its pieces free to move.
pub fn Draft.loose_layout(self) -> Layout { @layout(is_fixed: false) }

fn Draft.layout(self, is_fixed: Bool) -> Layout {
  pieces = @fixtures.map(fixture => Piece { kind: fixture.kind, cell: fixture.cell, is_fixed })
  Layout { hills: @hills, pieces }
}

pub fn Draft.in_hand(self, kind: Kind) -> Int { @hand[Int(kind)] }

// The most of a kind that the hand can have, beside the fixed ones.
pub fn Draft.room_for(self, kind: Kind) -> Int {
  most_of(kind) - @fixtures.count(it => it.kind == kind)
}

// Fails with a Flaw if the map can't be saved as it is.
pub fn Draft.finish(self) -> Plan {
  claim if succeeds {
    is_permutation(result.parts.hills, @hills)
      and is_permutation(result.parts.fixtures, @fixtures)
      and is_permutation(result.parts.goals, @goals)
      and result.parts.hand == @hand
  }

  sorted = Draft {
    hills: @hills.sorted_by(hill => (hill.center, hill.radius)),
    fixtures: @fixtures.sorted_by(fixture => fixture.cell),
    hand: @hand,
    goals: @goals.sorted_by(goal => Int(goal.aim)),
  }

  sorted.check()
  Plan { parts: sorted }
}

fn Draft.check(self) {
  claim succeeds == is_playable(self)

  @check_layout()
  if not @hand.any(count => count > 0) { fail Flaw.empty_hand }
  for index, goal in @goals {
    if @goals[..index].any(other => other.aim == goal.aim) { fail Flaw.repeated_goal }
    if goal.aim == :loops and goal.count > @hills.size { fail Flaw.too_few_hills }
    if not (goal.aim.least <= goal.count <= goal.aim.most) { fail Flaw.bad_count(goal.aim) }
    if goal.aim == :trail and @goals.size == 1 { fail Flaw.only_a_limit }
  }
}

pub fn Draft.check_layout(self) {
  claim succeeds == is_well_laid_out(self)

  if @goals.size > most_goals { fail Flaw.too_many_goals }
  if @hills.size > most_hills { fail Flaw.too_many_hills }
  if @hills.any(hill => not (1 <= hill.radius <= widest_hill)) { fail Flaw.bad_radius }
  if Kind.all.first_where(it => not (0 <= @in_hand(it) <= @room_for(it))) is some(kind) {
    fail Flaw.too_many(kind)
  }

  layout = @fixed_layout()
  if maps.herd.any(start => layout.blocks(start)) { fail Flaw.covers_start }
  var so_far = Layout { hills: @hills }
  for piece in layout.pieces {
    if so_far.refusal(piece.kind, piece.cell) is some(refusal) { fail Flaw.misplaced(refusal) }
    so_far.pieces.push(piece)
  }
}
