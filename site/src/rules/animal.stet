// One animal: where it stands, what it's doing, and how it chooses where to go next.
import json { Json }
import random { Rng }
import ./grid { Cell }
import ./pieces { Kind, Piece }
import ./route
import ./terrain { Species }
import ./walk { Costs, is_easiest, is_unbroken }

// A rhino drinks, wallows, scrapes the mud off, naps, and begins again.
pub const daily_round: List<Kind> = [:waterhole, :wallow, :stump, :shade]
const errand_count = 4

// A position in the daily round.
pub type Errand = Int where 0 <= it < errand_count

// An animal grazes when there's nowhere for it to go.
pub type Activity = grazing | heading(goal: Cell) | visiting

pub type Animal {
  pub readonly species: Species,
  pub readonly cell: Cell,
  errand: Errand,
  pub readonly activity: Activity = :grazing,
  pub readonly steps: List<Cell> = [],
  pub readonly ticks_to_wait: Size = 0,
}
  claim is_unbroken(@cell, @steps)
  // No wait is longer than the longest visit, so not even a damaged save can freeze an animal.
  claim @ticks_to_wait < 85

pub Animal is Json

pub fn Animal.new(species: Species, cell: Cell, errand: Size) -> Animal {
  Animal { species, cell, errand: errand % errand_count }
}

pub fn Animal.wants(self) -> Kind { daily_round[@errand] }

// Lets one tick pass, and returns whether the animal took a step.
pub fn Animal.stride(edit self) -> Bool {
  claim if result { [@cell] + @steps == old @steps } else { @cell == old @cell }
  claim result == grid.neighbors(old @cell).has(@cell)
  claim @species == old @species

  if @ticks_to_wait > 0 { @ticks_to_wait -= 1 }
  if @ticks_to_wait > 0 or @steps.is_empty() { return false }
  @cell = @steps.remove(0)
  if not @steps.is_empty() { @ticks_to_wait = @species.ticks_per_pace }
  true
}

// Returns false if there's no way to the goal.
pub fn Animal.head_for(edit self, goal: Cell, costs: Costs) -> Bool {
  claim @cell == old @cell
  claim if result { is_easiest(costs, @cell, @steps, goal) } else { identical(self, old self) }

  @steps = route.easiest(costs, @cell, goal) else return false
  @activity = :heading(goal)
  @ticks_to_wait = @species.ticks_per_pace
  true
}

// Sets off on the animal's errand. If that can't be done, it tries the rest of the round in order.
pub fn Animal.set_off(edit self, places: [Piece], costs: Costs, edit luck: Rng) {
  claim @cell == old @cell
  claim if @activity is :heading(goal) {
    is_easiest(costs, @cell, @steps, goal)
  } else {
    @steps == old @steps
  }

  for _ in daily_round {
    (kind, here) = (@wants(), @cell)
    choices = places.filter(piece => piece.kind == kind and piece.cell != here)
    for piece in in_order_of_fancy(choices, edit luck) {
      if @head_for(piece.cell, costs) { return }
    }

    @skip_errands(1)
  }

  @activity = :grazing
  @ticks_to_wait = 20 + luck.below(40)
}

// Only a rhino keeps to the round. The small animals go wherever they please.
pub fn Animal.choose_next_errand(edit self, edit luck: Rng) {
  @skip_errands(if @species == :rhino { 1 } else { 1 + luck.below(errand_count - 1) })
}

fn Animal.skip_errands(edit self, count: Size) { @errand = (@errand + count) % errand_count }

pub fn Animal.linger(edit self, edit luck: Rng) {
  @activity = :visiting
  @ticks_to_wait = 35 + luck.below(50)
}

pub fn Animal.forget_route(edit self) {
  if @activity is :heading(_) { @ticks_to_wait = 0 }
  @steps.clear()
}

// A random order, in which the smoother stumps tend to come first. That's how one becomes a
// favorite.
fn in_order_of_fancy(take choices: List<Piece>, edit luck: Rng) -> List<Piece> {
  var ordered = List<Piece>()
  while luck.weighted(choices.map(piece => F64(4 + piece.polish))) is some(index) {
    ordered.push(choices.remove(index))
  }

  ordered
}
