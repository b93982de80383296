// The living map. Time passes in whole ticks, so the same moves always wear the same trails.
import json { Json }
import random { Rng }
import ./animal { Animal }
import ./gates
import ./grid { Cell }
import ./ground { Ground }
import ./layout { Layout }
import ./pieces { Piece, mirror_polish }
import ./terrain { Species }
import ./trails { Trails }
import ./walk { Costs, is_easiest }

pub const ticks_per_day = 300
pub const ticks_per_second = 20.0

const polish_per_rub = 2

// The families of small animals, and how many paces of trail it takes to tempt each one in.
const newcomers: List<(Species, Int)> = [
  (:warthog, 25), (:guineafowl, 40), (:warthog, 70), (:guineafowl, 100),
]

pub type Savanna {
  pub readonly layout: Layout,
  pub readonly ground: Ground,
  pub readonly animals: List<Animal>,
  pub readonly ticks: Size,
  luck: Rng,
}
  // No animal stands in rocks or thorns, or has a route through them.
  // allow(slow-guard): a save is the player's own, and has a dozen animals at most.
  claim every animal in @animals { keeps_clear(animal, @layout) }
  // Whatever is done to a savanna, no cell gains wear unless an animal steps onto it.
  claim every method {
    every cell: Cell {
      @ground.wear[cell] <= (old @ground).wear[cell] or was_stepped_on(cell, old @animals, @animals)
    }
  }
  // Nor does an animal ever move in where it can't walk to the trail that it needs.
  claim every method {
    every i in (old @animals).size..@animals.size {
      has_way_in(old @animals, old @layout, old @ground, @animals[i].cell)
    }
  }

pub Savanna is Json

spec fn keeps_clear(animal: Animal, layout: Layout) -> Bool {
  not layout.blocks(animal.cell) and every step in animal.steps { not layout.blocks(step) }
}

// Some animal stands on this cell now, and stood beside it before.
spec fn was_stepped_on(cell: Cell, before: [Animal], after: [Animal]) -> Bool {
  any i in 0..min(before.size, after.size) {
    after[i].cell == cell and grid.neighbors(before[i].cell).has(cell)
  }
}

// The rhinos begin at different points in their round, so that they don't all walk in single file.
pub fn Savanna.new(take layout: Layout, herd: [Cell]) -> Savanna {
  require every cell in herd { not layout.blocks(cell) }
  claim every wear in result.ground.wear { wear == 0 }

  animals = List.filled_by(herd.size, i => Animal(:rhino, herd[i], i))
  Savanna { layout, ground: Ground(), animals, ticks: 0, luck: random.new(1) }
}

pub fn Savanna.day(self) -> Int { @ticks / ticks_per_day + 1 }
pub fn Savanna.is_dawn(self) -> Bool { @ticks % ticks_per_day == 0 }
pub fn Savanna.trails(self) -> Trails { Trails(@ground, @layout) }

pub fn Savanna.tick(edit self) {
  claim @ticks == old @ticks + 1
  claim @is_worn_exactly_since(old self)
  claim keep_to_their_routes(old @animals, @animals)
  claim every i, was in old @animals { @has_chosen_well(was, @animals[i]) }
  claim @is_only_polished_since(old self)

  @ticks += 1
  if @is_dawn() { @ground.fade() }
  take_steps(edit @animals, edit @ground)
  for index in 0..@animals.size {
    invariant every i, was in old @animals {
      has_no_new_route(was, @animals[i])
        or (i < index and has_easiest_route(@animals[i], @layout, @ground))
    }

    if @animals[index].ticks_to_wait == 0 { @decide(index) }
  }
}

// Over one tick, every cell loses 8 if it's dawn, and then gains what the footsteps on it weigh.
// The numbers are written out, so that a slip in the code's own can't change the claim too.
pub spec fn Savanna.is_worn_exactly_since(self, before: Savanna) -> Bool {
  every cell: Cell {
    faded = max(before.ground.wear[cell] - (if @ticks % 300 == 0 { 8 } else { 0 }), 0)
    @ground.wear[cell] == min(faded + weight_on(cell, before.animals, @animals), 160)
  }
}

spec fn weight_on(cell: Cell, before: [Animal], after: [Animal]) -> Int {
  claim result == 0 or (result > 0 and was_stepped_on(cell, before, after))

  range_list(0, before.size).sum(i => footstep(cell, before.get(i), after.get(i)))
}

// What an animal adds to a cell's wear, which is nothing unless it has just stepped onto it.
spec fn footstep(cell: Cell, before: Animal?, after: Animal?) -> Int {
  was = before else return 0
  if after?.cell != cell or not grid.neighbors(was.cell).has(cell) { return 0 }
  match was.species {
    :rhino => 12
    :warthog => 2
    :guineafowl => 1
  }
}

// Every animal is still there, and has either stayed put or taken the next step of its route.
pub spec fn keep_to_their_routes(before: [Animal], after: [Animal]) -> Bool {
  before.size <= after.size and every i, was in before {
    after[i].species == was.species
      and (after[i].cell == was.cell or was.steps.first() == after[i].cell)
  }
}

// An animal that has a new goal or a new route has the easiest one.
pub spec fn Savanna.has_chosen_well(self, was: Animal, now: Animal) -> Bool {
  has_no_new_route(was, now) or has_easiest_route(now, @layout, @ground)
}

spec fn has_no_new_route(was: Animal, now: Animal) -> Bool {
  (now.activity == was.activity or now.activity is not :heading(_))
    and (now.steps == was.steps or [now.cell] + now.steps == was.steps)
}

// No route to its goal is easier for its species, over this ground.
spec fn has_easiest_route(animal: Animal, layout: Layout, ground: Ground) -> Bool {
  animal.activity is :heading(goal) and any costs: Costs {
    terrain.are_costs_for(costs, animal.species, layout, ground)
      and is_easiest(costs, animal.cell, animal.steps, goal)
  }
}

// Hills and pieces are as they were, except that a stump may be smoother if a rhino is at it.
pub spec fn Savanna.is_only_polished_since(self, before: Savanna) -> Bool {
  @layout.hills == before.layout.hills
    and @layout.pieces.size == before.layout.pieces.size
    and every i, was in before.layout.pieces { is_only_polished(was, @layout.pieces[i], @animals) }
}

spec fn is_only_polished(was: Piece, now: Piece, animals: [Animal]) -> Bool {
  has_rhino = any i in 0..animals.size {
    animals[i].species == :rhino and animals[i].cell == was.cell
  }

  now == Piece { ..was, polish: now.polish }
    and (now.polish == was.polish or (now.polish > was.polish and was.kind == :stump and has_rhino))
}

fn take_steps(edit animals: [Animal], edit ground: Ground) {
  claim keep_to_their_routes(old animals, animals)
  claim every i, was in old animals { has_no_new_route(was, animals[i]) }
  claim is_worn_by_steps(old ground, ground, old animals, animals)

  for index in 0..animals.size {
    invariant is_worn_by_steps(old ground, ground, (old animals)[..index], animals)

    if animals[index].stride() {
      ground.tread(animals[index].cell, animals[index].species.weight)
    }
  }
}

spec fn is_worn_by_steps(was: Ground, now: Ground, before: [Animal], after: [Animal]) -> Bool {
  every cell: Cell {
    now.wear[cell] == min(was.wear[cell] + weight_on(cell, before, after), 160)
  }
}

// Chooses what comes next, for an animal that has no steps left and has finished waiting.
fn Savanna.decide(edit self, index: Int) {
  claim @stands_as(old self)
  claim every i, was in old @animals { i == index or identical(@animals[i], was) }
  claim @is_only_polished_since(old self)
  claim every cell: Cell { @layout.blocks(cell) == (old @layout).blocks(cell) }
  claim if @animals[index].activity is :heading(_) {
    has_easiest_route(@animals[index], @layout, @ground)
  } else {
    @animals[index].steps == (old @animals)[index].steps
  }

  edit animal = @animals[index]
  costs = terrain.costs_for(animal.species, @layout, @ground)
  if animal.activity is :heading(goal) and @layout.find(animal.wants(), goal) is some(place) {
    if animal.cell == goal {
      return arrive(edit animal, edit @layout.pieces[place], edit @luck)
    }

    if animal.head_for(goal, costs) { return }
  }

  if animal.activity == :visiting { animal.choose_next_errand(edit @luck) }
  animal.set_off(@layout.pieces, costs, edit @luck)
}

// No time has passed, no animal has moved and no ground has changed.
pub spec fn Savanna.stands_as(self, before: Savanna) -> Bool {
  @ticks == before.ticks
    and @ground == before.ground
    and @animals.size == before.animals.size
    and every i in 0..@animals.size {
      @animals[i].cell == before.animals[i].cell
        and @animals[i].species == before.animals[i].species
    }
}

fn arrive(edit animal: Animal, edit piece: Piece, edit luck: Rng) {
  animal.linger(edit luck)
  if animal.species == :rhino and piece.kind == :stump {
    piece.polish = min(piece.polish + polish_per_rub, mirror_polish)
  }
}

fn Savanna.next_family(self) -> (Species, Int)? {
  claim result == family_after(@animals)

  newcomers.get(@animals.count(animal => animal.species != :rhino))
}

// The family that comes next, and the paces of trail that it needs.
spec fn family_after(animals: [Animal]) -> (Species, Int)? {
  match animals.count(animal => animal.species != :rhino) {
    0 => (Species.warthog, 25)
    1 => (Species.guineafowl, 40)
    2 => (Species.warthog, 70)
    3 => (Species.guineafowl, 100)
    else => none
  }
}

// There's a family still to come after these residents, and from this gate it could walk to as much
// trail as it needs.
spec fn has_way_in(residents: [Animal], layout: Layout, ground: Ground, gate: Cell) -> Bool {
  family_after(residents) is some((species, paces))
    and gates.is_way_in(
      terrain.costs_for(species, layout, ground),
      Trails(ground, layout),
      paces,
      gate,
    )
}

// The next family has joined these residents by a way in, if it has one and there's a piece to
// visit, however the rest of the map is fenced. Nobody else has come.
pub spec fn Savanna.has_admitted_rightly(self, residents: [Animal]) -> Bool {
  is_tempted = (any piece in @layout.pieces { piece.kind != :thicket })
    and any gate: Cell { has_way_in(residents, @layout, @ground, gate) }
  if not is_tempted { return @animals.size == residents.size }
  @animals.size == residents.size + 1
    and family_after(residents) is some((species, _))
    and @animals[residents.size].species == species
    and has_way_in(residents, @layout, @ground, @animals[residents.size].cell)
}

// Lets the next family in, by the way in that's nearest the first piece that animals visit.
pub fn Savanna.admit_newcomers(edit self) {
  claim @has_admitted_rightly(old @animals)
  claim every i, animal in old @animals { identical(@animals[i], animal) }

  (species, paces) = @next_family() else return
  lure = @layout.pieces.first_where(piece => piece.kind.is_visited())?.cell else return
  costs = terrain.costs_for(species, @layout, @ground)
  gate = gates.nearest(costs, @trails(), paces, lure) else return
  @animals.push(Animal(species, gate, 0))
}

// The old routes may no longer be the easiest, or even open, so every walker thinks again.
pub fn Savanna.rearrange(edit self, take layout: Layout) {
  proved require every animal in @animals { not layout.blocks(animal.cell) }
  claim @stands_as(old self) and @layout == layout
  claim every animal in @animals { animal.steps.is_empty() }

  @layout = layout
  for edit animal in @animals { animal.forget_route() }
}
