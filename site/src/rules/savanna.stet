// The living map. Time passes in whole ticks, so the same moves always wear the same trails.
import random { Rng }
import ./animal { Animal }
import ./grid { Cell }
import ./ground { Ground }
import ./layout { Layout }
import ./pieces { mirror_polish }
import ./terrain

pub const ticks_per_day = 300

const polish_per_rub = 2

pub type Savanna {
  pub readonly layout: Layout,
  pub readonly ground: Ground,
  pub readonly animals: List<Animal>,
  pub readonly ticks: Size,
  luck: Rng,
}

// The rhinos begin at different points in their round, so that they don't all walk in single file.
pub fn Savanna.new(take layout: Layout, herd: [Cell]) -> Savanna {
  animals = List.filled_by(herd.size, i => Animal { species: :rhino, cell: herd[i], errand: i % 4 })
  Savanna { layout, ground: Ground(), animals, ticks: 0, luck: random.new(1) }
}

pub fn Savanna.day(self) -> Int { @ticks / ticks_per_day + 1 }
pub fn Savanna.is_dawn(self) -> Bool { @ticks % ticks_per_day == 0 }

pub fn Savanna.tick(edit self) {
  @ticks += 1
  if @is_dawn() { @ground.fade() }
  take_steps(edit @animals, edit @ground)
  for index in 0..@animals.size {
    if @animals[index].ticks_to_wait == 0 { @decide(index) }
  }
}

fn take_steps(edit animals: [Animal], edit ground: Ground) {
  for index in 0..animals.size {
    if animals[index].stride() {
      ground.tread(animals[index].cell, animals[index].species.weight)
    }
  }
}

// Chooses what comes next, for an animal that has no steps left and has finished waiting.
fn Savanna.decide(edit self, index: Int) {
  edit animal = @animals[index]
  costs = terrain.costs_for(animal.species, @layout, @ground)
  if animal.activity is :heading(goal) and @layout.find(animal.wants(), goal) is some(place) {
    if animal.cell == goal {
      return arrive(edit animal, edit @layout.pieces[place], edit @luck)
    }

    if animal.head_for(goal, costs) { return }
  }

  if animal.activity == :visiting { animal.skip_errands(1) }
  animal.set_off(@layout.pieces, costs, edit @luck)
}

fn arrive(edit animal: Animal, edit piece: pieces.Piece, edit luck: Rng) {
  animal.activity = :visiting
  animal.ticks_to_wait = 35 + luck.below(50)
  if animal.species == :rhino and piece.kind == :stump {
    piece.polish = min(piece.polish + polish_per_rub, mirror_polish)
  }
}

// The old routes may no longer be the easiest, or even open, so every walker thinks again.
pub fn Savanna.rearrange(edit self, take layout: Layout) {
  @layout = layout
  for edit animal in @animals {
    if animal.activity is :heading(_) { animal.ticks_to_wait = 0 }
    animal.steps.clear()
  }
}
