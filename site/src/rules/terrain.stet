// How hard the ground is to cross, for each kind of animal.
import extra/perlin
import ./grid { Cell, cell_count }
import ./ground { Ground, Wear }
import ./layout { Layout }
import ./walk { Cost, Costs }

pub type Drag = Int where 0 <= it <= 200

// A footstep adds `weight` to a cell's wear. Short grass adds `drag` to the cost of a pace, and
// it's far worse for short legs, which is why the small animals take up the rhinos' trails.
pub table Species | weight: Wear | drag: Drag | ticks_per_pace: Int {
  rhino           | 12           | 16         | 9
  warthog         | 2            | 70         | 6
  guineafowl      | 1            | 140        | 8
}

const road_cost = 20

// By this much wear the grass is all gone, and the ground is as easy as it gets.
const bare_wear = 80

pub const tallest_grass = 14

// The extra drag of each cell's grass. Its patches are what make a new trail wander.
pub const tall_grass: List<Drag> = grid.cells.map(cell => grass_at(cell))

fn grass_at(cell: Cell) -> Drag {
  noise = perlin.Noise { grid_spacing: 7.0, seed: 5, octaves: 2 }
  height = noise.sample(F64(grid.column_of(cell)), F64(grid.row_of(cell)))
  ((height + 0.4) * F64(tallest_grass)).to_int_clamped(0, tallest_grass)
}

pub fn cost_of_pace(species: Species, grass: Drag, wear: Wear) -> Cost {
  road_cost + (species.drag + grass) * max(bare_wear - wear, 0) / bare_wear
}

pub proof fn wear_never_makes_ground_harder(species: Species, grass: Drag, less: Wear, more: Wear) {
  require less <= more
  claim cost_of_pace(species, grass, more) <= cost_of_pace(species, grass, less)
}

pub proof fn one_rhino_makes_fresh_ground_easier(species: Species, grass: Drag) {
  claim cost_of_pace(species, grass, Species.rhino.weight) < cost_of_pace(species, grass, 0)
}

pub spec fn are_costs_for(costs: Costs, species: Species, layout: Layout, ground: Ground) -> Bool {
  every cell: Cell {
    if layout.blocks(cell) {
      costs[cell] is none
    } else {
      costs[cell] == cost_of_pace(species, tall_grass[cell], ground.wear[cell])
    }
  }
}

pub fn costs_for(species: Species, layout: Layout, ground: Ground) -> Costs {
  claim are_costs_for(result, species, layout, ground)

  blocked = layout.blocked()
  List.filled_by(cell_count, cell => {
    if blocked[cell] {
      none
    } else {
      some(cost_of_pace(species, tall_grass[cell], ground.wear[cell]))
    }
  })
}
