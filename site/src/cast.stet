// Where the animals are drawn, which the painter and the pointer both go by.
import ./art/figures { Cast }
import ./rules/savanna { Savanna }
import ./rules/trails { Trails }

pub var current = Cast {}

pub fn follow(land: Savanna, trails: Trails, is_turned: Bool, elapsed: F64) {
  if @current.is_turned != is_turned { @current = Cast { is_turned } }
  @current.follow(land, trails, elapsed)
}

// Another game's animals appear where they are, and don't glide there.
pub fn dismiss() { @current = Cast {} }
