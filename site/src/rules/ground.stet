// How worn each cell is. Only a footstep and the daily fading can change that.
import json { Json }
import ./grid { Cell, cell_count }

pub const max_wear = 160
pub const daily_fade = 8

pub type Wear = Int where 0 <= it <= max_wear

pub type Ground { pub readonly wear: List<Wear> } where wear.size == cell_count

pub Ground is Json

pub fn Ground.new() -> Ground {
  claim every wear in result.wear { wear == 0 }

  Ground { wear: List.filled(cell_count, Wear(0)) }
}

pub fn Ground.tread(edit self, cell: Cell, weight: Wear) {
  claim @wear[cell] == min(old @wear[cell] + weight, max_wear)
  claim every other: Cell { other == cell or @wear[other] == (old @wear)[other] }

  @wear[cell] = min(@wear[cell] + weight, max_wear)
}

pub fn Ground.fade(edit self) {
  claim every cell: Cell { @wear[cell] == max((old @wear)[cell] - daily_fade, 0) }

  @wear = @wear.map(wear => Wear(max(wear - daily_fade, 0)))
}
