// The player's latest moves, which can still be undone.
import ./deeds { Deed }

pub const most_undos = 20

// The oldest deed comes first. `press` is the number of the press that made the latest, for as long
// as that may still add to it.
pub type History { pub readonly deeds: List<Deed>, press: Int? }
  claim @deeds.size <= 20

pub fn History.new() -> History {
  claim result.deeds.is_empty()

  History { deeds: [], press: none }
}

// All the thorns of one press are one deed, and anything else is a deed by itself.
pub fn History.add(edit self, deed: Deed, press: Int) {
  spec before = old @deeds
  claim if old @press == press
      and before.last() is some(:placed(:thicket, hedge))
      and deed is :placed(:thicket, more) {
    @deeds.size == before.size
      and @deeds[..before.size - 1] == before[..before.size - 1]
      and @deeds.last() is some(:placed(:thicket, cells))
      and cells == hedge + more
  } else {
    @deeds == before[max(before.size - 19, 0)..] + [deed]
  }

  claim @press == press

  if @press == press
      and @deeds.last() is some(:placed(:thicket, hedge))
      and deed is :placed(:thicket, more) {
    @deeds[@deeds.size - 1] = :placed(:thicket, hedge + more)
  } else {
    if @deeds.size == most_undos { _ = @deeds.remove(0) }
    @deeds.push(deed)
    @press = press
  }
}

pub fn History.drop_latest(edit self) {
  claim @deeds == (old @deeds)[..max(old @deeds.size - 1, 0)] and @press is none

  _ = @deeds.pop()
  @press = none
}
