// What's showing: the game or the maker on the stage, and any dialog over that.
import ./banner

pub var shows_guide = false
pub var shows_maps = false
pub var is_making = false

// This goes up whenever another game, or the maker, takes the stage.
pub var showing = 0

pub live hides_game = @shows_guide or @shows_maps or @is_making

pub fn set_guide(is_shown: Bool) { @shows_guide = is_shown }
pub fn set_maps(is_shown: Bool) { @shows_maps = is_shown }

pub fn set_making(is_on: Bool) {
  @is_making = is_on
  clear_stage()
}

pub fn clear_stage() {
  @showing += 1
  banner.take_down()
}
