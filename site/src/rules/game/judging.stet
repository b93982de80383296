// When a game is won.
part of game

// A shape has to be there at this many dawns in a row, so that a lucky scuffle doesn't win.
pub const dawns_to_win = 3

// A survey is slow to make, so this borrows one that's been made of the game as it stands.
pub fn Game.evidence(self, survey: Survey) -> Evidence {
  Evidence { survey, layout: @savanna.layout, families: @savanna.animals.size - maps.herd.size }
}

fn Game.judge(edit self) {
  proved require @won_on_day is none and @dawns_held + 1 < @day()
  claim @is_judged_rightly(old @dawns_held)

  is_met = challenges.progress(@challenge, @evidence(@survey())).is_met
  today = @day()
  @dawns_held = if is_met { @dawns_held + 1 } else { 0 }
  if @dawns_held >= dawns_to_win { @won_on_day = today }
}

// A dawn with the shape adds one to the count, any other clears it, and the third in a row wins.
spec fn Game.is_judged_rightly(self, held_before: Int) -> Bool {
  families = @savanna.animals.size - 7
  survey = @survey()
  evidence = Evidence { survey, layout: @savanna.layout, families }
  has_shape = challenges.progress(@challenge, evidence).is_met
  @dawns_held == (if has_shape { held_before + 1 } else { 0 })
    and if @dawns_held >= 3 { @won_on_day == @day() } else { @won_on_day is none }
}

spec fn Game.is_scored_as(self, before: Game) -> Bool {
  @dawns_held == before.dawns_held and @won_on_day == before.won_on_day
}
