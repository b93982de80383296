// When the banner for a win is up.
import ./rules/game { Game }

pub live is_up = put_up.running

// This goes by real time, and not the savanna's.
action put_up() {
  restart if running

  await sleep(5s)
}

pub fn put_up_if_just_won(played: Game, was_won: Bool) {
  is_winning_dawn = played.savanna.is_dawn() and played.won_on_day == played.day()
  if is_winning_dawn and not was_won { put_up() }
}

pub fn take_down() { put_up.stop() }
