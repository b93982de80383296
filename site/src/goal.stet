// The choice of challenge, what it asks for, and how near the player is.
import icons { Icon }
import widgets/dialog
import widgets/tabs
import ./hand
import ./rules/challenges { Challenge }
import ./rules/game { dawns_to_win }
import ./saves
import ./session

fn go_to(challenge: Challenge) {
  if challenge == session.challenge { return }
  session.switch_to(challenge)
  hand.reset()
}

action start_over() {
  skip if running

  detail = "Your pieces and trails on this map will be lost."
  if await dialog.confirm(
    "Start this map over?",
    detail: detail,
    accept: "Start again",
    is_destructive: true,
  ) {
    session.start_over()
    hand.reset()
  }
}

pub view Goal() {
  <section class="sheet">
    <tabs.Tabs
      id="challenges"
      aria-label="Challenges"
      items={challenges.built_in}
      selected={session.challenge}
      on.select={go_to(value)}
    >
      view label(challenge) {
        is_done = saves.best_day(challenge) is not none
        <span class="stop" class.done={is_done} aria-hidden="true">
          match challenges.built_in.find(challenge) {
            some(0) => <Icon name={icons.sun}/>
            some(number) => "{number}"
            none => <Icon name={icons.map}/>
          }
        </span>
        <span class="sr-only">
          {challenges.title(challenge)} if is_done { ", done" }
        </span>
      }
    </tabs.Tabs>
    <tabs.Panel id="challenges">
      <Brief key={session.challenge} challenge={session.challenge}/>
    </tabs.Panel>
  </section>
}

view Brief(challenge: Challenge) {
  var shows_hint = false

  <div class="brief">
    <h2>{challenges.title(challenge)}</h2>
    <p>{challenges.brief(challenge)}</p>
    if challenge != :open { <Standing/> }
    if @shows_hint and challenges.hint(challenge) is some(hint) { <p class="hint">{hint}</p> }
    if (challenge == :open or session.current.won_on_day is not none)
        and challenge.next() is some(next) {
      <button class="primary" on.click={go_to(next)}>
        if challenge == :open { "Try the challenges" } else { "Next challenge" }
        <Icon name={icons.arrow_right}/>
      </button>
    }
    <div class="row">
      <button
        class="ghost small"
        aria-expanded={@shows_hint}
        on.click={@shows_hint = not @shows_hint}
      >
        <Icon name={icons.lightbulb}/>"Hint"
      </button>
      if saves.best_day(challenge) is some(day) { <small id="best">"Best: day {day}"</small> }
      <button class="ghost small end" on.click={start_over()}>
        <Icon name={icons.rotate_ccw}/>"Start over"
      </button>
    </div>
  </div>
}

view Standing() {
  live layout = session.current.savanna.layout
  live families = session.current.families()
  live progress = challenges.progress(session.challenge, session.shapes, @layout, @families)
  live held = session.current.dawns_held

  <div class="standing" class.won={session.current.won_on_day is not none}>
    if session.current.won_on_day is some(day) {
      <b id="progress" role="alert"><Icon name={icons.award}/>" Done on day {day}!"</b>
    } else {
      <b id="progress" class.success={@progress.is_met}>{@progress.summary}</b>
      <div class="dawns">
        for dawn in 0..dawns_to_win {
          <span class.lit={dawn < @held}><Icon name={icons.sunrise}/></span>
        }
        <small id="held">"Held for {@held} of {dawns_to_win} dawns"</small>
      </div>
    }
  </div>
}
