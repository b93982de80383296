// The choice of challenge, what it asks for, and how near the player is.
import icons { Icon }
import widgets/dialog
import widgets/tabs
import ./maker
import ./other_tabs
import ./rules/challenges { Challenge }
import ./rules/game { dawns_to_win }
import ./saves
import ./session
import ./sharing { Share }
import ./shelf

action start_over() {
  skip if running

  asked_on = copy session.challenge
  is_agreed = await dialog.confirm(
    "Start this map over?",
    detail: "Your pieces and trails on this map will be lost.",
    accept: "Start again",
    is_destructive: true,
  )
  if is_agreed and other_tabs.is_still_on(asked_on) { session.start_over() }
}

pub view Goal() {
  // A map of the player's own has a tab for as long as it's played.
  live own: List<Challenge> = if session.challenge is :own(_) { [session.challenge] } else { [] }

  <section class="sheet">
    <tabs.Tabs
      id="challenges"
      aria-label="Challenges"
      items={challenges.built_in + @own}
      selected={session.challenge}
      on.select={session.switch_to(value)}
    >
      view label(challenge) {
        is_done = saves.best_day(challenge) is not none
        <span class="stop" class.done={is_done} aria-hidden="true">
          match challenges.built_in.find(challenge) {
            some(0) => <Icon name={icons.sun}/>
            some(number) => "{number}"
            none => <Icon name={icons.map}/>
          }
        </span>
        <span class="sr-only">
          {shelf.title_of(challenge)} if is_done { ", done" }
        </span>
      }
    </tabs.Tabs>
    <tabs.Panel id="challenges">
      <Brief key={session.challenge} challenge={session.challenge}/>
    </tabs.Panel>
  </section>

  // These have their own sheet, which on a phone goes below the map.
  if session.challenge is :own(map) {
    <section key={session.challenge} class="sheet keeping">
      if not session.challenge.is_free_play() {
        <p class="rule">{challenges.brief(session.challenge)}</p>
      }
      // A link that's shown has the name in it, so it goes when that changes.
      <Share key={shelf.title_of(session.challenge)} id={map.id}/>
      <Footer challenge={session.challenge}>
        <button class="ghost small" on.click={maker.begin_editing(map.id)}>
          <Icon name={icons.pencil}/>"Edit"
        </button>
      </Footer>
    </section>
  }
}

view Brief(challenge: Challenge) {
  var shows_hint = false

  <div class="brief" class.with-goals={not challenge.goals().is_empty()}>
    <h2>{shelf.title_of(challenge)}</h2>
    if challenge is :own(_) and challenge.is_free_play() {
      <p>"This map has no goal. Put down what rhinos love, and see what they wear."</p>
    } else {
      <p>{challenges.brief(challenge)}</p>
    }
    if not challenge.is_free_play() { <Standing/> }
    if @shows_hint and challenges.hint(challenge) is some(hint) { <p class="hint">{hint}</p> }
    if (challenge == :open or session.current.won_on_day is not none)
        and challenge.next() is some(next) {
      <button class="primary" on.click={session.switch_to(next)}>
        if challenge == :open { "Try the challenges" } else { "Next challenge" }
        <Icon name={icons.arrow_right}/>
      </button>
    }
    if challenge is not :own(_) {
      <Footer challenge={challenge}>
        <button
          class="ghost small"
          aria-expanded={@shows_hint}
          on.click={@shows_hint = not @shows_hint}
        >
          <Icon name={icons.lightbulb}/>"Hint"
        </button>
      </Footer>
    }
  </div>
}

view Footer(challenge: Challenge, children: view()) {
  <div class="row">
    children()
    if saves.best_day(challenge) is some(day) { <small id="best">"Best: day {day}"</small> }
    <button class="ghost small end" on.click={start_over()}>
      <Icon name={icons.rotate_ccw}/>"Start over"
    </button>
  </div>
}

view Standing() {
  live progress = challenges.progress(session.challenge, session.current.evidence(session.shapes))
  live held = session.current.dawns_held

  if session.challenge is :own(map) {
    <ul class="goals">
      for goal in map.plan.parts.goals {
        found = goal.progress(session.current.evidence(session.shapes))
        <li class.met={found.is_met}>
          <Icon name={if found.is_met { icons.circle_check } else { icons.circle }}/>
          <div>
            <b>{goal.wording()}</b>
            <small>
              if found.is_met { <span class="sr-only">"Met: "</span> } {found.summary}
            </small>
          </div>
        </li>
      }
    </ul>
  }
  <div class="standing" class.won={session.current.won_on_day is not none}>
    if session.current.won_on_day is some(day) {
      <b id="progress" role="alert"><Icon name={icons.award}/>" Done on day {day}!"</b>
    } else {
      <b id="progress" class.success={@progress.is_met}>{@progress.summary}</b>
      <div class="dawns">
        for dawn in 0..dawns_to_win {
          <span class.lit={dawn < @held}><Icon name={icons.sunrise}/></span>
        }
        <small id="held">"Held for {@held} of {dawns_to_win} dawns"</small>
      </div>
    }
  </div>
}
