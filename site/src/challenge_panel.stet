// The panel beside the map: the choice of challenge, what it asks for, and how near the player is.
import icons { Icon }
import widgets/dialog
import widgets/tabs
import ./maker
import ./other_tabs
import ./rules/challenges { Challenge, OwnMap }
import ./rules/game { dawns_to_win }
import ./rules/goals { Goal }
import ./saves
import ./session
import ./sharing { Share }
import ./shelf

action start_over() {
  skip if running

  asked_on = copy session.challenge
  is_agreed = await dialog.confirm(
    "Start this map over?",
    detail: "Your pieces and trails on this map will be lost.",
    accept: "Start again",
    is_destructive: true,
  )
  if is_agreed and other_tabs.is_still_on(asked_on) { session.start_over() }
}

pub view ChallengePanel() {
  <section class="sheet">
    <ChallengeTabs/>
    <tabs.Panel id="challenges">
      if session.challenge is :own(map) {
        <OwnBrief key={map} map={map}/>
      } else {
        <BuiltInBrief key={session.challenge} challenge={session.challenge}/>
      }
    </tabs.Panel>
  </section>
  if session.challenge is :own(map) { <Keeping key={map} map={map}/> }
}

view ChallengeTabs() {
  // A map of the player's own has a tab for as long as it's played.
  live own: List<Challenge> = if session.challenge is :own(_) { [session.challenge] } else { [] }

  <tabs.Tabs
    id="challenges"
    aria-label="Challenges"
    items={challenges.built_in + @own}
    selected={session.challenge}
    on.select={session.switch_to(value)}
  >
    view label(challenge) {
      is_done = saves.best_day(challenge) is not none
      <span class="stop" class.done={is_done} aria-hidden="true">
        match challenges.built_in.find(challenge) {
          some(0) => <Icon name={icons.sun}/>
          some(number) => "{number}"
          none => <Icon name={icons.map}/>
        }
      </span>
      <span class="sr-only">
        {shelf.title_of(challenge)} if is_done { ", done" }
      </span>
    }
  </tabs.Tabs>
}

view BuiltInBrief(challenge: Challenge) {
  var shows_hint = false

  <div class="brief">
    <h2>{challenges.title(challenge)}</h2>
    <p>{challenges.brief(challenge)}</p>
    if not challenge.is_free_play() { <Standing/> }
    if @shows_hint and challenges.hint(challenge) is some(hint) { <p class="hint">{hint}</p> }
    if (challenge == :open or session.is_won) and challenge.next() is some(next) {
      <button class="primary" on.click={session.switch_to(next)}>
        if challenge == :open { "Try the challenges" } else { "Next challenge" }
        <Icon name={icons.arrow_right}/>
      </button>
    }
    <Footer challenge={challenge}>
      <button
        class="ghost small"
        aria-expanded={@shows_hint}
        on.click={@shows_hint = not @shows_hint}
      >
        <Icon name={icons.lightbulb}/>"Hint"
      </button>
    </Footer>
  </div>
}

view OwnBrief(map: OwnMap) {
  challenge = Challenge.own(map)

  <div class="brief" class.with-goals={not challenge.is_free_play()}>
    <h2>{shelf.title_of(challenge)}</h2>
    if challenge.is_free_play() {
      <p>"This map has no goal. Put down what rhinos love, and see what they wear."</p>
    } else {
      <p>{challenges.brief(challenge)}</p>
      <ul class="goals">
        for goal in challenge.goals() { <GoalRow goal={goal}/> }
      </ul>
      <Standing/>
    }
  </div>
}

view GoalRow(goal: Goal) {
  live progress = goal.progress(session.current.evidence(session.shapes))

  <li class.met={@progress.is_met}>
    <Icon name={if @progress.is_met { icons.circle_check } else { icons.circle }}/>
    <div>
      <b>{goal.wording()}</b>
      <small>
        if @progress.is_met { <span class="sr-only">"Met: "</span> } {@progress.summary}
      </small>
    </div>
  </li>
}

// The buttons for a map of the player's own have their own sheet, which on a phone goes below it.
view Keeping(map: OwnMap) {
  challenge = Challenge.own(map)

  <section class="sheet keeping">
    if not challenge.is_free_play() { <p class="rule">{challenges.brief(challenge)}</p> }
    // A link that's shown has the name in it, so it goes when that changes.
    <Share key={shelf.title_of(challenge)} id={map.id}/>
    <Footer challenge={challenge}>
      <button class="ghost small" on.click={maker.begin_editing(map.id)}>
        <Icon name={icons.pencil}/>"Edit"
      </button>
    </Footer>
  </section>
}

view Footer(challenge: Challenge, children: view()) {
  <div class="row">
    children()
    if saves.best_day(challenge) is some(day) { <small id="best">"Best: day {day}"</small> }
    <button class="ghost small end" on.click={start_over()}>
      <Icon name={icons.rotate_ccw}/>"Start over"
    </button>
  </div>
}

view Standing() {
  live progress = challenges.progress(session.challenge, session.current.evidence(session.shapes))
  live held = session.current.dawns_held

  <div class="standing" class.won={session.is_won}>
    if session.current.won_on_day is some(day) {
      <b id="progress" role="alert"><Icon name={icons.award}/>" Done on day {day}!"</b>
    } else {
      <b id="progress" class.success={@progress.is_met}>{@progress.summary}</b>
      <div class="dawns">
        for dawn in 0..dawns_to_win {
          <span class.lit={dawn < @held}><Icon name={icons.sunrise}/></span>
        }
        <small id="held">"Held for {@held} of {dawns_to_win} dawns"</small>
      </div>
    }
  </div>
}
