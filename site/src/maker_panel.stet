// What's beside the map in the maker.
import ./cursor
import ./maker
import ./rules/design { most_goals, widest_hill }
import ./rules/goals { Aim, Goal }
import ./rules/pieces { Kind }

pub view MakerPanel() {
  var has_tried_to_save = false

  <section class="sheet">
    <div class="row">
      <h2>
        if maker.original is none { "New map" } else { "Edit map" }
      </h2>
      <button class="ghost small end" on.click={maker.leave()}>"Leave unsaved"</button>
    </div>
    <label>
      "Name"
      <input autocomplete="off" value={maker.name} on.input={maker.set_name(value)}/>
    </label>
    <p class="muted">
      "Put down hills, and the pieces that will be fixed. The rings are where the rhinos start."
    </p>
    <div class="row">
      <span id="radius">"Hill radius"</span>
      <div class="segmented end" role="group" aria-labelledby="radius">
        for radius in 1..=widest_hill {
          <button
            aria-label="Radius {radius}"
            aria-pressed={maker.radius == radius}
            on.click={
              maker.set_radius(radius)
              cursor.choose(:hill)
            }
          >
            "{radius}"
          </button>
        }
      </div>
    </div>
  </section>
  <form
    class="sheet"
    novalidate
    on.submit={
      @has_tried_to_save = true
      maker.save()
    }
  >
    <fieldset class="hand">
      <legend>"The player's hand"</legend>
      for kind in Kind.all { <HandField kind={kind}/> }
    </fieldset>
    <fieldset class="goals">
      <legend>"Up to {most_goals} goals, or none for free play"</legend>
      for aim in Aim.all { <GoalField aim={aim}/> }
    </fieldset>
    if @has_tried_to_save and maker.flaw is some(flaw) {
      <p id="flaw" class="alert danger" role="alert">{flaw.message()}</p>
    }
    <button class="primary">"Save and play"</button>
  </form>
}

view HandField(kind: Kind) {
  <label>
    {kind.label}
    <select
      aria-label="{kind.label} in hand"
      value={maker.draft.in_hand(kind)}
      on.change={maker.make(:set_hand(kind, value))}
    >
      for count in 0..=design.most_of(kind) { <option value="{count}">"{count}"</option> }
    </select>
  </label>
}

view GoalField(aim: Aim) {
  live chosen = maker.draft.goals.first_where(goal => goal.aim == aim)

  <div class="goal">
    <label>
      <input
        type="checkbox"
        checked={@chosen is not none}
        on.change={maker.make(
          if checked { :set_goal(Goal { aim, count: aim.usual }) } else { :remove_goal(aim) }
        )}
      />
      {aim.label}
    </label>
    if @chosen is some(goal) and aim != :mirror { <CountField key={aim} goal={goal}/> }
  </div>
}

// A count that's half typed may be out of range, so it's only refused when the map is saved. No
// goal takes 0, which stands for anything that isn't a whole number.
view CountField(goal: Goal) {
  var typed = "{goal.count}"

  <input
    type="number"
    aria-label="{goal.aim.label} how many"
    min={goal.aim.least}
    max={goal.aim.most}
    value={@typed}
    on.input={
      @typed = value
      maker.make(:set_goal(Goal { ..goal, count: value.to_int() else 0 }))
    }
  />
}
