// What's beside the map in the maker.
import ./hand
import ./maker
import ./rules/design { widest_hill }

pub view MakerPanel() {
  <section class="sheet">
    <div class="row">
      <h2>"New map"</h2>
      <button class="ghost small end" on.click={maker.leave()}>"Leave unsaved"</button>
    </div>
    <p class="muted">
      "Put down hills, and the pieces that will be fixed. The rings are where the rhinos start."
    </p>
    <div class="row">
      <span id="radius">"Hill radius"</span>
      <div class="segmented end" role="group" aria-labelledby="radius">
        for radius in 1..=widest_hill {
          <button
            aria-label="Radius {radius}"
            aria-pressed={maker.radius == radius}
            on.click={maker.set_radius(radius); hand.choose(:hill)}
          >
            "{radius}"
          </button>
        }
      </div>
    </div>
  </section>
}
