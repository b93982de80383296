// The field notes, which count what's on the map.
import ./rules/animal { Animal }
import ./rules/pieces { Polish, mirror_polish }
import ./session

table finish(polish: Polish) -> Str {
  0..=19  => "Rough bark"
  20..=59 => "Rubbed smooth"
  60..=99 => "Gleaming"
  else    => "Mirror"
}

fn company_of(animals: [Animal]) -> Text {
  warthogs = animals.count(animal => animal.species == :warthog)
  flocks = animals.count(animal => animal.species == :guineafowl)
  families = warthogs.with_noun("warthog family", "warthog families")
  if warthogs == 0 {
    return "Smaller animals move in at dawn, if there's enough trail."
  }

  if flocks == 0 { return "Moved in: {families}." }
  "Moved in: {families} and {flocks.with_noun("flock", "flocks")} of guineafowl."
}

pub view FieldNotes() {
  live stumps = session.current.savanna.layout.pieces
    .filter(piece => piece.kind == :stump)
    .sorted_by(stump => -stump.polish)

  <section class="sheet">
    <h3>"Field notes"</h3>
    <dl>
      <div><dt>"Paces of trail"</dt><dd id="trail">{session.shapes.trails.length()}</dd></div>
      <div>
        <dt>"Of those, highway"</dt><dd id="highway">{session.shapes.trails.highway_length()}</dd>
      </div>
      <div><dt>"Junctions"</dt><dd id="junctions">{session.shapes.junctions.size}</dd></div>
      <div><dt>"Loops"</dt><dd id="loops">{session.shapes.loops.size}</dd></div>
    </dl>
    for rank, stump in @stumps key rank {
      <label>
        <span class="stump">
          if rank == 0 and stump.polish > 0 { "Favorite stump: " } else { "Stump: " }
          <b>{finish(stump.polish)}</b>
        </span>
        <progress max={mirror_polish} value={stump.polish}></progress>
      </label>
    }
    <p id="company" class="muted">{company_of(session.current.savanna.animals)}</p>
  </section>
}
