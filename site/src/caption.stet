// Says what the pointer is over.
import ./cursor
import ./rules/animal { Animal }
import ./rules/grid { Cell }
import ./rules/maps
import ./rules/pieces { Kind }
import ./rules/terrain { tall_grass, tallest_grass }
import ./rules/trails { Trails }
import ./screen
import ./session

const names: List<Text> = ["Baraka", "Thandi", "Kifaru", "Nomsa", "Jabu", "Zuri", "Old Moses"]

table pleasure_of(kind: Kind) -> Str {
  :waterhole => "a drink"
  :wallow    => "a wallow"
  :stump     => "a scratch"
  else       => "a nap"
}

fn doings_of(rhino: Animal) -> Text {
  match rhino.activity {
    :grazing => "grazing, with nowhere to go"
    :heading(_) => "off for {pleasure_of(rhino.wants())}"
    :visiting => "having {pleasure_of(rhino.wants())}"
  }
}

fn name_of_ground(trails: Trails, cell: Cell) -> Str {
  if trails.is_highway(cell) { return "Highway" }
  if trails.has(cell) { return "Trail" }
  if trails.wear[cell] > 0 { return "Flattened grass" }
  name_of_grass(cell)
}

fn name_of_grass(cell: Cell) -> Str {
  if tall_grass[cell] > tallest_grass / 2 { "Tall grass" } else { "Short grass" }
}

pub view Caption(cell: Cell) {
  if cursor.piece_under is some(piece) {
    <b aria-live="polite">{piece.kind.label}</b>
    if piece.kind == :stump { " · polish {piece.polish}" }
    if piece.is_fixed { " · fixed" } else if cursor.tool != :remove { " · drag to move" }
  } else if cursor.hill_under is some(hill) {
    <b aria-live="polite">"Hill"</b>
    " · radius {hill.radius}"
    if cursor.load_under is not none and cursor.tool != :remove { " · drag to move" }
  } else if screen.is_making {
    <b aria-live="polite">
      if maps.herd.has(cell) { "Starting place" } else { {name_of_grass(cell)} }
    </b>
  } else if cursor.rhino_under is some(index) {
    <b>{names[index % names.size]}</b>
    " is {doings_of(session.current.savanna.animals[index])}"
  } else if session.current.savanna.layout.blocked()[cell] {
    <b aria-live="polite">"Rocks"</b>
  } else {
    <b aria-live="polite">{name_of_ground(session.shapes.trails, cell)}</b>
    " · wear {session.shapes.trails.wear[cell]}"
  }
}
