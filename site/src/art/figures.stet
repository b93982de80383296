// An animal moves a whole cell at a time. Its figure glides after it, and acts out its visits.
// Figures are only for show, and nothing in the rules reads them.
import ../rules/animal { Animal }
import ../rules/pieces { Kind }
import ../rules/terrain { Species }
import ../rules/trails { Trails }
import ./map { Point }
import ./roads

// `facing` runs from -1 for left to 1 for right, and `stride` from 0 at rest to 1 at a full walk.
pub data Body { spot: Point, facing: F64 = 1.0, stride: F64 = 0.0, walked: F64 = 0.0 }

// `settled` rises from 0 to 1 as the figure takes up the pose for its `pastime`.
pub data Figure {
  species: Species,
  body: Body,
  young: List<Body>,
  pastime: Kind? = none,
  settled: F64 = 0.0,
  mud: F64 = 0.0,
}

// There's a figure for each animal. Their spots go by the screen's axes, so that they face left and
// right even when the map is turned.
pub data Cast { is_turned: Bool = false, figures: List<Figure> = [] }

pub fn Cast.on_map(self, body: Body) -> Point { body.spot.turned_if(@is_turned) }

// Moves each figure toward its animal, by this many seconds of the savanna's time.
pub fn Cast.follow(edit self, animals: [Animal], trails: Trails, seconds: F64) {
  @figures.truncate(animals.size)
  for index, animal in animals {
    anchor = anchor_of(animal, trails).turned_if(@is_turned)

    // Each animal has its own side of a trail, and its own place around a piece.
    side = map.around(F64(index) * 0.382 + 0.05, 1.0)
    offset = if animal.activity == :visiting { place_at(animal.wants(), side) } else { side * 4.0 }
    if index == @figures.size {
      @figures.push(new_figure(animal.species, index, anchor + offset))
    }

    edit figure = @figures[index]
    figure.body.glide(anchor + offset, seconds)
    figure.lead_young(seconds)
    figure.act_out(animal, -offset.x.sign(), seconds)
  }
}

fn new_figure(species: Species, index: Int, spot: Point) -> Figure {
  young_count = match species {
    :rhino => if index % 4 == 1 { 1 } else { 0 }
    :warthog => 2
    :guineafowl => 4
  }

  young = List.filled_by(young_count, place => Body {
    spot: spot - Point { x: spacing_of(species) * F64(place + 1) },
  })

  Figure { species, body: Body { spot }, young }
}

// How far the young keep behind their mother and each other.
table spacing_of(species: Species) -> F64 {
  :rhino      => 36.0
  :warthog    => 17.0
  :guineafowl => 8.0
}

// Where an animal is on the map, which is between two cells while it's walking.
fn anchor_of(animal: Animal, trails: Trails) -> Point {
  next = animal.steps.first() else return map.centers[animal.cell]
  share = 1.0 - F64(animal.ticks_to_wait) / F64(animal.species.ticks_per_pace)
  roads.spot_of(trails, animal.cell).toward(roads.spot_of(trails, next), share)
}

fn place_at(kind: Kind, side: Point) -> Point {
  match kind {
    :waterhole => Point { x: side.x.sign() * 26.0 + side.x * 22.0, y: side.y * 22.0 }
    :stump => Point { x: side.x.sign() * 29.0, y: side.y * 7.0 }
    :wallow => Point { x: side.x * 14.0, y: side.y * 11.0 + 5.0 }
    :shade | :thicket => Point { x: side.x * 30.0, y: side.y * 10.0 + 9.0 }
  }
}

fn ease(value: F64, target: F64, share: F64) -> F64 { value + (target - value) * min(share, 1.0) }

fn Body.glide(edit self, target: Point, seconds: F64) {
  step = (target - @spot) * min(seconds * 4.0, 1.0)
  gap = target - @spot
  @spot += step
  @walked += step.length()
  @stride = min(gap.length() / 8.0, 1.0)
  if gap.x.abs() > 2.0 { @turn(gap.x.sign(), seconds) }
}

fn Body.turn(edit self, facing: F64, seconds: F64) {
  @facing = ease(@facing, facing, seconds * 7.0)
}

fn Figure.lead_young(edit self, seconds: F64) {
  spacing = spacing_of(@species)
  var leader = @body.spot
  for edit body in @young {
    gap = (leader - body.spot).length()
    body.glide(
      if gap > spacing { leader.toward(body.spot, spacing / gap) } else { body.spot },
      seconds * 2.0,
    )
    leader = body.spot
  }
}

fn Figure.act_out(edit self, animal: Animal, toward_piece: F64, seconds: F64) {
  if animal.activity is :heading(_) {
    @settled = ease(@settled, 0.0, seconds * 6.0)
    @mud = ease(@mud, 0.0, seconds * 0.03)
    return
  }

  @settled = ease(@settled, 1.0, seconds * 3.0)
  @pastime = if animal.activity == :visiting { animal.wants() } else { none }
  match @pastime else return {
    :waterhole => @body.turn(toward_piece, seconds)
    :wallow => @mud = ease(@mud, 1.0, seconds * 1.5)
    :stump => {
      @body.turn(-toward_piece, seconds)
      @mud = ease(@mud, 0.0, seconds)
    }
    :shade | :thicket => {}
  }
}
