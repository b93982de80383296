// An animal moves a whole cell at a time. Its figure glides after it, and acts out its visits.
// Figures are only for show, and nothing in the rules reads them.
import ../rules/animal { Animal }
import ../rules/grid { Cell }
import ../rules/layout { Layout }
import ../rules/pieces { Kind }
import ../rules/savanna { Savanna, ticks_per_second }
import ../rules/terrain { Species }
import ../rules/trails { Trails }
import ./berths { Berth }
import ./map { Point }
import ./resting { Idler, Patch, Place }
import ./roads

// `facing` runs from -1 for left to 1 for right, and `stride` from 0 at rest to 1 at a full walk.
pub data Body { spot: Point, facing: F64 = 1.0, stride: F64 = 0.0, walked: F64 = 0.0 }

// `settled` rises from 0 to 1 as the figure takes up the pose for its `pastime`. It's astray from
// when it's given a resting place until it has caught up with its animal again. It has a `berth`
// while it's at a wallow.
pub data Figure {
  species: Species,
  body: Body,
  young: List<Body>,
  pastime: Kind? = none,
  settled: F64 = 0.0,
  mud: F64 = 0.0,
  is_astray: Bool = false,
  berth: Berth? = none,
}

// There's a figure for each animal. Their spots go by the screen's axes, so that they face left and
// right even when the map is turned.
pub data Cast { is_turned: Bool = false, figures: List<Figure> = [], rests: Rests = Rests {} }

// The resting places, which are kept for as long as the idle animals and the layout stay the same.
pub data Rests { idlers: List<Idler?> = [], layout: Layout = Layout {}, places: List<Place?> = [] }

pub fn Cast.on_map(self, body: Body) -> Point { body.spot.turned_if(@is_turned) }

// The position among the animals of the rhino that's drawn at or beside a point on the map.
pub fn Cast.rhino_at(self, point: Point) -> Int? {
  aim = point.turned_if(@is_turned)
  var near = List<(Int, F64)>()
  for index, figure in @figures {
    from_feet = aim - figure.body.spot
    if figure.species == :rhino and from_feet.length() <= 1.5 * map.pace {
      // Between two rhinos, it goes by their flanks.
      near.push((index, (from_feet + Point { y: 15.0 }).length()))
    }
  }

  near.min_by(it => it.1).map(it => it.0)
}

// Moves each figure toward its animal or its resting place, by this many seconds of the savanna's
// time.
pub fn Cast.follow(edit self, savanna: Savanna, trails: Trails, seconds: F64) {
  @figures.truncate(savanna.animals.size)
  @choose_rests(savanna.animals, savanna.layout)
  for index, animal in savanna.animals {
    anchor = anchor_of(animal, trails).turned_if(@is_turned)
    side = side_of(index)
    offset = if animal.activity == :visiting { place_at(animal.wants(), side) } else { side * 4.0 }
    rest = @rests.places[index]
    if index == @figures.size {
      @figures.push(new_figure(animal.species, index, rest else Place { spot: anchor + offset }))
    }

    @assign_berth(index, animal, savanna.layout)
    edit figure = @figures[index]
    from = figure.body.spot
    if rest is some(place) {
      figure.rest_at(place, 0.75, seconds)
    } else if copy figure.berth?.place is some(place) {
      figure.rest_at(place, 2.0, seconds)
    } else {
      figure.keep_up(anchor + offset, seconds)
    }

    if figure.is_astray and rest is none {
      figure.body.spot = berths.skirting(from, figure.body.spot, savanna.layout, @is_turned)
    }

    figure.act_out(animal, -offset.x.sign(), seconds)
  }
}

// The wallow that an animal is visiting, or has all but reached.
fn wallow_of(animal: Animal) -> Cell? {
  if animal.wants() != :wallow { return none }
  match animal.activity {
    :visiting => animal.cell
    :heading(goal) if max(animal.steps.size, grid.distance(animal.cell, goal)) <= 3 => goal
    else => none
  }
}

fn Cast.assign_berth(edit self, index: Int, animal: Animal, layout: Layout) {
  wallow = wallow_of(animal)
  if @figures[index].berth?.wallow == wallow { return }
  taken = @figures.filter_map(figure => figure.berth)
  from = @figures[index].body.spot
  @figures[index].berth = if wallow is some(cell) {
    berths.choose(cell, from, taken, layout, @is_turned)
  } else {
    none
  }
}

fn Cast.choose_rests(edit self, animals: [Animal], layout: Layout) {
  idlers = List.filled_by(animals.size, index => idler_of(animals[index], index))
  if idlers == @rests.idlers and layout == @rests.layout { return }
  @rests = Rests { places: resting.places_for(idlers, layout, @is_turned), idlers, layout }
}

fn idler_of(animal: Animal, index: Int) -> Idler? {
  if animal.activity != :grazing { return none }
  grown = patch_of(animal.species)
  train = spacing_of(animal.species) * F64(young_count(animal.species, index))
  Idler {
    cell: animal.cell,
    side: side_of(index),
    patch: Patch { ..grown, left: grown.left - train },
  }
}

// Each animal has its own side of a trail, and its own place around a piece.
fn side_of(index: Int) -> Point { map.around(F64(index) * map.golden_turn + 0.05, 1.0) }

fn new_figure(species: Species, index: Int, place: Place) -> Figure {
  young = List.filled_by(young_count(species, index), rank => Body {
    spot: spot_in_line(species, place, rank),
    facing: place.facing,
  })

  Figure { species, body: Body { spot: place.spot, facing: place.facing }, young }
}

fn young_count(species: Species, index: Int) -> Size {
  match species {
    :rhino => if index % 4 == 1 { 1 } else { 0 }
    :warthog => 2
    :guineafowl => 4
  }
}

// Where one of the young stands, when they're lined up behind their mother.
fn spot_in_line(species: Species, mother: Place, rank: Int) -> Point {
  mother.spot - Point { x: mother.facing * spacing_of(species) * F64(rank + 1) }
}

// What a grown animal's picture covers, with a little to spare.
table patch_of(species: Species) -> Patch {
  :rhino      => Patch { left: -27.0, top: -35.0, right: 37.0, bottom: 6.0 }
  :warthog    => Patch { left: -14.0, top: -19.0, right: 18.0, bottom: 4.0 }
  :guineafowl => Patch { left: -9.0, top: -18.0, right: 11.0, bottom: 3.0 }
}

// How far the young keep behind their mother and each other.
table spacing_of(species: Species) -> F64 {
  :rhino      => 36.0
  :warthog    => 17.0
  :guineafowl => 8.0
}

// Where an animal is on the map, which is between two cells while it's walking.
fn anchor_of(animal: Animal, trails: Trails) -> Point {
  next = animal.steps.first() else return map.centers[animal.cell]
  share = 1.0 - F64(animal.ticks_to_wait) / F64(animal.species.ticks_per_pace)
  roads.spot_of(trails, animal.cell).toward(roads.spot_of(trails, next), share)
}

fn place_at(kind: Kind, side: Point) -> Point {
  match kind {
    :waterhole => Point { x: side.x.sign() * 26.0 + side.x * 22.0, y: side.y * 22.0 }
    :stump => Point { x: side.x.sign() * 29.0, y: side.y * 7.0 }
    :wallow => Point { x: side.x * 14.0, y: side.y * 11.0 + 5.0 }
    :shade | :thicket => Point { x: side.x * 30.0, y: side.y * 10.0 + 9.0 }
  }
}

fn ease(value: F64, target: F64, share: F64) -> F64 { value + (target - value) * min(share, 1.0) }

// The seconds that a gliding body keeps behind its target.
const lag = 0.25

fn Body.glide(edit self, target: Point, seconds: F64) {
  step = (target - @spot) * min(seconds / lag, 1.0)
  gap = target - @spot
  @spot += step
  @walked += step.length()
  @stride = min(gap.length() / 8.0, 1.0)
  if gap.x.abs() > 2.0 { @turn(gap.x.sign(), seconds) }
}

// Glides no faster than `speed`, and returns whether the target is near enough not to need that.
fn Body.amble(edit self, target: Point, speed: F64, seconds: F64) -> Bool {
  (gap, reach) = ((target - @spot).length(), speed * max(seconds, lag))
  @glide(if gap > reach { @spot.toward(target, reach / gap) } else { target }, seconds)
  gap <= reach
}

fn Body.settle(edit self, spot: Point, facing: F64, speed: F64, seconds: F64) {
  _ = @amble(spot, speed, seconds)
  if (spot - @spot).length() <= 2.0 { @turn(facing, seconds) }
}

fn Body.turn(edit self, facing: F64, seconds: F64) {
  @facing = ease(@facing, facing, seconds * 7.0)
}

// How far the species walks in a second.
fn speed_of(species: Species) -> F64 { map.pace * ticks_per_second / F64(species.ticks_per_pace) }

fn Figure.rest_at(edit self, place: Place, haste: F64, seconds: F64) {
  @is_astray = true
  speed = haste * speed_of(@species)
  @body.settle(place.spot, place.facing, speed, seconds)
  for rank, edit body in @young {
    body.settle(spot_in_line(@species, place, rank), place.facing, speed, seconds)
  }
}

fn Figure.keep_up(edit self, target: Point, seconds: F64) {
  if @is_astray {
    @is_astray = not @body.amble(target, 1.5 * speed_of(@species), seconds)
  } else {
    @body.glide(target, seconds)
  }

  @lead_young(seconds)
}

fn Figure.lead_young(edit self, seconds: F64) {
  spacing = spacing_of(@species)
  var leader = @body.spot
  for edit body in @young {
    gap = (leader - body.spot).length()
    body.glide(
      if gap > spacing { leader.toward(body.spot, spacing / gap) } else { body.spot },
      seconds * 2.0,
    )
    leader = body.spot
  }
}

fn Figure.act_out(edit self, animal: Animal, toward_piece: F64, seconds: F64) {
  if animal.activity is :heading(_) {
    @settled = ease(@settled, 0.0, seconds * 6.0)
    @mud = ease(@mud, 0.0, seconds * 0.03)
    return
  }

  @settled = ease(@settled, 1.0, seconds * 3.0)
  @pastime = if animal.activity == :visiting { animal.wants() } else { none }
  match @pastime else return {
    :waterhole => @body.turn(toward_piece, seconds)
    :wallow => @mud = ease(@mud, 1.0, seconds * 1.5)
    :stump => {
      @body.turn(-toward_piece, seconds)
      @mud = ease(@mud, 0.0, seconds)
    }
    :shade | :thicket => {}
  }
}
