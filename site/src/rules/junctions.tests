import random
import ./game { Game, Move }
import ./grid { at }
import ./pieces { Kind }
import ./sketches { across, down, pictured, ring, sketch }

fn ways(cells: [Cell]) -> List<Int> { find(sketch(cells), []).map(junction => junction.ways) }

fn road() -> List<Cell> { across(14, 5, 35) }

test "a side road makes one three-way junction, where it joins" {
  [junction] = find(sketch(road() + down(20, 14, 24)), []) else panic("there should be just one")
  expect junction.ways == 3 and distance(junction.cell, at(20, 14)) <= 1
}

test "roads that cross make one four-way junction, and staggered ones make two of three" {
  expect ways(road() + down(20, 4, 24)) == [4]
  expect ways(road() + down(15, 4, 14) + down(25, 14, 24)) == [3, 3]
}

test "a wide road, a bend and a ring have no junctions" {
  expect ways(road() + across(15, 5, 35) + across(16, 5, 35)) == []
  expect ways(road() + down(35, 14, 25)) == []
  expect ways(ring(at(20, 14), each(1..8))) == []
}

test "a side road has to be four paces long, and has to reach the road" {
  expect ways(road() + down(20, 14, 17)) == []
  expect ways(road() + down(20, 14, 18)) == [3]
  expect ways(road() + down(20, 16, 24)) == []
}

test "trails that meet at a waterhole aren't a junction, but thorns nearby don't matter" {
  trails = sketch(road() + down(20, 14, 24))
  expect find(trails, [Piece { kind: :waterhole, cell: at(20, 14) }]).is_empty()
  expect find(trails, [Piece { kind: :thicket, cell: at(20, 12) }]).size == 1
}

// Two forks that were four paces apart were once counted as a single three-way junction.
test "two side roads make a crossroads or two junctions, however far apart they are" {
  found = ways(road() + down(20, 4, 14) + down(20 + each(-8..=8), 14, 24))
  expect found == [4] or found == [3, 3]
}

test "a side road three paces from a crossroads has its own mark, and one at two paces joins it" {
  crossroads = road() + down(20, 4, 24)
  expect ways(crossroads + down(23, 14, 24)) == [4, 3]
  expect ways(crossroads + down(22, 14, 24)) == [5]
}

test "wherever a side road joins near a crossroads, some mark counts it" {
  (column, (from, to)) = (20 + each(2..=8) * each(-1, 1), each((4, 14), (14, 24)))
  found = ways(road() + down(20, 4, 24) + down(column, from, to))
  expect found == [5] or found == [4, 3]
}

test "a bridge between two rings has a junction at each end, or one crossroads if it's short" {
  gap = each(1..=8)
  found = ways(ring(at(8, 14), 6) + across(14, 14, 14 + gap) + ring(at(20 + gap, 14), 6))
  expect found == [4] or found == [3, 3]
}

// A herd wore this, and it counted as a crossroads.
test "a road that only passes near a fork isn't one of its ways" {
  expect ways(pictured("""
    . . . . . # . . . . . . . . .
     . . . . . # . . . . . . . . .
    . . . . . . # . . . . . . . .
     . . . . . . # . . . . . . . .
    . . . . . . . # . . . . . # .
     . . . . . . . # # # # # # . .
    # # # # . . . . # . . . . . .
     . . . # # # # . # . . . . . .
    . . . . . . . # . # . . . . .
     . . . . . . . # # # . . . . .
    """))
    == [3]
}

// Herds wore this and the next, and each counted as two junctions.
test "three trails that meet in a trampled patch are one junction" {
  expect ways(pictured("""
    . . # . . . . . . . . . .
     . # . . . . . . . . . . .
    . . # . . . . . . . . . .
     . . # . . . . . . . . . .
    . . # . . . . . . . . . .
     . # # # # # . . . . . . .
    . . . . # # # # # # # # #
     . . . # . . . . . . . . .
    . . . # . . . . . . . . .
     . . # . . . . . . . . . .
    . . # . . . . . . . . . .
     . # . . . . . . . . . . .
    """))
    == [3]
}

test "four trails that meet around a tuft are one crossroads" {
  expect ways(pictured("""
    . . . . . . . # . . . . . .
     . . . . . . # . . . . . . .
    . . . . . . # . . . . . . .
     . . . . . # . . . . . . . .
    . . . . . . # . . . . . . .
     . . . . . # # . . . . . . .
    . . . . . # . # . . . . . .
     # # # # # # # # # # # # # #
    . . . . . . # . . . . . . .
     . . . . . # . . . . . . . .
    . . . . . # . . . . . . . .
     . . . . # . . . . . . . . .
    . . . . # . . . . . . . . .
    """))
    == [4]
}

test "a crossroads doesn't take in a fork on a road that it never touches" {
  expect ways(pictured("""
    . . . . # . . . . # . . . .
     . . . . # . . . # . . . . .
    . . . . . # . . # . . . . .
     . . . . . # . # . . . . . .
    . . . . . . # # . . . . . .
     # # # # # # # # # # # # # #
    . . . . . . . . . . . . . .
     # # # # # # # # # # # # # #
    . . . . . . . # . . . . . .
     . . . . . . . # . . . . . .
    . . . . . . . . # . . . . .
     . . . . . . . . # . . . . .
    """))
    == [4, 3]
}

test "roads that meet are one junction with a way for each, however their meeting is trampled" (
  has_road: [Bool; 6],
  is_trampled: [Bool; 19],
) {
  center = at(20, 14)
  var cells = List<Cell>()
  for index, end in [at(28, 14), at(24, 22), at(16, 22), at(12, 14), at(16, 6), at(24, 6)] {
    if has_road[index] {
      cells += grid.cells.filter(cell => distance(center, cell) + distance(cell, end) == 8)
    }
  }

  // Only the verges are trampled, since other cells could line up into a real way of their own.
  verges = cells.flat_map(cell => grid.within(cell, 1))
  for index, cell in grid.within(center, 2) {
    if is_trampled[index] and verges.has(cell) { cells.push(cell) }
  }

  roads = has_road.count(it => it)
  expect ways(cells) == (if roads >= 3 { [roads] } else { [] })
}

// The rest of this file is the README's definition, worked out plainly. It shares only `distance`
// with the code.

// The cells that can be walked to from the starts, over these cells alone.
fn spread(starts: [Cell], over: [Cell]) -> List<Cell> {
  var reached: List<Cell> = starts
  loop {
    more = over.filter(cell => not reached.has(cell) and paces_to(reached, cell) == 1)
    if more.is_empty() { return reached }
    reached += more
  }
}

fn paces_to(cells: [Cell], from: Cell) -> Int {
  cells.map(cell => distance(cell, from)).min() else panic("there's no cell to go to")
}

fn trail_near(centers: [Cell], paces: Int, trail: [Cell]) -> List<Cell> {
  spread(centers, trail.filter(cell => paces_to(centers, cell) <= paces))
}

// Ends that are four paces out are on the same way if they're joined outside the hub.
fn plain_ways(centers: [Cell], trail: [Cell]) -> Int {
  hub = trail_near(centers, 2, trail)
  beyond = trail_near(centers, 4, trail).filter(cell => not hub.has(cell))
  ends = beyond.filter(cell => paces_to(centers, cell) == 4)
  ends.count(end => not spread([end], beyond).any(other => other < end and ends.has(other)))
}

fn plain_forks(trail: [Cell], pieces: [Piece]) -> List<Junction> {
  trail
    .filter(cell => trail.count(other => distance(cell, other) == 1) >= 3)
    .filter(cell => pieces.all(it => it.kind == :thicket or distance(it.cell, cell) >= 4))
    .map(cell => Junction { cell, ways: plain_ways([cell], trail) })
    .filter(fork => fork.ways >= 3)
}

fn is_part_of(fork: Junction, junction: Junction, trail: [Cell]) -> Bool {
  if fork.ways > junction.ways or not trail_near([junction.cell], 4, trail).has(fork.cell) {
    return false
  }

  distance(fork.cell, junction.cell) <= 2
    or plain_ways([fork.cell, junction.cell], trail) <= junction.ways
}

// Returns how many of the junctions are within six paces of another.
fn expect_true_junctions(played: Game) -> Int {
  survey = played.survey()
  found = survey.junctions
  trail = grid.cells.filter(cell => survey.trails.has(cell))
  forks = plain_forks(trail, played.savanna.layout.pieces)
  expect found.filter(junction => not forks.has(junction)) == []
  expect forks.filter(fork => not found.any(junction => is_part_of(fork, junction, trail))) == []
  for junction in found {
    expect found.filter(other => is_part_of(other, junction, trail)) == [junction]
  }

  found.count(one => found.any(other => 0 < distance(one.cell, other.cell) <= 6))
}

// Plays on with a random move on every other day, and checks it at each dawn.
fn count_close_junctions(take start: Game, seed: u64, days: Int) -> Int {
  var luck = random.new(seed), played = start, close = 0
  for day in 0..days {
    cell = grid.cells[luck.below(grid.cell_count)]
    moved = luck.choice(played.savanna.layout.pieces)?.cell else cell
    move = [Move.place(Kind.all[luck.below(5)], cell), :move(moved, cell)][luck.below(2)]
    if day % 2 == 0 and played.allows(move) { played.play(move) }
    for _ in 0..300 { played.tick() }
    close += expect_true_junctions(played)
  }

  close
}

test "the junctions in a herd's trails are those of the definition" (seed: u64) {
  set_time_limit(120s)
  var luck = random.new(seed), start = Game(:network)
  for index in 0..6 {
    move = Move.place(Kind.all[index % 4], grid.cells[luck.below(grid.cell_count)])
    if start.allows(move) { start.play(move) }
  }

  _ = count_close_junctions(start, luck.next(), 8)
}

test "that holds through long games, in which junctions come close together" {
  set_time_limit(120s)
  expect [1, 2, 3, 4].sum(seed => count_close_junctions(Game(:open), u64(seed), 40)) >= 40
}
