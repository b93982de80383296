import ./grid { at }
import ./sketches { across, down, pictured, ring, sketch }

fn ways(cells: [Cell]) -> List<Int> { find(sketch(cells), []).map(junction => junction.ways) }

fn road() -> List<Cell> { across(14, 5, 35) }

test "a side road makes one three-way junction, where it joins" {
  [junction] = find(sketch(road() + down(20, 14, 24)), []) else panic("there should be just one")
  expect junction.ways == 3 and distance(junction.cell, at(20, 14)) <= 1
}

test "roads that cross make one four-way junction, and staggered ones make two of three" {
  expect ways(road() + down(20, 4, 24)) == [4]
  expect ways(road() + down(15, 4, 14) + down(25, 14, 24)) == [3, 3]
}

test "a wide road, a bend and a ring have no junctions" {
  expect ways(road() + across(15, 5, 35) + across(16, 5, 35)) == []
  expect ways(road() + down(35, 14, 25)) == []
  expect ways(ring(at(20, 14), each(1..8))) == []
}

test "a side road has to be four paces long, and has to reach the road" {
  expect ways(road() + down(20, 14, 17)) == []
  expect ways(road() + down(20, 14, 18)) == [3]
  expect ways(road() + down(20, 16, 24)) == []
}

test "trails that meet at a waterhole aren't a junction, but thorns nearby don't matter" {
  trails = sketch(road() + down(20, 14, 24))
  expect find(trails, [Piece { kind: :waterhole, cell: at(20, 14) }]).is_empty()
  expect find(trails, [Piece { kind: :thicket, cell: at(20, 12) }]).size == 1
}

// Two forks that were four paces apart were once counted as a single three-way junction.
test "two side roads make a crossroads or two junctions, however far apart they are" {
  found = ways(road() + down(20, 4, 14) + down(20 + each(-8..=8), 14, 24))
  expect found == [4] or found == [3, 3]
}

test "a bridge between two rings has a junction at each end, or one crossroads if it's short" {
  gap = each(1..=8)
  found = ways(ring(at(8, 14), 6) + across(14, 14, 14 + gap) + ring(at(20 + gap, 14), 6))
  expect found == [4] or found == [3, 3]
}

// A herd wore this, and it counted as a crossroads.
test "a road that only passes near a fork isn't one of its ways" {
  expect ways(pictured("""
    . . . . . # . . . . . . . . .
     . . . . . # . . . . . . . . .
    . . . . . . # . . . . . . . .
     . . . . . . # . . . . . . . .
    . . . . . . . # . . . . . # .
     . . . . . . . # # # # # # . .
    # # # # . . . . # . . . . . .
     . . . # # # # . # . . . . . .
    . . . . . . . # . # . . . . .
     . . . . . . . # # # . . . . .
    """))
    == [3]
}

// Herds wore this and the next, and each counted as two junctions.
test "three trails that meet in a trampled patch are one junction" {
  expect ways(pictured("""
    . . # . . . . . . . . . .
     . # . . . . . . . . . . .
    . . # . . . . . . . . . .
     . . # . . . . . . . . . .
    . . # . . . . . . . . . .
     . # # # # # . . . . . . .
    . . . . # # # # # # # # #
     . . . # . . . . . . . . .
    . . . # . . . . . . . . .
     . . # . . . . . . . . . .
    . . # . . . . . . . . . .
     . # . . . . . . . . . . .
    """))
    == [3]
}

test "four trails that meet around a tuft are one crossroads" {
  expect ways(pictured("""
    . . . . . . . # . . . . . .
     . . . . . . # . . . . . . .
    . . . . . . # . . . . . . .
     . . . . . # . . . . . . . .
    . . . . . . # . . . . . . .
     . . . . . # # . . . . . . .
    . . . . . # . # . . . . . .
     # # # # # # # # # # # # # #
    . . . . . . # . . . . . . .
     . . . . . # . . . . . . . .
    . . . . . # . . . . . . . .
     . . . . # . . . . . . . . .
    . . . . # . . . . . . . . .
    """))
    == [4]
}

test "a crossroads doesn't take in a fork on a road that it never touches" {
  expect ways(pictured("""
    . . . . # . . . . # . . . .
     . . . . # . . . # . . . . .
    . . . . . # . . # . . . . .
     . . . . . # . # . . . . . .
    . . . . . . # # . . . . . .
     # # # # # # # # # # # # # #
    . . . . . . . . . . . . . .
     # # # # # # # # # # # # # #
    . . . . . . . # . . . . . .
     . . . . . . . # . . . . . .
    . . . . . . . . # . . . . .
     . . . . . . . . # . . . . .
    """))
    == [4, 3]
}
