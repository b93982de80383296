// How each challenge begins, and what the player is given for it.
import ./challenges { Challenge, OwnMap }
import ./design { Draft }
import ./grid { Cell, at }
import ./layout { Hill, Layout }
import ./pieces { Kind, Piece, mirror_polish }

// The herd begins scattered, so that its first walk leaves no trail.
pub const herd: List<Cell> = [
  at(4, 8), at(13, 3), at(25, 3), at(39, 17), at(31, 27), at(18, 27), at(3, 20),
]

pub fn layout_of(challenge: Challenge) -> Layout {
  match challenge {
    :open => open_savanna()
    :first_trail => Layout {
      hills: [hill(22, 9, 2), hill(26, 22, 1)],
      pieces: [fixed(:waterhole, 7, 15)],
    }
    :three_ways => Layout { hills: [hill(36, 4, 2), hill(7, 26, 1)] }
    :ring => Layout { hills: [hill(21, 15, 5)], pieces: [fixed(:waterhole, 9, 15)] }
    :nest => Layout {
      hills: [hill(35, 4, 2)],
      pieces: [fixed(:waterhole, 6, 15), fixed(:wallow, 35, 15)],
    }
    :mirror => Layout {
      hills: [hill(30, 2, 2), hill(32, 10, 2), hill(40, 11, 2)],
      pieces: [Piece { ..fixed(:stump, 37, 4), polish: mirror_polish }],
    }
    :crossroads => Layout { hills: [hill(38, 3, 1), hill(6, 26, 2)] }
    :two_rings => Layout { hills: [hill(13, 15, 3), hill(28, 15, 3)] }
    :network => Layout { hills: [hill(37, 4, 2), hill(8, 26, 1)] }
    :own(map) => map.plan.parts.fixed_layout()
  }
}

fn open_savanna() -> Layout {
  Layout {
    hills: [hill(27, 15, 3), hill(4, 26, 1), hill(39, 3, 1)],
    pieces: [
      loose(:waterhole, 7, 11),
      loose(:wallow, 35, 23),
      loose(:stump, 20, 5),
      loose(:shade, 14, 23),
      loose(:shade, 35, 9),
      loose(:thicket, 9, 4),
      loose(:thicket, 23, 26),
    ],
  }
}

fn hill(column: Int, row: Int, radius: Int) -> Hill { Hill { center: at(column, row), radius } }
fn loose(kind: Kind, column: Int, row: Int) -> Piece { Piece { kind, cell: at(column, row) } }

fn fixed(kind: Kind, column: Int, row: Int) -> Piece {
  Piece { kind, cell: at(column, row), is_fixed: true }
}

// The days that the herd has walked before the player arrives. Even those trails are really worn.
pub table head_start(challenge: Challenge) -> Int {
  :open => 16
  :nest => 5
  else  => 0
}

// How many pieces of a kind the player may have on the map, besides the fixed ones.
pub table allowance(challenge: Challenge, kind: Kind) -> Int {
  :own(map)              | _                    => map.plan.parts.in_hand(kind)
  :open                  | :thicket             => 30
  :open                  | _                    => 5
  :first_trail           | :wallow              => 1
  :first_trail           | _                    => 0
  :nest                  | :thicket             => 14
  :nest                  | _                    => 0
  _                      | :thicket             => 6
  :ring                  | :waterhole or :shade => 0
  :three_ways or :mirror | :shade               => 0
  :network               | _                    => 2
  _                      | _                    => 1
}

pub proof fn every_map_offers_a_piece(challenge: Challenge) {
  claim any kind in Kind.all { allowance(challenge, kind) > 0 }
}

pub proof fn no_own_map_blocks_a_starting_place(map: OwnMap) {
  claim every start in herd { not layout_of(:own(map)).blocks(start) }
}

// The layout has just the hills and the pieces that its maker put down, all fixed and unpolished.
pub spec fn is_fresh_layout_of(parts: Draft, layout: Layout) -> Bool {
  layout.hills == parts.hills
    and layout.pieces.size == parts.fixtures.size
    and every i, it in parts.fixtures {
      layout.pieces[i] == Piece { kind: it.kind, cell: it.cell, is_fixed: true, polish: 0 }
    }
}

// The layout has the hills and the fixed pieces that the challenge began with, and no others.
pub spec fn is_map_of(challenge: Challenge, layout: Layout) -> Bool {
  start = layout_of(challenge)
  layout.hills == start.hills
    and has_fixed_pieces_of(layout, start)
    and has_fixed_pieces_of(start, layout)
}

spec fn has_fixed_pieces_of(layout: Layout, other: Layout) -> Bool {
  every piece in other.pieces {
    if piece.is_fixed {
      any twin in layout.pieces {
        twin.is_fixed and twin.kind == piece.kind and twin.cell == piece.cell
      }
    }
  }
}

pub spec fn is_within_allowance(challenge: Challenge, layout: Layout) -> Bool {
  every kind in Kind.all {
    layout.pieces.count(piece => piece.kind == kind and not piece.is_fixed)
      <= allowance(challenge, kind)
  }
}
