// The moves that a player may make, and taking them back.
part of game

// This is all that a player can do without being asked if they're sure. `move` and `remove` name a
// piece by the cell at its center.
pub type Move = place(kind: Kind, cell: Cell) | move(from: Cell, to: Cell) | remove(cell: Cell)

// `remove` and `take_back` fail with this for a stump that has polish, which only `give_up` takes
// away.
pub data Polished { stump: Piece }

pub fn Game.left_to_place(self, kind: Kind) -> Int {
  placed = @savanna.layout.pieces.count(piece => piece.kind == kind and not piece.is_fixed)
  maps.allowance(@challenge, kind) - placed
}

// Fails with a Refusal if the move isn't allowed, or with Polished.
pub fn Game.play(edit self, move: Move) {
  // The player can neither draw a path nor rub one out.
  claim identical(@savanna.ground, old @savanna.ground)
  claim if fails { identical(self, old self) }
  claim if succeeds {
    is_made(move, (old self).next_move(), old @savanna.layout.pieces, @savanna.layout.pieces)
      and @last_move == (old self).next_move()
  }

  claim if succeeds and move is not :remove(_) { is_last_alone(@savanna.layout.pieces) }

  // Nobody goes on by a route that was chosen before the move.
  claim if succeeds {
    every animal in @savanna.animals { animal.steps.is_empty() }
  }

  @savanna.rearrange(@layout_after_move(move))
  @last_move = @next_move()
}

fn Game.next_move(self) -> Int { (@last_move else 0) + 1 }

// Just the piece that's named has changed. A new one has no polish, and a moved one keeps its own.
spec fn is_made(move: Move, number: Int, before: [Piece], after: [Piece]) -> Bool {
  match move {
    :place(kind, cell) =>
      after == before + [Piece { kind, cell, is_fixed: false, polish: 0, put_down_by: number }]
    :move(from, to) => any i in 0..before.size {
      before[i].cell == from
        and after
          == before[..i] + before[i + 1..] + [Piece { ..before[i], cell: to, put_down_by: number }]
    }
    :remove(cell) => any i in 0..before.size {
      before[i].cell == cell and after == before[..i] + before[i + 1..]
    }
  }
}

// No other piece is on the last one's cell, so an undo can name it by that.
spec fn is_last_alone(pieces: [Piece]) -> Bool {
  every i in 0..pieces.size - 1 { pieces[i].cell != pieces[pieces.size - 1].cell }
}

// Removes a stump that the player has agreed to lose. Fails with Stale if it's no longer there.
pub fn Game.give_up(edit self, stump: Piece) {
  spec before = old @savanna.layout.pieces
  claim succeeds == (any piece in before { is_still(piece, stump) })
  claim if fails { identical(self, old self) }
  claim if succeeds {
    any i in 0..before.size {
      is_still(before[i], stump) and @savanna.layout.pieces == before[..i] + before[i + 1..]
    }
  }

  claim if succeeds {
    every animal in @savanna.animals { animal.steps.is_empty() }
  }

  var layout = @savanna.layout
  index = layout.pieces.find_where(piece => is_still(piece, stump)) else fail Stale.gone
  _ = layout.pieces.remove(index)
  @savanna.rearrange(layout)
}

// The piece is that stump of the player's, which may have been rubbed since, but not moved.
fn is_still(piece: Piece, stump: Piece) -> Bool {
  claim if result {
    piece.cell == stump.cell
      and piece.put_down_by == stump.put_down_by
      and piece.polish >= stump.polish
  }

  piece == Piece { ..stump, is_fixed: false, polish: max(stump.polish, piece.polish) }
}

// Undoes a move, by the same rules as making one. Fails with a Refusal, or with Polished.
pub fn Game.take_back(edit self, deed: Deed) {
  claim identical(@savanna.ground, old @savanna.ground)
  claim if fails { identical(self, old self) }
  claim if succeeds {
    is_undone(deed, (old self).next_move(), old @savanna.layout.pieces, @savanna.layout.pieces)
      and @last_move == (old self).next_move()
  }

  claim if succeeds {
    every animal in @savanna.animals { animal.steps.is_empty() }
  }

  // Only polish keeps a piece from going back to the hand.
  claim if deed is :placed(_, cells) {
    fails == any piece in old @savanna.layout.pieces {
      cells.has(piece.cell) and piece.kind == :stump and piece.polish > 0
    }
  }

  @savanna.rearrange(@layout_after_undo(deed))
  @last_move = @next_move()
}

// Just the deed's pieces have changed. One that's put back has its polish, and its old rank.
spec fn is_undone(deed: Deed, number: Int, before: [Piece], after: [Piece]) -> Bool {
  match deed {
    :placed(_, cells) =>
      after == before.filter(piece => piece.is_fixed or not cells.has(piece.cell))
    :dragged(from, to, rank) => rank < after.size and any i in 0..before.size {
      before[i].cell == to
        and after[rank] == Piece { ..before[i], cell: from, put_down_by: number }
        and after[..rank] + after[rank + 1..] == before[..i] + before[i + 1..]
    }
    :removed(piece, rank) => rank <= before.size
      and after == before[..rank] + [Piece { ..piece, put_down_by: number }] + before[rank..]
  }
}

// Whether nothing but time can lie between the two games. Giving up a stump has no number, so the
// pieces are compared too.
pub fn Game.has_same_moves_as(self, other: Game) -> Bool {
  @challenge == other.challenge
    and @last_move == other.last_move
    and without_polish(@savanna.layout.pieces) == without_polish(other.savanna.layout.pieces)
}

fn without_polish(pieces: [Piece]) -> List<Piece> { pieces.map(it => Piece { ..it, polish: 0 }) }

pub fn Game.allows(self, move: Move) -> Bool {
  // A hedge is planted wherever this allows, so these are the only gaps that it can be left with.
  claim if move is :place(:thicket, cell) and not result {
    @savanna.layout.blocks(cell) or @has_reason_for_gap(cell)
  }

  _ = @layout_after_move(move) catch _ { return false }
  true
}

// The thorns have run out, or an animal, another kind of piece or the nest is in the way.
spec fn Game.has_reason_for_gap(self, cell: Cell) -> Bool {
  @left_to_place(:thicket) <= 0
    or (any animal in @savanna.animals { distance(animal.cell, cell) <= 1 })
    or (any piece in @savanna.layout.pieces {
      piece.kind != :thicket and distance(piece.cell, cell) <= 2
    })
    or (@challenge == :nest and distance(cell, nest_cell) <= 5)
}

fn Game.layout_after_move(self, move: Move) -> Layout {
  claim if succeeds {
    is_made(move, @next_move(), @savanna.layout.pieces, result.pieces)
  }

  claim if succeeds and move is not :remove(_) { is_last_alone(result.pieces) }
  claim if succeeds { maps.is_map_of(@challenge, result) }
  claim if succeeds { maps.is_within_allowance(@challenge, result) }
  claim if succeeds {
    every animal in @savanna.animals { not result.blocks(animal.cell) }
  }

  var layout = @savanna.layout
  match move {
    :place(kind, cell) => {
      if @left_to_place(kind) <= 0 { fail Refusal.none_left }
      @put_down(edit layout, Piece { kind, cell }, layout.pieces.size)
    }
    :move(from, to) => {
      piece = pick_up(edit layout, from)
      @put_down(edit layout, Piece { ..piece, cell: to }, layout.pieces.size)
    }
    :remove(cell) => check_unpolished(pick_up(edit layout, cell))
  }

  layout
}

fn Game.layout_after_undo(self, deed: Deed) -> Layout {
  claim if succeeds {
    is_undone(deed, @next_move(), @savanna.layout.pieces, result.pieces)
  }

  claim if succeeds { maps.is_map_of(@challenge, result) }
  claim if succeeds { maps.is_within_allowance(@challenge, result) }
  claim if succeeds {
    every animal in @savanna.animals { not result.blocks(animal.cell) }
  }

  var layout = @savanna.layout
  match deed {
    :placed(_, cells) => {
      for piece in layout.pieces {
        if cells.has(piece.cell) { check_unpolished(piece) }
      }

      layout.pieces.retain(piece => piece.is_fixed or not cells.has(piece.cell))
    }
    :dragged(from, to, rank) => {
      piece = pick_up(edit layout, to)
      @put_down(edit layout, Piece { ..piece, cell: from }, rank)
    }
    :removed(piece, rank) => {
      if piece.is_fixed { fail Refusal.fixed }
      if @left_to_place(piece.kind) <= 0 { fail Refusal.none_left }
      @put_down(edit layout, piece, rank)
    }
  }

  layout
}

fn check_unpolished(piece: Piece) {
  if piece.kind == :stump and piece.polish > 0 { fail Polished { stump: piece } }
}

fn pick_up(edit layout: Layout, cell: Cell) -> Piece {
  index = layout.pieces.find_where(piece => piece.cell == cell) else fail Refusal.nothing_there
  if layout.pieces[index].is_fixed { fail Refusal.fixed }
  layout.pieces.remove(index)
}

// `rank` is where it goes among the pieces. A move puts it last, and an undo where it was.
fn Game.put_down(self, edit layout: Layout, piece: Piece, rank: Size) {
  @check_room(layout, piece)
  layout.pieces.insert(rank, Piece { ..piece, put_down_by: @next_move() })
}

fn Game.check_room(self, layout: Layout, piece: Piece) {
  claim if succeeds {
    every other in layout.pieces { other.cell != piece.cell }
  }

  if layout.refusal(piece.kind, piece.cell) is some(refusal) { fail refusal }
  if @challenge == :nest and distance(piece.cell, nest_cell) <= nest_radius + 1 {
    fail Refusal.near_nest
  }

  if piece.kind == :thicket
      and @savanna.animals.any(animal => distance(animal.cell, piece.cell) <= 1) {
    fail Refusal.occupied
  }
}
