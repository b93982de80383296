// The player's hand: the tool that's chosen, where it's pointing, and what it's holding.
import widgets/dialog
import widgets/toasts
import ./art/map
import ./art/marks { Preview }
import ./rules/game { Game, Move, Polished }
import ./rules/grid { Cell }
import ./rules/layout { Refusal }
import ./rules/maps
import ./rules/pieces { Kind, Piece }
import ./session

pub type Tool = place(Kind) | remove

// What a press has begun. Thorns are planted as the pointer goes, and it's hedging once some have
// been. The rest waits for its release.
type Grip = empty | pressing | touching(Piece) | carrying(Piece) | hedging

pub var tool = first_tool()
pub var aim: Cell? = none
var grip = Grip.empty

pub live is_carrying = @grip is :carrying(_)
pub live is_asking = ask_to_remove.running
pub live is_planting = @tool == :place(:thicket) and @grip is :pressing | :hedging
pub live piece_under = piece_at_aim()
pub live rhino_under = rhino_at_aim()
pub live preview = preview_at_aim()

fn piece_at_aim() -> Piece? { session.current.savanna.layout.piece_over(try @aim) }

// Its position among the animals.
fn rhino_at_aim() -> Int? { session.cast.rhino_at(map.centers[try @aim]) }

// The move that letting go here would make.
fn intended_move() -> Move? {
  cell = try @aim
  if @grip is :carrying(piece) { return :move(piece.cell, cell) }
  match @tool {
    :place(kind) => :place(kind, cell)
    :remove => :remove(@piece_under?.cell else cell)
  }
}

fn preview_at_aim() -> Preview? {
  cell = try @aim
  is_allowed = session.current.allows(try intended_move())
  if @grip is :carrying(piece) { return :ghost(Piece { ..piece, cell }, is_allowed) }
  if @piece_under is some(piece) { return :outline(piece.cell, not piece.is_fixed) }
  match @tool {
    :place(kind) if session.current.left_to_place(kind) > 0 =>
      :ghost(Piece { kind, cell }, is_allowed)
    else => :spot(cell)
  }
}

pub fn choose(chosen: Tool) {
  @tool = chosen
  @grip = :empty
}

// Another tab can bring on a new map too, so this isn't left to the buttons.
task empty_for_each_map {
  restart on session.showing

  choose(first_tool())
}

fn first_tool() -> Tool { :place(first_to_offer(session.current)) }

fn first_to_offer(played: Game) -> Kind {
  claim maps.allowance(played.challenge, result) > 0

  first_in_stock(played)
    else Kind.all.last_where(kind => maps.allowance(played.challenge, kind) > 0)
    else panic("every map offers something")
}

fn first_in_stock(played: Game) -> Kind? {
  Kind.all.first_where(kind => played.left_to_place(kind) > 0)
}

pub fn point_at(cell: Cell?) {
  // A piece isn't lifted until it's dragged, so a plain click doesn't nudge it.
  if @grip is :touching(piece) and cell != @aim { lift(copy piece) }
  @aim = cell
  extend_hedge()
}

pub fn press() {
  if @is_carrying { return }
  if @tool != :remove and @piece_under is some(piece) {
    @grip = :touching(piece)
  } else {
    @grip = :pressing
    extend_hedge()
  }
}

pub fn release() {
  if (@grip == :pressing or @is_carrying) and intended_move() is some(move) { play(move) }
  @grip = :empty
}

// A key can't drag, so one press of it lifts a piece, and the next puts it down.
pub fn use_key() {
  press()
  if @grip is :touching(piece) { lift(copy piece) } else { release() }
}

fn lift(piece: Piece) {
  @grip = if piece.is_fixed { :empty } else { :carrying(piece) }
  if piece.is_fixed { explain(:fixed) }
}

pub fn cancel() { @grip = :empty }

fn extend_hedge() {
  if @is_planting and intended_move() is some(move) and session.current.allows(move) {
    @grip = :hedging
    play(move)
  }
}

fn play(move: Move) {
  session.play(move) catch failure {
    match failure {
      Polished(found) => ask_to_remove(found.stump)
      Refusal(refusal) => {
        if refusal == :map_changed { cancel() }
        explain(refusal)
      }
    }

    return
  }

  // Placing the last of one piece takes up the next, though thorns have to be asked for.
  if move is :place(kind, _) and session.current.left_to_place(kind) == 0 {
    if first_in_stock(session.current) is some(next) and next.is_visited() and kind.is_visited() {
      @tool = :place(next)
    }
  }
}

action ask_to_remove(stump: Piece) {
  skip if running

  asked_on = copy session.challenge
  if await dialog.confirm(
    "Remove this stump?",
    detail: "Its polish will be lost. Dragging the stump keeps it, if you choose another tool first.",
    accept: "Remove the stump",
    is_destructive: true,
  ) {
    session.give_up(stump, asked_on) catch refusal { explain(refusal) }
  }
}

fn explain(refusal: Refusal) { toasts.show(refusal.message, duration: 3s) }
