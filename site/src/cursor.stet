// The cursor, which a mouse, a finger or the keys work: the tool that's chosen, where it's aimed,
// and what it has hold of.
import widgets/dialog
import ./art/map
import ./art/marks { Preview }
import ./board
import ./cast
import ./maker
import ./notices
import ./playing
import ./rules/challenges { Challenge }
import ./rules/game { Game, Move, Polished }
import ./rules/grid { Cell }
import ./rules/layout { Hill, Refusal }
import ./rules/making { Change }
import ./rules/maps
import ./rules/pieces { Kind, Piece }
import ./rules/stale { Stale }
import ./screen
import ./session
import ./undoable

pub type Tool = place(Kind) | hill | remove

pub fn Tool.name(self) -> Str {
  match self {
    :place(kind) => kind.name
    :hill => "hill"
    :remove => "remove"
  }
}

type Grip =
  // Nothing is pressed or lifted.
  | empty
  // It's pressed with nothing to take hold of. Releasing it uses the tool.
  | pressing
  // It's pressed with Thorns, and has planted some. It plants more as it goes, and none on release.
  | hedging
  // It's pressed on a load, and hasn't left that cell yet, so this may still be a plain click.
  | touching(Load)
  // It has left that cell, with the load. Releasing it puts the load down.
  | dragging(Load)
  // A key has lifted the load, which stays lifted with nothing pressed, even off the map.
  | holding(Load)

// What can be lifted, which is a piece, or in the maker a hill.
pub type Load = piece(Piece) | hill(Hill)

pub fn Load.is_fixed(self) -> Bool { self is :piece(piece) and piece.is_fixed }

fn Load.outline(self) -> Preview {
  match self {
    :piece(piece) => :outline(piece.cell, not piece.is_fixed)
    :hill(hill) => :hill_outline(hill)
  }
}

fn Load.move_to(self, cell: Cell) -> Change {
  match self {
    :piece(piece) => :piece(:move(piece.cell, cell))
    :hill(hill) => :move_hill(hill, cell)
  }
}

fn Load.ghost_at(self, cell: Cell, is_allowed: Bool) -> Preview {
  match self {
    :piece(piece) => :ghost(Piece { ..piece, cell }, is_allowed)
    :hill(hill) => :ghost_hill(Hill { ..hill, center: cell }, is_allowed)
  }
}

pub var tool = first_tool()
pub var aim: Cell? = none
var grip = Grip.empty

// Counts the presses, so that the thorns of each can be undone together.
var presses = 0

live carried: Load? = if @grip is :dragging(load) | :holding(load) { load } else { none }
pub live is_carrying = @carried is not none
pub live can_undo = @is_carrying or undoable.has_moves
pub live is_asking = ask_to_give_up.running
pub live is_planting = @tool == :place(:thicket) and @grip is :pressing | :hedging
pub live piece_under = piece_at_aim()
pub live hill_under = hill_at_aim()
pub live load_under = load_at_aim()
pub live rhino_under = rhino_at_aim()
pub live preview = preview_at_aim()

fn piece_at_aim() -> Piece? { board.layout.piece_over(try @aim) }

fn hill_at_aim() -> Hill? {
  if screen.is_making { board.layout.hill_over(try @aim) } else { none }
}

// A hedge may begin on the rocks, so Thorns take no hold of a hill.
fn load_at_aim() -> Load? {
  if @piece_under is some(piece) { return :piece(piece) }
  if @tool == :place(:thicket) { none } else { :hill(try @hill_under) }
}

// Its position among the animals.
fn rhino_at_aim() -> Int? {
  if screen.is_making { none } else { cast.current.rhino_at(map.centers[try @aim]) }
}

// What letting go here would do.
fn intended_change() -> Change? {
  cell = try @aim
  if @carried is some(load) { return load.move_to(cell) }
  match @tool {
    :place(kind) => :piece(:place(kind, cell))
    :hill => :add_hill(Hill { center: cell, radius: maker.radius })
    :remove if @load_under is some(:hill(hill)) => :remove_hill(hill)
    :remove => :piece(:remove(@piece_under?.cell else cell))
  }
}

// Shows the intended change, or else what's there to take hold of.
fn preview_at_aim() -> Preview? {
  if @aim is none and @grip is :holding(load) { return load.outline() }
  (cell, change) = (try @aim, try intended_change())
  is_allowed = board.allows(change)
  if @carried is some(load) { return load.ghost_at(cell, is_allowed) }

  // Hills may overlap, so a new one shows even over another.
  if change is :add_hill(hill) and @piece_under is none { return :ghost_hill(hill, is_allowed) }
  if @load_under is some(load) { return load.outline() }
  if change is :piece(:place(kind, _)) and board.left_to_place(kind) > 0 {
    return :ghost(Piece { kind, cell }, is_allowed)
  }

  :spot(cell)
}

pub fn choose(chosen: Tool) {
  @tool = chosen
  @grip = :empty
}

// Another tab can bring on a new map too, so this isn't left to the buttons.
task empty_for_each_map {
  restart on screen.showing

  choose(first_tool())
}

// Another tab may move or remove a piece that's lifted here, and put another in its place.
task let_go_of_what_has_gone {
  run while @grip is :holding(:piece(piece))
    and not board.layout.pieces.any(it => it == Piece { ..piece, polish: it.polish })

  cancel()
}

fn first_tool() -> Tool {
  if screen.is_making { :hill } else { :place(first_to_offer(session.current)) }
}

fn first_to_offer(played: Game) -> Kind {
  claim maps.allowance(played.challenge, result) > 0

  first_in_stock(played)
    else Kind.all.last_where(kind => maps.allowance(played.challenge, kind) > 0)
    else panic("every map offers something")
}

fn first_in_stock(played: Game) -> Kind? {
  Kind.all.first_where(kind => played.left_to_place(kind) > 0)
}

pub fn point_at(cell: Cell?) {
  // A piece isn't lifted until it's dragged, so a plain click doesn't nudge it.
  if @grip is :touching(load) and cell != @aim { lift(:dragging(load)) }
  @aim = cell
  extend_hedge()
}

pub fn press() {
  if @is_carrying { return }
  @presses += 1
  if @tool != :remove and @load_under is some(load) {
    @grip = :touching(load)
  } else {
    @grip = :pressing
    extend_hedge()
  }
}

pub fn release() {
  if @aim is none { return leave() }

  // Hills may overlap, so in the maker a click on something still uses the tool.
  is_click = @grip == :pressing or (screen.is_making and @grip is :touching(_))
  if (is_click or @is_carrying) and intended_change() is some(change) { make(change) }
  @grip = :empty
}

// A key can't drag, so one press of it lifts a piece, and the next puts it down.
pub fn use_key() {
  press()
  if @grip is :touching(load) { lift(:holding(load)) } else { release() }
}

fn lift(take lifted: Grip) {
  @grip = lifted
  if @carried is some(load) and load.is_fixed() {
    cancel()
    notices.refuse(Refusal.fixed.message)
  }
}

pub fn cancel() { @grip = :empty }

// Leaving the map ends a press. What a key has lifted stays lifted, since the way to Undo leads off
// the map, and with nothing to let go of, that would take back a move.
pub fn leave() {
  if @grip is not :holding(_) { cancel() }
  @aim = none
}

fn extend_hedge() {
  if @is_planting and intended_change() is some(change) and board.allows(change) {
    @grip = :hedging
    make(change)
  }
}

fn make(change: Change) {
  if screen.is_making { maker.make(change) } else if change is :piece(move) { play(move) }
}

fn play(move: Move) {
  attempt(:remove, () => {
    playing.play(move, @presses)
    if move is :place(kind, _) { choose_next_after(kind) }
  })
}

// Placing the last of one piece takes up the next, though thorns have to be asked for.
fn choose_next_after(placed: Kind) {
  if session.current.left_to_place(placed) != 0 or not placed.is_visited() { return }
  if first_in_stock(session.current) is some(next) and next.is_visited() { @tool = :place(next) }
}

pub fn undo() {
  if not @can_undo { return }

  // A press that's under way may be about a piece that's now going, so it ends here too.
  was_carrying = @is_carrying
  cancel()
  if was_carrying { return }
  attempt(:undo, () => if playing.undo() is some(:placed(kind, _)) { choose(:place(kind)) })
}

// The two ways in which a polished stump can go.
type Removal = remove | undo

table warning_of(removal: Removal) -> Str {
  :remove => "Its polish will be lost. Dragging the stump keeps it, if you choose another tool first."
  :undo   => "It has been rubbed since you put it down. Its polish will be lost."
}

// Tries a move or an undo. If that fails, it asks about the stump, or else says why. A move can
// only take a stump by Remove.
fn attempt(removal: Removal, step: fn() fails Polished | Refusal | Stale) {
  step() catch failure {
    match failure {
      Polished(found) => {
        // Other tabs go on from this save, so none can wind back the stump's latest rub.
        session.save()
        ask_to_give_up(found.stump, removal)
      }
      Refusal(refusal) => notices.refuse(refusal.message)
      Stale(stale) => {
        // A hedge that was begun on the last map mustn't go on across this one.
        cancel()
        notices.refuse(stale.message)
      }
    }
  }
}

action ask_to_give_up(stump: Piece, removal: Removal) {
  skip if running

  asked_on = copy session.challenge
  if await dialog.confirm(
    "Remove this stump?",
    detail: warning_of(removal),
    accept: "Remove the stump",
    is_destructive: true,
  ) {
    give_up(stump, removal, asked_on) catch stale { notices.refuse(stale.message) }
  }
}

fn give_up(stump: Piece, removal: Removal, asked_on: Challenge) {
  match removal {
    :remove => playing.give_up(stump, asked_on, @presses)
    :undo => {
      playing.undo_by_giving_up(stump)
      choose(:place(:stump))
    }
  }
}
