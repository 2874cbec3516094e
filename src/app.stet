// The plan that's being edited, what's selected in it, and its history. This module knows nothing
// about the screen or the keys.
import ./checks { Problem }
import ./inches { Length }
import ./item { Item, Row }
import ./kitchen { Kitchen, Spot }
import ./run { Piece }
import ./wall { Direction, Wall }

// The selected piece is the one that covers `position`.
pub data Cursor { wall: Size, row: Row, position: Length }

// A change that wasn't made, and why, in the user's words.
pub data Refusal { message: Text }

data Version { plan: Frozen<Kitchen>, cursor: Cursor }

pub type App {
  pub readonly plan: Frozen<Kitchen>,
  pub readonly cursor: Cursor,
  // Kept so that they aren't looked for again in every frame.
  pub readonly problems: Frozen<List<Problem>>,
  // Goes up whenever the plan changes, and when one that was only offered is accepted.
  pub readonly revision: Int = 0,
  is_offered: Bool = false,
  past: List<Version> = [],
  undone: List<Version> = [],
}
  // The problems that are shown are never those of an earlier plan.
  claim @problems.value == checks.problems(@plan.value)
  // A changed plan never looks as if it had been saved already.
  claim every method {
    @revision > old @revision or (@revision == old @revision and @plan.value == old @plan.value)
  }

pub fn App.new(take plan: Kitchen) -> App {
  App {
    problems: Frozen.of(checks.problems(plan)),
    plan: Frozen.of(plan),
    cursor: Cursor { wall: 0, row: :base, position: 0 },
  }
}

// Starts from a plan that isn't the user's until it's changed or accepted.
pub fn App.offering(take plan: Kitchen) -> App { App { ..App(plan), is_offered: true } }

// An offered plan then needs saving, even if the user has changed nothing in it.
pub fn App.accept_offer(edit self) {
  if @is_offered { (@is_offered, @revision) = (false, @revision + 1) }
}

pub fn App.wall(self) -> read Wall { @plan.walls[@cursor.wall] }

pub fn App.piece(self) -> Piece { @piece_on(@wall()) }

// Returns the piece that would be selected if there were no suggested cabinets.
pub fn App.piece_among_mine(self) -> Piece { @piece_on(@wall().mine()) }

fn App.piece_on(self, wall: Wall) -> Piece {
  claim result.start <= @cursor.position < result.end()
  claim run.is_true_to(result, wall, @cursor.row)

  run.pieces(wall, @cursor.row, @plan.catalog).first_where(piece => @cursor.position < piece.end())
    else panic("the cursor is on its wall")
}

pub fn App.selected(self) -> Spot? {
  if @piece().content is :item(at, _) { Spot { wall: @cursor.wall, at } } else { none }
}

// Past the end of a wall, the selection goes on around the corner.
pub fn App.select_next(edit self, direction: Direction) {
  piece = @piece()
  beyond = if direction is :left { piece.start - 1 } else { piece.end() }
  if 0 <= beyond < @wall().length {
    @cursor.position = beyond
  } else {
    @select_wall(direction)
    if direction is :left { @cursor.position = @wall().length - 1 }
  }

  // From the middle, a step up or down lands on the piece that's most in line with this one.
  next = @piece()
  @cursor.position = next.start + next.width / 2
}

pub fn App.select_wall(edit self, direction: Direction) {
  @cursor = Cursor {
    ..@cursor,
    wall: (@cursor.wall + direction.sign).floor_mod(@plan.walls.size),
    position: 0,
  }
}

pub fn App.select_row(edit self, step: Int) {
  if Row.all.get(Int(@cursor.row) + step) is some(row) { @cursor.row = row }
}

// Returns a cursor on this item, in the current row if the item is in it.
pub fn App.cursor_on(self, wall: Size, item: Item) -> Cursor {
  row = if item.is_in(@cursor.row) {
    @cursor.row
  } else {
    [Row.base, Row.upper, Row.pipes].first_where(other => item.is_in(other))
      else panic("every item is in a row")
  }

  Cursor { wall, row, position: item.middle() }
}

// Makes this the current plan, as one step that can be undone.
pub fn App.commit(edit self, take plan: Kitchen, cursor: Cursor) {
  claim @plan.value == old plan

  if plan == @plan.value { return }

  @past.push(Version { plan: @plan, cursor: @cursor })
  @undone.clear()

  // The wall that the cursor was on may be shorter now, or gone.
  wall = min(cursor.wall, plan.walls.size - 1)
  position = min(cursor.position, plan.walls[wall].length - 1)
  @switch_to(Version { plan: Frozen.of(plan), cursor: Cursor { wall, row: cursor.row, position } })
}

pub fn App.undo(edit self) {
  version = @past.pop() else fail Refusal { message: "There's nothing to undo." }
  @undone.push(Version { plan: @plan, cursor: @cursor })
  @switch_to(version)
}

pub fn App.redo(edit self) {
  version = @undone.pop() else fail Refusal { message: "There's nothing to redo." }
  @past.push(Version { plan: @plan, cursor: @cursor })
  @switch_to(version)
}

fn App.switch_to(edit self, take version: Version) {
  @problems = Frozen.of(checks.problems(version.plan.value))
  (@plan, @cursor) = (version.plan, version.cursor)
  @revision += 1
}
