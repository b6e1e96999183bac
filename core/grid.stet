// A grid of cells that keeps its own fingerprint current.

import ./extent { Extent }
import ./kinds { Kind, blank }
import ./orientation { Orientation, Side }
import ./pattern { Pattern, find_turn }
import ./residues { Lanes, zeros }
import ./rules { Rules }
import ./zobrist { Fingerprint, Frame, Tables }

pub type Grid {
  pub readonly rules: Rules,
  pub readonly width: Side,
  pub readonly height: Side,
  // Row by row, from the top left.
  pub readonly cells: List<Kind>,
  // Copies of a grid share these.
  tables: Frozen<Tables>,
  sums: Lanes = zeros,
  // These belong to the current frame, and are worked out again only when it moves.
  anchors: Lanes = zeros,
  // Each of these is only kept current if shifts are allowed along its axis.
  columns: Extent,
  rows: Extent,
  history: List<Edit> = [],
  // The edits up to this count can no longer be undone.
  pub readonly forgotten_edits: Size = 0,
}

type Edit { x: u32, y: u32, previous: Kind }

// A way to move a layout: turn its whole grid, and then shift the cells. A shift can be negative.
pub data Transform { turn: Orientation, right: Int, down: Int }

// Returns a grid of blank cells.
pub fn Grid.new(take rules: Rules, width: Side, height: Side) -> Grid {
  tables = Frozen.of(Tables(rules, width, height))
  cells = List.filled(width * height, blank)
  var grid = Grid {
    rules,
    width,
    height,
    cells,
    tables,
    columns: Extent(width),
    rows: Extent(height),
  }

  grid.anchors = grid.tables.anchors(grid.frame())
  grid
}

// Returns a grid that starts with these cells, which go row by row from the top left. It has
// nothing to undo.
pub fn Grid.of(take rules: Rules, width: Side, height: Side, cells: [Kind]) -> Grid {
  require cells.size == width * height, cells.all(kind => rules.kinds.has(kind))

  var grid = Grid(rules, width, height)
  for y in 0..height {
    for x in 0..width { grid.write(x, y, cells[y * width + x]) }
  }

  grid
}

pub fn Grid.has_cell(self, x: Int, y: Int) -> Bool { 0 <= x < @width and 0 <= y < @height }

pub fn Grid.at(self, x: Int, y: Int) -> Kind {
  require @has_cell(x, y)

  @cells[y * @width + x]
}

// Changes one cell. This counts as an edit even if the cell already had that kind, so that one
// `undo` always takes back one `set`.
pub fn Grid.set(edit self, x: Int, y: Int, kind: Kind) {
  require @has_cell(x, y), @rules.kinds.has(kind)

  claim @cells.size == old @cells.size
  claim every index, cell in @cells {
    cell == if index == y * @width + x { kind } else { (old @cells)[index] }
  }

  previous = @write(x, y, kind)
  @history.push(Edit { x: u32(x), y: u32(y), previous })
}

// Takes back the latest edit, or returns false if there's none to take back.
pub fn Grid.undo(edit self) -> ignorable Bool {
  claim never allocates

  latest = @history.pop() else return false
  @write(latest.x, latest.y, latest.previous)
  true
}

// Counts the edits that have been made and not undone.
pub fn Grid.edit_count(self) -> Int { @forgotten_edits + @history.size }

// Takes back edits until `edit_count` returns this count.
pub fn Grid.undo_to(edit self, count: Int) {
  require @forgotten_edits <= count <= @edit_count()

  for _ in count..@edit_count() { @undo() }
}

// Makes the edits so far permanent, so that a search that never backtracks far doesn't fill memory.
// The count goes on from where it was, so `undo_to` can't mistake an older count for a newer one.
pub fn Grid.forget_history(edit self) {
  @forgotten_edits = @edit_count()
  @history.clear()
}

// Returns the layout's fingerprint, and the orientation that produced it. If several did, as for a
// symmetric layout, it's the first of them in Orientation.all.
pub fn Grid.fingerprint(self) -> Fingerprint {
  claim never allocates

  @tables.fingerprint(@sums, @anchors)
}

// Returns the part of the grid that the fingerprint describes.
pub fn Grid.frame(self) -> Frame {
  (left, right) = if @rules.shifts.along_x { (@columns.start, @columns.end) } else { (0, @width) }
  (top, bottom) = if @rules.shifts.along_y { (@rows.start, @rows.end) } else { (0, @height) }
  Frame { x: left, y: top, width: right - left, height: bottom - top }
}

// Returns a turned copy, whose directional cells have turned too, and which has nothing to undo.
// The rules needn't allow the turn. Use it to draw a layout in its fingerprint's orientation.
pub fn Grid.turned(self, turn: Orientation) -> Grid {
  (width, height) = turn.dimensions(@width, @height)
  var grid = Grid(@rules, width, height)
  for y in 0..@height {
    for x in 0..@width {
      (to_x, to_y) = turn.position(x, y, @width, @height)
      grid.write(to_x, to_y, @rules.kinds.turned(@at(x, y), turn))
    }
  }

  grid
}

// Returns an allowed way to move this layout onto the other, or none if they aren't the same. A
// match is confirmed cell by cell.
pub fn Grid.transform_to(self, other: Grid) -> Transform? {
  require @rules == other.rules

  (ours, theirs) = (@fingerprint(), other.fingerprint())
  if ours.value != theirs.value { return none }

  likely = ours.orientation.then(theirs.orientation.inverse())
  turn = try find_turn(@rules, @pattern(), other.pattern(), likely)
  @transform_onto(other.frame(), turn)
}

internal fn Grid.pattern(self) -> Pattern {
  Frame { x, y, width, height } = @frame()
  Pattern { cells: @cells[y * @width + x..], stride: @width, width, height }
}

// Adds the shift that puts this grid's frame on the target after a turn.
internal fn Grid.transform_onto(self, target: Frame, turn: Orientation) -> Transform {
  Frame { x, y, width, height } = @frame()
  if width == 0 or height == 0 { return Transform { turn, right: 0, down: 0 } }

  corner = turn.position(x, y, @width, @height)
  opposite = turn.position(x + width - 1, y + height - 1, @width, @height)
  (left, top) = (min(corner.0, opposite.0), min(corner.1, opposite.1))
  Transform { turn, right: target.x - left, down: target.y - top }
}

// Whether two grids have the same cells, and the same edits to undo.
internal spec fn Grid.is_at_same_point(self, other: Grid) -> Bool {
  @cells == other.cells and @history == other.history
}

// Every change to a cell goes through here. It returns what the cell held.
fn Grid.write(edit self, x: Size, y: Size, kind: Kind) -> ignorable Kind {
  previous = replace(edit @cells[y * @width + x], kind)
  @tables.update(edit @sums, x, y, previous, kind)

  (was_filled, is_filled) = (previous != blank, kind != blank)
  moved_across = @rules.shifts.along_x and @columns.record(x, was_filled, is_filled)
  moved_down = @rules.shifts.along_y and @rows.record(y, was_filled, is_filled)
  if moved_across or moved_down { @anchors = @tables.anchors(@frame()) }
  previous
}
