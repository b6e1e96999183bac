// A grid of cells that keeps its own fingerprint current.

import ./extent { Extent }
import ./kinds { Kind, blank }
import ./orientation { Orientation, Side }
import ./pattern { Pattern, find_turn }
import ./rules { Rules, Summary }
import ./trail { CellChange, Depth, Trail, trail_size }
import ./zobrist { Fingerprint, Frame }

pub type Grid {
  pub readonly rules: Rules,
  internal readonly summary: Summary,
  pub readonly width: Side,
  pub readonly height: Side,
  // Row by row, from the top left.
  pub readonly cells: List<Kind>,
  // The edits up to this count can no longer be undone.
  pub readonly forgotten_edits: Size = 0,
  // The history is the older edits, and then the first `depth` recent ones. The trail has the state
  // before and after each recent one.
  older_edits: List<Edit> = [],
  recent_edits: [Edit; trail_size] = [Edit { cell: 0, previous: blank, kind: blank }; trail_size],
  depth: Depth = 0,
  trail: Trail,
  // These are only needed when the frame shrinks, so they lag behind, at `counted_depth`. Each is
  // only kept if shifts are allowed along its axis.
  columns: Extent,
  rows: Extent,
  counted_depth: Depth = 0,
}

type Edit { cell: Size, previous: Kind, kind: Kind }

// A way to move a layout: turn its whole grid, and then shift the cells. A shift can be negative.
pub data Transform { turn: Orientation, right: Int, down: Int }

// Returns a grid of blank cells.
pub fn Grid.new(take rules: Rules, width: Side, height: Side) -> Grid {
  (columns, rows) = (Extent(width), Extent(height))
  trail = Trail(rules, width, height, [], frame_of(rules, width, height, columns, rows))
  cells = List.filled(width * height, blank)
  Grid { summary: Summary(rules), rules, width, height, cells, trail, columns, rows }
}

// Returns a grid that starts with these cells, which go row by row from the top left. It has
// nothing to undo.
pub fn Grid.of(take rules: Rules, width: Side, height: Side, cells: [Kind]) -> Grid {
  require cells.size == width * height, cells.all(kind => rules.kinds.has(kind))

  Grid.with_cells(rules, width, height, cells)
}

fn Grid.with_cells(take rules: Rules, width: Side, height: Side, take cells: List<Kind>) -> Grid {
  var columns = Extent(width), rows = Extent(height)
  for y in 0..height {
    for x, kind in cells.chunk(y, width) {
      if kind == blank { continue }
      if rules.shifts.along_x { _ = columns.record(x, false, true) }
      if rules.shifts.along_y { _ = rows.record(y, false, true) }
    }
  }

  trail = Trail(rules, width, height, cells, frame_of(rules, width, height, columns, rows))
  Grid { summary: Summary(rules), rules, width, height, cells, trail, columns, rows }
}

pub fn Grid.has_cell(self, x: Int, y: Int) -> Bool { 0 <= x < @width and 0 <= y < @height }

pub fn Grid.at(self, x: Int, y: Int) -> Kind {
  require @has_cell(x, y)

  @cells[y * @width + x]
}

// Changes one cell. This counts as an edit even if the cell already had that kind, so that one
// `undo` always takes back one `set`.
pub inline fn Grid.set(edit self, x: Int, y: Int, kind: Kind) {
  require @has_cell(x, y), @rules.kinds.has(kind)

  claim @cells.size == old @cells.size
  claim every index, cell in @cells {
    cell == if index == y * @width + x { kind } else { (old @cells)[index] }
  }

  cell = y * @width + x
  change = CellChange { x, y, cell, from: replace(edit @cells[cell], kind), to: kind }
  if @depth < trail_size - 1 {
    before = @push_recent_edit(change)
    if @trail.step_quickly(before, change) { return }
  } else {
    @retire_recent_edits()
    @push_recent_edit(change)
  }

  @step_slowly(x, y)
}

// Takes back the latest edit, or returns false if there's none to take back.
pub inline fn Grid.undo(edit self) -> ignorable Bool {
  claim never allocates

  if @depth <= @counted_depth { return @undo_counted_edit() }

  @undo_recent_edit()
  true
}

// Counts the edits that have been made and not undone.
pub fn Grid.edit_count(self) -> Int { @forgotten_edits + @older_edits.size + @depth }

// Takes back edits until `edit_count` returns this count.
pub fn Grid.undo_to(edit self, count: Int) {
  require @forgotten_edits <= count <= @edit_count()

  for _ in count..@edit_count() { @undo() }
}

// Makes the edits so far permanent, so that a search that never backtracks far doesn't fill memory.
// The count goes on from where it was, so `undo_to` can't mistake an older count for a newer one.
pub fn Grid.forget_history(edit self) {
  @forgotten_edits = @edit_count()
  @older_edits.clear()
  @start_from_here()
}

// Returns the layout's fingerprint, and the orientation that produced it. If several did, as for a
// symmetric layout, it's the first of them in Orientation.all.
pub fn Grid.fingerprint(self) -> Fingerprint {
  claim never allocates

  @trail.fingerprint(@depth)
}

// Returns the part of the grid that the fingerprint describes.
pub fn Grid.frame(self) -> Frame { @trail.frame(@depth) }

// Returns a turned copy, whose directional cells have turned too, and which has nothing to undo.
// The rules needn't allow the turn. Use it to draw a layout in its fingerprint's orientation.
pub fn Grid.turned(self, turn: Orientation) -> Grid {
  (width, height) = turn.dimensions(@width, @height)
  var cells = List.filled(@cells.size, blank)
  for y in 0..@height {
    for x in 0..@width {
      (to_x, to_y) = turn.position(x, y, @width, @height)
      cells[to_y * width + to_x] = @rules.kinds.turned(@at(x, y), turn)
    }
  }

  Grid.with_cells(@rules, width, height, cells)
}

// Returns an allowed way to move this layout onto the other, or none if they aren't the same. A
// match is confirmed cell by cell.
pub fn Grid.transform_to(self, other: Grid) -> Transform? {
  require @rules == other.rules

  (ours, theirs) = (@fingerprint(), other.fingerprint())
  if ours.value != theirs.value { return none }

  likely = ours.orientation.then_undo(theirs.orientation)
  turn = try find_turn(@rules, @pattern(), other.pattern(), likely)
  @transform_onto(other.frame(), turn)
}

internal fn Grid.pattern(self) -> Pattern { Pattern.within(@cells, @width, @frame()) }

// These are the cells of the last few edits, or maybe of none.
internal fn Grid.recently_edited_cells(self) -> List<Size> {
  @recent_edits[..@depth].map(recent => recent.cell)
}

// Adds the shift that puts this grid's frame on the target after a turn.
internal inline fn Grid.transform_onto(self, target: Frame, turn: Orientation) -> Transform {
  Frame { x, y, width, height } = @frame()
  if width == 0 or height == 0 { return Transform { turn, right: 0, down: 0 } }

  across = if turn.reverses_x { @width - x - width } else { x }
  down = if turn.reverses_y { @height - y - height } else { y }
  (left, top) = turn.dimensions(across, down)
  Transform { turn, right: target.x - left, down: target.y - top }
}

// Whether two grids have the same cells, and the same edits to undo.
internal spec fn Grid.is_at_same_point(self, other: Grid) -> Bool {
  @cells == other.cells and @history() == other.history()
}

spec fn Grid.history(self) -> List<Edit> { @older_edits + @recent_edits[..@depth].list() }

// Returns the depth before the edit.
inline fn Grid.push_recent_edit(edit self, change: CellChange) -> ignorable Depth {
  before = @depth
  @recent_edits[before] = Edit { cell: change.cell, previous: change.from, kind: change.to }
  @depth = before + 1
  before
}

// Works out the frame and the sums that follow the latest edit, which was at (x, y).
simd fn Grid.step_slowly(edit self, x: Size, y: Size) {
  before = @depth - 1
  Edit { cell, previous, kind } = @recent_edits[before]
  frame = @trail.frame(before)
  new_frame = if kind != blank {
    if frame.has(x, y) { none } else { some(frame.covering(x, y)) }
  } else if previous != blank and frame.has_on_edge(x, y) and @rules.shifts != :fixed {
    @count_recent_edits()
    some(@counted_frame())
  } else {
    none
  }

  @trail.step(before, @depth, CellChange { x, y, cell, from: previous, to: kind }, new_frame)
  @trail.count_toward_keys()
}

inline fn Grid.undo_recent_edit(edit self) {
  @depth -= 1
  Edit { cell, previous, .. } = @recent_edits[@depth]
  @cells[cell] = previous
}

// Takes back an edit that the extents include, if there is one.
fn Grid.undo_counted_edit(edit self) -> Bool {
  if @depth == 0 {
    @undo_older_edit(@older_edits.pop() else return false)
  } else {
    @undo_recent_edit()
    Edit { cell, previous, kind } = @recent_edits[@depth]
    @count(cell % @width, cell / @width, kind, previous)
    @counted_depth = @depth
  }

  true
}

// Makes room for more recent edits. An older one takes little space, but is slower to undo.
fn Grid.retire_recent_edits(edit self) {
  @older_edits.extend(@recent_edits[..@depth])
  @start_from_here()
}

// Drops the recent edits, and keeps what they did.
fn Grid.start_from_here(edit self) {
  @count_recent_edits()
  @trail.start_from(@depth)
  (@depth, @counted_depth) = (0, 0)
}

// There must be no recent edits.
simd fn Grid.undo_older_edit(edit self, latest: Edit) {
  Edit { cell, previous, kind } = latest
  (x, y) = (cell % @width, cell / @width)
  @cells[cell] = previous
  new_frame = if @count(x, y, kind, previous) { some(@counted_frame()) } else { none }
  @trail.step(0, 0, CellChange { x, y, cell, from: kind, to: previous }, new_frame)
}

// Brings the extents up to date.
fn Grid.count_recent_edits(edit self) {
  for depth in @counted_depth..@depth {
    Edit { cell, previous, kind } = @recent_edits[depth]
    @count(cell % @width, cell / @width, previous, kind)
  }

  @counted_depth = @depth
}

// Records a change to a cell in the extents, and returns whether an edge moved.
inline fn Grid.count(edit self, x: Size, y: Size, from: Kind, to: Kind) -> ignorable Bool {
  (was_filled, is_filled) = (from != blank, to != blank)
  moved_across = @rules.shifts.along_x and @columns.record(x, was_filled, is_filled)
  moved_down = @rules.shifts.along_y and @rows.record(y, was_filled, is_filled)
  moved_across or moved_down
}

fn Grid.counted_frame(self) -> Frame { frame_of(@rules, @width, @height, @columns, @rows) }

inline fn frame_of(
  rules: Rules,
  width: Side,
  height: Side,
  columns: Extent,
  rows: Extent,
) -> Frame {
  (left, right) = if rules.shifts.along_x { (columns.start, columns.end) } else { (0, width) }
  (top, bottom) = if rules.shifts.along_y { (rows.start, rows.end) } else { (0, height) }
  Frame { x: left, y: top, width: right - left, height: bottom - top }
}
