// The edits that a grid can undo, and the frame and fingerprint that they've led to.
//
// A history has no access to its grid's cells once it's made, so it can't scan them.

import ./census { Census }
import ./kinds { Kind, blank }
import ./orientation { Side }
import ./rules { Rules }
import ./trail { CellChange, Depth, Trail, trail_size }
import ./zobrist { Fingerprint, Frame }

pub type History {
  // The history is the older edits, and then the first `depth` recent ones. The trail has the state
  // before and after each recent one.
  older_edits: List<Edit> = [],
  recent_edits: [Edit; trail_size] = [Edit { cell: 0, previous: blank, kind: blank }; trail_size],
  depth: Depth = 0,
  trail: Trail,
  // This is only needed when the frame shrinks, so it lags behind, at `counted_depth`.
  census: Census,
  counted_depth: Depth = 0,
}

pub data Edit { cell: Size, previous: Kind, kind: Kind }

// A blank grid can pass no cells, so that it isn't read.
pub fn History.new(rules: Rules, width: Side, height: Side, cells: [Kind]) -> History {
  census = Census(rules.shifts, width, height, cells)
  History { trail: Trail(rules, width, height, cells, census.frame()), census }
}

pub spec fn History.edits(self) -> List<Edit> { @older_edits + @recent_edits[..@depth].list() }

// Counts the edits that can be undone.
pub fn History.size(self) -> Int { @older_edits.size + @depth }

pub fn History.fingerprint(self) -> Fingerprint { @trail.fingerprint(@depth) }

pub fn History.frame(self) -> Frame { @trail.frame(@depth) }

// These are the cells of the last few edits, or maybe of none.
pub fn History.recent_cells(self) -> List<Size> {
  @recent_edits[..@depth].map(recent => recent.cell)
}

pub inline fn History.push(edit self, change: CellChange) {
  if @depth < trail_size - 1 {
    before = @push_recent_edit(change)
    if @trail.step_quickly(before, change) { return }
  } else {
    @retire_recent_edits()
    @push_recent_edit(change)
  }

  @step_slowly(change.x, change.y)
}

// Takes back the latest edit and returns it, if there is one.
pub inline fn History.pop(edit self) -> Edit? {
  if @depth <= @counted_depth { return @pop_counted_edit() }

  @depth -= 1
  @recent_edits[@depth]
}

// Drops every edit, and keeps what they did.
pub fn History.clear(edit self) {
  @older_edits.clear()
  @start_from_here()
}

// Returns the depth before the edit.
inline fn History.push_recent_edit(edit self, change: CellChange) -> ignorable Depth {
  before = @depth
  @recent_edits[before] = Edit { cell: change.cell, previous: change.from, kind: change.to }
  @depth = before + 1
  before
}

// Works out the frame and the sums that follow the latest edit, which was at (x, y).
simd fn History.step_slowly(edit self, x: Size, y: Size) {
  before = @depth - 1
  Edit { cell, previous, kind } = @recent_edits[before]
  frame = @trail.frame(before)
  new_frame = if kind != blank {
    if frame.has(x, y) { none } else { some(frame.covering(x, y)) }
  } else if previous != blank and frame.has_on_edge(x, y) and @census.shifts != :fixed {
    @count_recent_edits()
    some(@census.frame())
  } else {
    none
  }

  @trail.step(before, @depth, CellChange { x, y, cell, from: previous, to: kind }, new_frame)
  @trail.count_toward_keys()
}

// Takes back an edit that the census includes, if there is one.
fn History.pop_counted_edit(edit self) -> Edit? {
  if @depth == 0 { return @pop_older_edit() }

  @depth -= 1
  @counted_depth = @depth
  latest = @recent_edits[@depth]
  (x, y) = (latest.cell % @census.width, latest.cell / @census.width)
  @census.record(x, y, latest.kind, latest.previous)
  latest
}

// There must be no recent edits.
simd fn History.pop_older_edit(edit self) -> Edit? {
  latest = try @older_edits.pop()
  Edit { cell, previous, kind } = latest
  (x, y) = (cell % @census.width, cell / @census.width)
  new_frame = if @census.record(x, y, kind, previous) { some(@census.frame()) } else { none }
  @trail.step(0, 0, CellChange { x, y, cell, from: kind, to: previous }, new_frame)
  latest
}

// Makes room for more recent edits. An older one takes little space, but is slower to undo.
fn History.retire_recent_edits(edit self) {
  @older_edits.extend(@recent_edits[..@depth])
  @start_from_here()
}

// Drops the recent edits, and keeps what they did.
fn History.start_from_here(edit self) {
  @count_recent_edits()
  @trail.start_from(@depth)
  (@depth, @counted_depth) = (0, 0)
}

// Brings the census up to date.
fn History.count_recent_edits(edit self) {
  for depth in @counted_depth..@depth {
    Edit { cell, previous, kind } = @recent_edits[depth]
    @census.record(cell % @census.width, cell / @census.width, previous, kind)
  }

  @counted_depth = @depth
}
