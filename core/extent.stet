// Tracks how far the filled cells reach along one axis, without looking at the cells.

import bitset { BitSet }

// A line is a row or a column. The lines from `start` up to `end` hold every filled cell, and both
// are 0 if there are none.
pub type Extent {
  filled_counts: List<u32>,
  // The lines whose count isn't 0, so that finding the next edge passes over 64 lines at a time.
  occupied: BitSet,
  pub readonly start: Size = 0,
  pub readonly end: Size = 0,
}

pub fn Extent.new(lines: Size) -> Extent {
  Extent { filled_counts: List.filled(lines, u32(0)), occupied: BitSet() }
}

// Records that a cell in this line gained or lost its contents, and returns whether an edge moved.
pub inline fn Extent.record(edit self, line: Size, was_filled: Bool, is_filled: Bool) -> Bool {
  before = @filled_counts[line]
  after = before + u32(is_filled) - u32(was_filled)
  @filled_counts[line] = after
  if (before == 0) == (after == 0) { return false }

  if before == 0 { @occupy(line) } else { @vacate(line) }
}

fn Extent.occupy(edit self, line: Size) -> Bool {
  @occupied.add(line)
  if @start <= line < @end { return false }

  @start = if @end == 0 { line } else { min(@start, line) }
  @end = max(@end, line + 1)
  true
}

fn Extent.vacate(edit self, line: Size) -> Bool {
  @occupied.remove(line)
  if @start < line < @end - 1 { return false }

  @start = @occupied.first_from(@start) else 0
  @end = if @occupied.last() is some(last) { last + 1 } else { 0 }
  true
}
