// Tracks how far the filled cells reach along one axis, without looking at the cells.

import ./line_set { LineSet }
import ./orientation { Side }

// A line is a row or a column. The lines from `start` up to `end` hold every filled cell, and both
// are 0 if there are none.
pub type Extent {
  filled_counts: List<u32>,
  // The lines whose count isn't 0.
  occupied: LineSet,
  pub readonly start: Size = 0,
  pub readonly end: Size = 0,
}

pub fn Extent.new(lines: Side) -> Extent {
  Extent { filled_counts: List.filled(lines, u32(0)), occupied: LineSet(lines) }
}

// Records that a cell in this line gained or lost its contents, and returns whether an edge moved.
pub inline fn Extent.record(edit self, line: Size, was_filled: Bool, is_filled: Bool) -> Bool {
  before = @filled_counts[line]
  after = before + u32(is_filled) - u32(was_filled)
  @filled_counts[line] = after
  (before == 0) != (after == 0) and @toggle(line)
}

fn Extent.toggle(edit self, line: Size) -> Bool {
  @occupied.toggle(line)
  if @start < line < @end - 1 { return false }

  (@start, @end) = if @occupied.ends() is some((first, last)) { (first, last + 1) } else { (0, 0) }
  true
}
