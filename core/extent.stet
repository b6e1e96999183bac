// Tracks how far the filled cells reach along one axis, without looking at the cells.

import ./line_set { LineSet }
import ./orientation { Side }

// A line is a row or a column. The lines from `start` up to `end` hold every filled cell, and both
// are 0 if there are none.
pub type Extent {
  pub readonly filled_counts: List<u32>,
  // The lines whose count isn't 0.
  occupied: LineSet,
  pub readonly start: Size = 0,
  pub readonly end: Size = 0,
}
  claim every line: Int {
    @occupied.has(line) == (0 <= line < @filled_counts.size and @filled_counts[line] > 0)
  }
  claim has_ends(@occupied, @start, @end)

spec fn has_ends(lines: LineSet, start: Int, end: Int) -> Bool {
  (every line: Int {
    if lines.has(line) { start <= line < end }
  }) and if end == 0 { start == 0 } else { lines.has(start) and lines.has(end - 1) }
}

pub fn Extent.new(lines: Side) -> Extent {
  claim result.filled_counts.size == lines
  claim every count in result.filled_counts { count == 0 }

  Extent { filled_counts: List.filled(lines, u32(0)), occupied: LineSet(lines) }
}

// Records that a cell in this line gained or lost its contents, and returns whether an edge moved.
pub inline fn Extent.record(edit self, line: Size, was_filled: Bool, is_filled: Bool) -> Bool {
  claim line < @filled_counts.size == old @filled_counts.size
  claim every other in 0..@filled_counts.size {
    @filled_counts[other]
      == (old @filled_counts)[other]
        + if other == line { Int(is_filled) - Int(was_filled) } else { 0 }
  }

  claim result or (@start == old @start and @end == old @end)

  before = @filled_counts[line]
  after = before + u32(is_filled) - u32(was_filled)
  @filled_counts[line] = after
  (before == 0) != (after == 0) and toggle(edit @occupied, edit @start, edit @end, line)
}

fn toggle(edit occupied: LineSet, edit start: Size, edit end: Size, line: Size) -> Bool {
  proved require has_ends(occupied, start, end)

  claim has_ends(occupied, start, end), result or (start == old start and end == old end)
  claim every other: Int {
    occupied.has(other) == ((old occupied).has(other) != (other == line))
  }

  occupied.toggle(line)
  if start < line < end - 1 { return false }

  (start, end) = if occupied.ends() is some((first, last)) { (first, last + 1) } else { (0, 0) }
  true
}
