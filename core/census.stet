// Counts the filled cells in each column and row, which tells it where a layout's frame is.

import ./extent { Extent }
import ./kinds { Kind, blank }
import ./orientation { Side }
import ./rules { Shifts }
import ./zobrist { Frame }

pub type Census {
  pub readonly shifts: Shifts,
  pub readonly width: Side,
  height: Side,
  // Each of these is only kept if shifts are allowed along its axis.
  columns: Extent,
  rows: Extent,
}

// A blank grid can pass no cells, so that it isn't read.
pub fn Census.new(shifts: Shifts, width: Side, height: Side, cells: [Kind]) -> Census {
  var census = Census { shifts, width, height, columns: Extent(width), rows: Extent(height) }
  for y in 0..cells.size / width {
    for x, kind in cells.chunk(y, width) {
      if kind != blank { census.record(x, y, blank, kind) }
    }
  }

  census
}

// Records a change to a cell, and returns whether an edge of the frame moved.
pub inline fn Census.record(edit self, x: Size, y: Size, from: Kind, to: Kind) -> ignorable Bool {
  (was_filled, is_filled) = (from != blank, to != blank)
  moved_across = @shifts.along_x and @columns.record(x, was_filled, is_filled)
  moved_down = @shifts.along_y and @rows.record(y, was_filled, is_filled)
  moved_across or moved_down
}

pub fn Census.frame(self) -> Frame {
  (left, right) = if @shifts.along_x { (@columns.start, @columns.end) } else { (0, @width) }
  (top, bottom) = if @shifts.along_y { (@rows.start, @rows.end) } else { (0, @height) }
  Frame { x: left, y: top, width: right - left, height: bottom - top }
}
