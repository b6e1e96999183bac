// Counts the filled cells in each column and row, which tells it where a layout's frame is.

import ./extent { Extent }
import ./frame { Frame }
import ./kinds { Kind, blank }
import ./model/layout { Layout, Lines }
import ./orientation { Side }
import ./proofs/cells { built_from_blank, next_cell_is_added }
import ./proofs/frames { count_after_edit, filled_count }
import ./rules { Shifts }

pub type Census {
  pub readonly shifts: Shifts,
  pub readonly width: Side,
  height: Side,
  // Each of these is only kept if shifts are allowed along its axis.
  columns: Extent,
  rows: Extent,
}

// Whether this is a census of that layout.
pub spec fn Census.is_of(self, layout: Layout) -> Bool {
  opaque

  claim if result { @shifts == layout.rules.shifts and @width == layout.width }

  @shifts == layout.rules.shifts
    and @width == layout.width
    and @height == layout.height
    and counts(@columns, layout, :columns)
    and counts(@rows, layout, :rows)
}

spec fn counts(extent: Extent, layout: Layout, lines: Lines) -> Bool {
  extent.filled_counts.size == layout.line_count(lines)
    and if layout.can_shift(lines) {
      every line in 0..layout.line_count(lines) {
        extent.filled_counts[line] == filled_count(layout, lines, line)
      }
    }
}

// A blank grid can pass no cells, so that it isn't read.
internal fn Census.new(
  shifts: Shifts,
  width: Side,
  height: Side,
  cells: [Kind],
  layout: ProofOnly<Layout>,
) -> Census {
  proved require layout.rules.shifts == shifts, layout.width == width, layout.height == height
  proved require layout.is_given_by(cells)

  claim result.is_of(layout)

  var census = Census { shifts, width, height, columns: Extent(width), rows: Extent(height) }
  proof built_from_blank(layout)
  proof counts_nothing(census.columns, layout.first_cells(0), :columns)
  proof counts_nothing(census.rows, layout.first_cells(0), :rows)  // The same goes for the rows.
  for y in 0..cells.size / width {
    for x, kind in cells.chunk(y, width) {
      invariant census.is_of(layout.first_cells(y * width + x))

      proof next_cell_is_added(layout, x, y)
      if kind != blank {
        census.record(x, y, blank, kind, proof_only(layout.first_cells(y * width + x)))
      }
    }
  }

  census
}

// Records a change to a cell, and returns whether an edge of the frame moved.
internal inline fn Census.record(
  edit self,
  x: Size,
  y: Size,
  from: Kind,
  to: Kind,
  layout: ProofOnly<Layout>,
) -> ignorable Bool {
  proved require @is_of(layout),
    layout.has_cell(x, y),
    layout.at(x, y) == from,
    layout.rules.kinds.has(to)

  claim @is_of(layout.with_cell(x, y, to))
  claim result or @frame() == (old self).frame()

  (was_filled, is_filled) = (from != blank, to != blank)
  moved_across = @shifts.along_x and @columns.record(x, was_filled, is_filled)
  moved_down = @shifts.along_y and @rows.record(y, was_filled, is_filled)
  prove every line in 0..@width {
    if @shifts.along_x {
      @columns.filled_counts[line] == filled_count(layout.with_cell(x, y, to), :columns, line)
    }
  } by {
    count_after_edit(layout, x, y, to, :columns, line)
  }

  prove every line in 0..@height {
    if @shifts.along_y {
      @rows.filled_counts[line] == filled_count(layout.with_cell(x, y, to), :rows, line)
    }
  } by {
    count_after_edit(layout, x, y, to, :rows, line)
  }

  moved_across or moved_down
}

pub fn Census.frame(self) -> Frame {
  (left, right) = if @shifts.along_x { (@columns.start, @columns.end) } else { (0, @width) }
  (top, bottom) = if @shifts.along_y { (@rows.start, @rows.end) } else { (0, @height) }
  Frame { x: left, y: top, width: right - left, height: bottom - top }
}

pub proof fn census_finds_frame(census: Census, layout: Layout) {
  require census.is_of(layout)

  claim layout.has_frame(census.frame())

  extent_is_span(census.columns, layout, :columns)
  extent_is_span(census.rows, layout, :rows)  // The same goes for the rows.
}

proof fn extent_is_span(extent: Extent, layout: Layout, lines: Lines) {
  require counts(extent, layout, lines)

  claim if layout.can_shift(lines) {
    layout.has_span(lines, extent.start, extent.end - extent.start)
  } else {
    layout.has_span(lines, 0, layout.line_count(lines))
  }
}

proof fn counts_nothing(extent: Extent, layout: Layout, lines: Lines) {
  require layout.is_blank(), extent.filled_counts.size == layout.line_count(lines)
  require every count in extent.filled_counts { count == 0 }

  claim counts(extent, layout, lines)
}
