// What a frame says about a layout's cells, and what an edit does to it.

import ../frame { Frame }
import ../kinds { Kind, blank }
import ../model/layout { Layout, Lines, is_inside }
import ./cells { position_of_cell }

pub proof fn one_frame(layout: Layout, a: Frame, b: Frame) {
  require layout.has_frame(a), layout.has_frame(b)

  claim a == b
}

pub proof fn blank_outside_frame(layout: Layout, frame: Frame, x: Int, y: Int) {
  require layout.has_frame(frame)

  claim is_inside(frame, x, y) or layout.at(x, y) == blank
}

pub proof fn empty_frame_is_blank(layout: Layout, frame: Frame) {
  require layout.has_frame(frame), frame.width == 0 or frame.height == 0

  claim layout.is_blank(), frame.x == 0, frame.y == 0

  prove every cell in 0..layout.cells.size { layout.cells[cell] == blank } by {
    position_of_cell(layout, cell)
  }

  blank_line(layout, :columns, frame.x)
  blank_line(layout, :rows, frame.y)
}

pub spec fn filled_count(layout: Layout, lines: Lines, line: Int) -> Int {
  opaque

  claim result >= 0, (result > 0) == layout.is_occupied(lines, line)

  places = range_list(0, layout.line_length(lines))
  prove every place in 0..places.size { places[place] == place }
  count_range(places, place => layout.in_line(lines, line, place) != blank)
  places.count(place => layout.in_line(lines, line, place) != blank)
}

pub proof fn blank_line(layout: Layout, lines: Lines, line: Int) {
  require layout.is_blank()

  claim filled_count(layout, lines, line) == 0, not layout.is_occupied(lines, line)
}

pub proof fn count_after_edit(layout: Layout, x: Int, y: Int, kind: Kind, lines: Lines, line: Int) {
  spec edited = if lines == :columns { x } else { y }

  require layout.has_cell(x, y), layout.rules.kinds.has(kind)

  claim filled_count(layout.with_cell(x, y, kind), lines, line)
    == filled_count(layout, lines, line)
      + if line == edited { Int(kind != blank) - Int(layout.at(x, y) != blank) } else { 0 }

  after = layout.with_cell(x, y, kind)
  at = if lines == :columns { y } else { x }
  prove every place in 0..layout.line_length(lines) {
    after.in_line(lines, line, place)
      == if line == edited and place == at { kind } else { layout.in_line(lines, line, place) }
  }

  count_differs_at(
    range_list(0, layout.line_length(lines)),
    at,
    place => layout.in_line(lines, line, place) != blank,
    place => after.in_line(lines, line, place) != blank,
  )
}

// Filling a cell stretches the frame to cover it. Clearing one can only move an edge that it's on.
pub proof fn frame_after_edit(layout: Layout, frame: Frame, x: Size, y: Size, kind: Kind) {
  require layout.has_frame(frame), layout.has_cell(x, y), layout.rules.kinds.has(kind)

  claim if kind != blank {
    layout.with_cell(x, y, kind).has_frame(frame.covering(x, y))
  } else if layout.at(x, y) == blank
      or not frame.has_on_edge(x, y)
      or layout.rules.shifts == :fixed {
    layout.with_cell(x, y, kind).has_frame(frame)
  }

  span_after_edit(layout, x, y, kind, :columns, frame.x, frame.width)
  span_after_edit(layout, x, y, kind, :rows, frame.y, frame.height)
}

proof fn span_after_edit(
  layout: Layout,
  x: Int,
  y: Int,
  kind: Kind,
  lines: Lines,
  start: Int,
  count: Int,
) {
  spec edited = if lines == :columns { x } else { y }
  spec first = if count == 0 { edited } else { min(start, edited) }

  require layout.has_span(lines, start, count), layout.has_cell(x, y), layout.rules.kinds.has(kind)

  claim if kind != blank {
    layout.with_cell(x, y, kind).has_span(lines, first, max(start + count, edited + 1) - first)
  } else if layout.at(x, y) == blank
      or (edited != start and edited != start + count - 1)
      or not layout.can_shift(lines) {
    layout.with_cell(x, y, kind).has_span(lines, start, count)
  }

  after = layout.with_cell(x, y, kind)
  prove every line in 0..layout.line_count(lines) {
    line == edited or after.is_occupied(lines, line) == layout.is_occupied(lines, line)
  } by {
    count_after_edit(layout, x, y, kind, lines, line)
  }

  count_after_edit(layout, x, y, kind, lines, edited)
}
