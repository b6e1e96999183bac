// What claims mean by a layout, by an edit and by a frame. None of this is built.

import ../frame { Frame }
import ../kinds { Kind, blank }
import ../rules { Rules }

// The cells of a page, row by row, and the rules that they're under.
pub spec type Layout {
  pub readonly rules: Rules,
  pub readonly width: Int,
  pub readonly height: Int,
  pub readonly cells: List<Kind>,
}
  claim 1 <= @width <= 1 << 24 and 1 <= @height <= 1 << 24
  claim fills_page(@cells, @rules, @width, @height)

pub spec fn fills_page(cells: [Kind], rules: Rules, width: Int, height: Int) -> Bool {
  opaque

  cells.size == width * height and every kind in cells { rules.kinds.has(kind) }
}

pub spec fn Layout.of(rules: Rules, width: Int, height: Int, cells: [Kind]) -> Layout {
  require 1 <= width <= 1 << 24, 1 <= height <= 1 << 24, fills_page(cells, rules, width, height)

  Layout { rules, width, height, cells }
}

// Returns the same page under other rules, provided that they have its kinds.
pub spec fn Layout.under(self, rules: Rules) -> Layout {
  if fills_page(@cells, rules, @width, @height) { Layout { ..self, rules } } else { self }
}

pub spec fn all_under(layouts: [Layout], rules: Rules) -> List<Layout> {
  layouts.map(layout => layout.under(rules))
}

pub spec fn Layout.is_on_page(self, rules: Rules, width: Int, height: Int) -> Bool {
  @rules == rules and @width == width and @height == height
}

pub spec fn Layout.has_cell(self, x: Int, y: Int) -> Bool { 0 <= x < @width and 0 <= y < @height }

// All around the page, it's blank.
pub spec fn Layout.at(self, x: Int, y: Int) -> Kind {
  opaque

  claim @rules.kinds.has(result), @has_cell(x, y) or result == blank

  if @has_cell(x, y) { @cells[y * @width + x] } else { blank }
}

pub spec fn Layout.is_blank(self) -> Bool {
  opaque

  every kind in @cells { kind == blank }
}

// A blank layout may be given as no cells at all.
pub spec fn Layout.is_given_by(self, cells: [Kind]) -> Bool {
  cells == @cells or (cells.is_empty() and @is_blank())
}

pub spec fn Layout.with_cell(self, x: Int, y: Int, kind: Kind) -> Layout {
  opaque

  require @has_cell(x, y), @rules.kinds.has(kind)

  claim result.is_on_page(@rules, @width, @height)

  Layout { ..self, cells: @cells.with_item_at(y * @width + x, kind) }
}

// Whether changing the cell (x, y) from one kind to the other makes this layout into `after`.
pub spec fn Layout.becomes(self, after: Layout, x: Int, y: Int, from: Kind, to: Kind) -> Bool {
  @has_cell(x, y) and @at(x, y) == from and @rules.kinds.has(to) and after == @with_cell(x, y, to)
}

// Returns this layout's first few cells, with the rest left blank.
pub spec fn Layout.first_cells(self, count: Int) -> Layout {
  opaque

  claim result.is_on_page(@rules, @width, @height), result.cells.size == @cells.size
  claim every cell in 0..@cells.size {
    result.cells[cell] == if cell < count { @cells[cell] } else { blank }
  }

  cells = range_list(0, @cells.size)
    .map(cell => if 0 <= cell < min(count, @cells.size) { @cells[cell] } else { blank })
  Layout { ..self, cells }
}

pub spec type Lines = columns | rows

pub spec fn Layout.line_count(self, lines: Lines) -> Int {
  if lines == :columns { @width } else { @height }
}

pub spec fn Layout.line_length(self, lines: Lines) -> Int {
  if lines == :columns { @height } else { @width }
}

pub spec fn Layout.can_shift(self, lines: Lines) -> Bool {
  if lines == :columns { @rules.shifts.along_x } else { @rules.shifts.along_y }
}

pub spec fn Layout.in_line(self, lines: Lines, line: Int, place: Int) -> Kind {
  if lines == :columns { @at(line, place) } else { @at(place, line) }
}

// Whether a column or a row has a cell that isn't blank.
pub spec fn Layout.is_occupied(self, lines: Lines, line: Int) -> Bool {
  opaque

  claim if result { 0 <= line < @line_count(lines) }

  any place in 0..@line_length(lines) { @in_line(lines, line, place) != blank }
}

// Whether these lines run from the first occupied one to the last, or are all of them if the
// layout can't shift that way.
pub spec fn Layout.has_span(self, lines: Lines, start: Int, count: Int) -> Bool {
  opaque

  claim if result {
    0 <= start and 0 <= count and start + count <= @line_count(lines)
  }

  claim if result and count == 0 { start == 0 }
  claim if result and not @can_shift(lines) { start == 0 and count == @line_count(lines) }

  if not @can_shift(lines) { return start == 0 and count == @line_count(lines) }

  (every line in 0..@line_count(lines) {
    if @is_occupied(lines, line) { start <= line < start + count }
  })
    and if count == 0 {
      start == 0
    } else {
      @is_occupied(lines, start) and @is_occupied(lines, start + count - 1)
    }
}

pub spec fn Layout.has_frame(self, frame: Frame) -> Bool {
  @has_span(:columns, frame.x, frame.width) and @has_span(:rows, frame.y, frame.height)
}

pub spec fn is_inside(frame: Frame, x: Int, y: Int) -> Bool {
  frame.x <= x < frame.x + frame.width and frame.y <= y < frame.y + frame.height
}
