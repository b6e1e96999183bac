// What a whole layout stands for, and why adding one leaves the others alone.

part of wholes

pub spec fn Wholes.keeps(self, position: Int, framed: Framed) -> Bool {
  opaque

  whole = @layouts.get(position) else return false
  whole.frame == framed.frame
    and whole.page_width == framed.layout.width
    and whole.page_height == framed.layout.height
    and whole.first_cell <= @cells.size
    and has_rows(@cells, whole.first_cell, whole.frame.width, framed, whole.frame.height)
}

pub spec fn Wholes.has_value(self, position: Int, value: u64) -> Bool {
  @layouts.get(position)?.value == value
}

pub spec fn Wholes.has_grown_from(self, earlier: Wholes) -> Bool {
  earlier.layouts.is_prefix_of(@layouts) and earlier.cells.is_prefix_of(@cells)
}

pub proof fn growing_keeps_whole(wholes: Wholes, earlier: Wholes, position: Int, framed: Framed) {
  require wholes.has_grown_from(earlier), earlier.keeps(position, framed)

  claim wholes.keeps(position, framed)

  first_cell = earlier.layouts[position].first_cell
  growing_keeps_rows(wholes.cells, earlier.cells, first_cell, framed, framed.frame.height)
}

proof fn growing_keeps_rows(
  cells: [Kind],
  earlier: [Kind],
  start: Int,
  framed: Framed,
  count: Int,
) {
  require earlier.is_prefix_of(cells), has_rows(earlier, start, framed.frame.width, framed, count)

  claim has_rows(cells, start, framed.frame.width, framed, count)
}

proof fn row_is_added(
  cells: [Kind],
  start: Int,
  pattern: Pattern,
  framed: Framed,
  y: Int,
  row: [Kind],
) {
  require pattern.shows(framed), 0 <= y < pattern.height, cells.size == start + y * pattern.width
  require has_rows(cells, start, pattern.width, framed, y), row.size == pattern.width
  require every x, kind in row { pattern.cells.get(y * pattern.stride + x) == kind }

  claim has_rows(cells + row, start, pattern.width, framed, y + 1)

  growing_keeps_rows(cells + row, cells, start, framed, y)
}

proof fn whole_is_shown(wholes: Wholes, position: Int, framed: Framed) {
  require wholes.keeps(position, framed)

  claim wholes.layouts.get(position) is some(whole)
    and whole.first_cell <= wholes.cells.size
    and has_rows(
      wholes.cells[whole.first_cell..],
      0,
      framed.frame.width,
      framed,
      framed.frame.height,
    )

  unfold wholes.keeps(position, framed)
}

// Whether these are a layout's cells in the rows above `end`, and are blank in the rest.
spec fn has_rows_above(cells: [Kind], stored: Framed, end: Int) -> Bool {
  opaque

  layout = stored.layout
  cells.size == layout.cells.size and every cell, kind in cells {
    kind == if cell / layout.width < end { layout.cells[cell] } else { blank }
  }
}

proof fn blank_above_frame(stored: Framed) {
  spec layout = stored.layout

  claim has_rows_above(List.filled(layout.width * layout.height, blank), stored, stored.frame.y)

  prove every cell, kind in layout.cells {
    if cell / layout.width < stored.frame.y { kind == blank }
  } by {
    blank_outside_frame(layout, stored.frame, cell % layout.width, cell / layout.width)
  }
}

proof fn row_is_put_back(cells: [Kind], before: [Kind], stored: Framed, y: Int, row: [Kind]) {
  spec layout = stored.layout
  spec start = (stored.frame.y + y) * layout.width + stored.frame.x

  require 0 <= y < stored.frame.height, has_rows_above(before, stored, stored.frame.y + y)
  require row.size == stored.frame.width, every x in 0..row.size { row[x] == stored.at(x, y) }
  require cells.size == before.size,
    every cell, kind in cells {
      kind == if start <= cell < start + row.size { row[cell - start] } else { before[cell] }
    }

  claim has_rows_above(cells, stored, stored.frame.y + y + 1)

  prove every cell, kind in cells {
    kind == if cell / layout.width <= stored.frame.y + y { layout.cells[cell] } else { blank }
  } by {
    position_of_cell(layout, cell)
  }
}

proof fn blank_below_frame(cells: [Kind], stored: Framed) {
  spec layout = stored.layout

  require has_rows_above(cells, stored, stored.frame.y + stored.frame.height)

  claim cells == layout.cells

  prove every cell, kind in cells { kind == layout.cells[cell] } by {
    position_of_cell(layout, cell)
  }
}
