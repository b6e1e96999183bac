// How a layout's list of cells relates to their positions.

import ../kinds { Kind, blank }
import ../model/layout { Layout }

pub proof fn index_of_position(x: Int, y: Int, width: Int, height: Int) {
  require 0 <= x < width, 0 <= y < height

  claim 0 <= y * width + x < width * height
  claim (y * width + x) % width == x, (y * width + x) / width == y
}

pub proof fn cell_at_position(layout: Layout, x: Int, y: Int) {
  spec cell = y * layout.width + x

  require layout.has_cell(x, y)

  claim 0 <= cell < layout.cells.size and layout.cells[cell] == layout.at(x, y)
  claim cell % layout.width == x, cell / layout.width == y

  index_of_position(x, y, layout.width, layout.height)
}

pub proof fn position_of_cell(layout: Layout, cell: Int) {
  spec x = cell % layout.width
  spec y = cell / layout.width

  require 0 <= cell < layout.cells.size

  claim layout.has_cell(x, y), cell == y * layout.width + x, layout.at(x, y) == layout.cells[cell]
}

pub proof fn blank_everywhere(layout: Layout, x: Int, y: Int) {
  claim if layout.is_blank() { layout.at(x, y) == blank }

  if layout.has_cell(x, y) { cell_at_position(layout, x, y) }
}

pub proof fn edit_changes_one_cell(
  layout: Layout,
  x: Int,
  y: Int,
  kind: Kind,
  other_x: Int,
  other_y: Int,
) {
  require layout.has_cell(x, y), layout.rules.kinds.has(kind)

  claim layout.with_cell(x, y, kind).at(other_x, other_y)
    == if other_x == x and other_y == y { kind } else { layout.at(other_x, other_y) }

  if layout.has_cell(other_x, other_y) {
    cell_at_position(layout, x, y)
    cell_at_position(layout, other_x, other_y)
    cell_at_position(layout.with_cell(x, y, kind), other_x, other_y)
    unfold layout.with_cell(x, y, kind)
  }
}

pub proof fn edit_reverses(before: Layout, after: Layout, x: Int, y: Int, from: Kind, to: Kind) {
  require before.becomes(after, x, y, from, to)

  claim after.becomes(before, x, y, to, from)
  claim if from == to { after == before }

  cell_at_position(before, x, y)
  edit_changes_one_cell(before, x, y, to, x, y)
  unfold before.with_cell(x, y, to)
  unfold after.with_cell(x, y, from)
  prove after.with_cell(x, y, from).cells == before.cells
  prove if from == to { after.cells == before.cells }
}

// Any layout can be built from a blank one, a cell at a time.
pub proof fn built_from_blank(layout: Layout) {
  claim layout.cells.size == layout.height * layout.width,
    layout.cells.size / layout.width == layout.height
  claim layout.first_cells(0).is_blank(), layout.first_cells(layout.cells.size) == layout
  claim if layout.is_blank() { layout.first_cells(0) == layout }

  prove layout.first_cells(layout.cells.size).cells == layout.cells
  prove if layout.is_blank() { layout.first_cells(0).cells == layout.cells }
}

pub proof fn next_cell_is_added(layout: Layout, x: Int, y: Int) {
  spec cell = y * layout.width + x

  require layout.has_cell(x, y)

  claim layout.cells.get(cell) == layout.at(x, y)
  claim layout.first_cells(cell).becomes(layout.first_cells(cell + 1), x, y, blank, layout.at(x, y))
  claim if layout.at(x, y) == blank { layout.first_cells(cell + 1) == layout.first_cells(cell) }

  (before, after) = (layout.first_cells(cell), layout.first_cells(cell + 1))
  cell_at_position(layout, x, y)
  cell_at_position(before, x, y)
  unfold before.with_cell(x, y, layout.at(x, y))
  prove before.with_cell(x, y, layout.at(x, y)).cells == after.cells
  edit_reverses(before, after, x, y, blank, layout.at(x, y))
}
