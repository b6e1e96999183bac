// How a layout's list of cells relates to their positions.

import ../kinds { Kind, blank }
import ../model/layout { Layout }

pub proof fn index_of_position(x: Int, y: Int, width: Int, height: Int) {
  require 0 <= x < width, 0 <= y < height

  claim 0 <= y * width + x < width * height
  claim (y * width + x) % width == x, (y * width + x) / width == y
}

pub proof fn cell_at_position(layout: Layout, x: Int, y: Int) {
  spec cell = y * layout.width + x

  require layout.has_cell(x, y)

  claim 0 <= cell < layout.cells.size and layout.cells[cell] == layout.at(x, y)
  claim cell % layout.width == x, cell / layout.width == y
}

pub proof fn position_of_cell(layout: Layout, cell: Int) {
  spec x = cell % layout.width
  spec y = cell / layout.width

  require 0 <= cell < layout.cells.size

  claim layout.has_cell(x, y), cell == y * layout.width + x, layout.at(x, y) == layout.cells[cell]
}

pub proof fn edit_changes_one_cell(
  layout: Layout,
  x: Int,
  y: Int,
  kind: Kind,
  other_x: Int,
  other_y: Int,
) {
  require layout.has_cell(x, y), layout.rules.kinds.has(kind)

  claim layout.with_cell(x, y, kind).at(other_x, other_y)
    == if other_x == x and other_y == y { kind } else { layout.at(other_x, other_y) }
}

pub proof fn edit_reverses(before: Layout, after: Layout, x: Int, y: Int, from: Kind, to: Kind) {
  require before.becomes(after, x, y, from, to)

  claim after.becomes(before, x, y, to, from)
  claim if from == to { after == before }
}

// Any layout can be built from a blank one, a cell at a time.
pub proof fn built_from_blank(layout: Layout) {
  claim layout.cells.size == layout.height * layout.width,
    layout.cells.size / layout.width == layout.height
  claim layout.first_cells(0).is_blank(), layout.first_cells(layout.cells.size) == layout
  claim if layout.is_blank() { layout.first_cells(0) == layout }
}

pub proof fn next_cell_is_added(layout: Layout, x: Int, y: Int) {
  spec cell = y * layout.width + x

  require layout.has_cell(x, y)

  claim layout.cells.get(cell) == layout.at(x, y)
  claim layout.first_cells(cell).becomes(layout.first_cells(cell + 1), x, y, blank, layout.at(x, y))
  claim if layout.at(x, y) == blank { layout.first_cells(cell + 1) == layout.first_cells(cell) }
}
