// How a layout's sum changes with an edit, or with its origin.

import ../basis { Basis, weights_multiply }
import ../kinds { Kind, Kinds }
import ../model/hashing { Point, cell_term, sum_of, term }
import ../model/layout { Layout }
import ../orientation { Orientation }
import ../residues { minus, plus, products_distribute, products_regroup, times }
import ./cells { cell_at_position, edit_changes_one_cell, next_cell_is_added }

pub proof fn blank_sum(basis: Basis, layout: Layout, turn: Orientation, origin: Point) {
  require layout.is_blank()

  claim sum_of(basis, layout, turn, origin) == 0

  cells = range_list(0, layout.cells.size)
  prove every cell in cells { cell_term(basis, layout, turn, origin, cell) == 0 }
}

pub proof fn sum_after_edit(
  basis: Basis,
  layout: Layout,
  turn: Orientation,
  origin: Point,
  x: Int,
  y: Int,
  kind: Kind,
) {
  spec removed = term(basis, layout.rules.kinds, turn, layout.at(x, y), x - origin.x, y - origin.y)
  spec added = term(basis, layout.rules.kinds, turn, kind, x - origin.x, y - origin.y)

  require layout.has_cell(x, y), layout.rules.kinds.has(kind)

  claim sum_of(basis, layout.with_cell(x, y, kind), turn, origin)
    == plus(sum_of(basis, layout, turn, origin), minus(added, removed))

  (after, edited) = (layout.with_cell(x, y, kind), y * layout.width + x)
  cell_at_position(layout, x, y)
  edit_changes_one_cell(layout, x, y, kind, x, y)

  sum_differs_at(
    range_list(0, layout.cells.size),
    edited,
    cell => cell_term(basis, layout, turn, origin, cell),
    cell => cell_term(basis, after, turn, origin, cell),
  )
}

// Moving the origin multiplies the sum by a weight.
pub proof fn sum_after_move(
  basis: Basis,
  layout: Layout,
  turn: Orientation,
  from: Point,
  to: Point,
) {
  claim times(sum_of(basis, layout, turn, from), basis.weight(turn, from.x - to.x, from.y - to.y))
    == sum_of(basis, layout, turn, to)

  part_after_move(basis, layout, turn, from, to, layout.cells.size)
}

proof fn part_after_move(
  basis: Basis,
  layout: Layout,
  turn: Orientation,
  from: Point,
  to: Point,
  count: Int,
) {
  spec factor = basis.weight(turn, from.x - to.x, from.y - to.y)

  require 0 <= count <= layout.cells.size
  decreases count

  claim times(sum_of(basis, layout.first_cells(count), turn, from), factor)
    == sum_of(basis, layout.first_cells(count), turn, to)

  if count == 0 {
    blank_sum(basis, layout.first_cells(0), turn, from)
  } else {
    (x, y, before) =
      ((count - 1) % layout.width, (count - 1) / layout.width, layout.first_cells(count - 1))
    next_cell_is_added(layout, x, y)
    part_after_move(basis, layout, turn, from, to, count - 1)
    sum_after_edit(basis, before, turn, from, x, y, layout.at(x, y))
    sum_after_edit(basis, before, turn, to, x, y, layout.at(x, y))
    added = term(basis, layout.rules.kinds, turn, layout.at(x, y), x - from.x, y - from.y)
    term_after_move(
      basis,
      layout.rules.kinds,
      turn,
      layout.at(x, y),
      x - from.x,
      y - from.y,
      from.x - to.x,
      from.y - to.y,
    )
    products_distribute(added, 0, factor)
    products_distribute(sum_of(basis, before, turn, from), minus(added, 0), factor)
  }
}

pub proof fn term_after_move(
  basis: Basis,
  kinds: Kinds,
  turn: Orientation,
  kind: Kind,
  x: Int,
  y: Int,
  right: Int,
  down: Int,
) {
  require kinds.has(kind)

  claim times(term(basis, kinds, turn, kind, x, y), basis.weight(turn, right, down))
    == term(basis, kinds, turn, kind, x + right, y + down)

  weights_multiply(basis, turn, x, y, right, down)
  products_regroup(
    basis.value(kinds.turned(kind, turn)),
    basis.weight(turn, x, y),
    basis.weight(turn, right, down),
  )
}
