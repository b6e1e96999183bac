// What claims mean by two layouts being the same.

import ../transform { Transform }
import ./hashing { Point }
import ./layout { Layout }

// Returns where a cell ends up when its page is turned, and then it's shifted.
pub spec fn landing(transform: Transform, layout: Layout, cell: Point) -> Point {
  Transform { turn, right, down } = transform
  x = if turn.reverses_x { layout.width - 1 - cell.x } else { cell.x }
  y = if turn.reverses_y { layout.height - 1 - cell.y } else { cell.y }
  if turn.swaps_axes {
    Point { x: y + right, y: x + down }
  } else {
    Point { x: x + right, y: y + down }
  }
}

// Along an axis with no shifts, the pages have to be the same size too.
pub spec fn is_allowed(transform: Transform, from: Layout, to: Layout) -> Bool {
  (width, height) = transform.turn.dimensions(from.width, from.height)
  from.rules == to.rules
    and from.rules.turns.has(transform.turn)
    and (from.rules.shifts.along_x or (transform.right == 0 and width == to.width))
    and (from.rules.shifts.along_y or (transform.down == 0 and height == to.height))
}

pub spec fn carries_cell(transform: Transform, from: Layout, to: Layout, cell: Point) -> Bool {
  opaque

  target = landing(transform, from, cell)
  to.at(target.x, target.y) == from.rules.kinds.turned(from.at(cell.x, cell.y), transform.turn)
}

// Whether an allowed transform takes each cell of one layout to that cell, turned, in the other.
// This covers the blanks around the pages too, so no filled cell is left over on either side.
pub spec fn moves_onto(transform: Transform, from: Layout, to: Layout) -> Bool {
  opaque

  claim if result { is_allowed(transform, from, to) }

  is_allowed(transform, from, to) and every cell: Point { carries_cell(transform, from, to, cell) }
}

pub spec fn is_same_layout(from: Layout, to: Layout) -> Bool {
  any transform: Transform { moves_onto(transform, from, to) }
}

pub spec fn has_no_repeats(layouts: [Layout]) -> Bool {
  every id, layout in layouts {
    every earlier in 0..id { not is_same_layout(layout, layouts[earlier]) }
  }
}
