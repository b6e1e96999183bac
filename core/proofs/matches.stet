// Why comparing the cells in two frames decides whether their layouts are the same.

import ../frame { Frame }
import ../kinds { Kind, blank }
import ../model/hashing { Point, corner_of }
import ../model/layout { Layout, Lines, is_inside }
import ../model/moves { carries_cell, is_allowed, landing, moves_onto }
import ../orientation { Orientation }
import ../transform { Transform }
import ./frames { blank_outside_frame }

// A layout with its frame, in which positions count from the frame's corner.
pub spec type Framed { pub readonly layout: Layout, pub readonly frame: Frame }
  claim @layout.has_frame(@frame)

pub spec fn Framed.of(layout: Layout, frame: Frame) -> Framed {
  require layout.has_frame(frame)

  Framed { layout, frame }
}

pub spec fn Framed.at(self, x: Int, y: Int) -> Kind { @layout.at(@frame.x + x, @frame.y + y) }

pub spec fn Framed.matches_at(self, other: Framed, turn: Orientation, x: Int, y: Int) -> Bool {
  opaque

  across = if turn.reverses_x { @frame.width - 1 - x } else { x }
  down = if turn.reverses_y { @frame.height - 1 - y } else { y }
  found = if turn.swaps_axes { other.at(down, across) } else { other.at(across, down) }
  found == @layout.rules.kinds.turned(@at(x, y), turn)
}

pub spec fn Framed.fits(self, other: Framed, turn: Orientation) -> Bool {
  turn.dimensions(@frame.width, @frame.height) == (other.frame.width, other.frame.height)
}

pub spec fn Framed.matches(self, other: Framed, turn: Orientation) -> Bool {
  opaque

  claim if result { @fits(other, turn) }

  @fits(other, turn) and every y in 0..@frame.height {
    every x in 0..@frame.width { @matches_at(other, turn, x, y) }
  }
}

pub spec fn Framed.is_empty(self) -> Bool { @frame.width == 0 or @frame.height == 0 }

// Whether a transform takes a corner of this frame to the target's top left.
pub spec fn Framed.lands_on(self, target: Frame, transform: Transform) -> Bool {
  landing(transform, @layout, corner_of(@frame, transform.turn))
    == Point { x: target.x, y: target.y }
}

// The same, but if there's nothing to shift, the shift has to be 0.
pub spec fn Framed.is_shifted_to(self, target: Frame, transform: Transform) -> Bool {
  if @is_empty() {
    transform.right == 0 and transform.down == 0
  } else {
    @lands_on(target, transform)
  }
}

pub proof fn match_is_move(from: Framed, to: Framed, transform: Transform) {
  require from.layout.rules == to.layout.rules, from.layout.rules.turns.has(transform.turn)
  require from.matches(to, transform.turn), from.is_shifted_to(to.frame, transform)

  claim moves_onto(transform, from.layout, to.layout)

  // A move has to be allowed, and to carry every cell.
  prove is_allowed(transform, from.layout, to.layout)
  prove every cell: Point { carries_cell(transform, from.layout, to.layout, cell) } by {
    blank_outside_frame(from.layout, from.frame, cell.x, cell.y)

    // A cell outside one frame lands outside the other, where it's blank too.
    target = landing(transform, from.layout, cell)
    blank_outside_frame(to.layout, to.frame, target.x, target.y)
    if is_inside(from.frame, cell.x, cell.y) {
      prove from.matches_at(to, transform.turn, cell.x - from.frame.x, cell.y - from.frame.y)
    }
  }
}

pub proof fn move_is_match(from: Framed, to: Framed, transform: Transform) {
  require moves_onto(transform, from.layout, to.layout)

  claim from.matches(to, transform.turn), from.is_empty() or from.lands_on(to.frame, transform)

  span_is_carried(from, to, transform, :columns)
  span_is_carried(from, to, transform, :rows)
  prove every y in 0..from.frame.height {
    every x in 0..from.frame.width { from.matches_at(to, transform.turn, x, y) }
  } by {
    cell_is_carried(transform, from.layout, to.layout, Point {
      x: from.frame.x + x,
      y: from.frame.y + y,
    })
  }
}

pub proof fn cell_is_carried(transform: Transform, from: Layout, to: Layout, cell: Point) {
  spec target = landing(transform, from, cell)

  require moves_onto(transform, from, to)

  claim to.at(target.x, target.y)
    == from.rules.kinds.turned(from.at(cell.x, cell.y), transform.turn)
}

spec fn turned_lines(turn: Orientation, lines: Lines) -> Lines {
  if (lines == :columns) == turn.swaps_axes { :rows } else { :columns }
}

spec fn landing_line(transform: Transform, layout: Layout, lines: Lines, line: Int) -> Int {
  target = landing(transform, layout, Point { x: line, y: line })
  if turned_lines(transform.turn, lines) == :columns { target.x } else { target.y }
}

// This is the inverse of `landing_line`.
spec fn source_line(transform: Transform, layout: Layout, lines: Lines, line: Int) -> Int {
  first = landing_line(transform, layout, lines, 0)
  is_reversed = if lines == :columns {
    transform.turn.reverses_x
  } else {
    transform.turn.reverses_y
  }

  if is_reversed { first - line } else { line - first }
}

proof fn line_is_carried(transform: Transform, from: Layout, to: Layout, lines: Lines, line: Int) {
  spec turned = turned_lines(transform.turn, lines)
  spec target = landing_line(transform, from, lines, line)

  require moves_onto(transform, from, to)

  claim from.is_occupied(lines, line) == to.is_occupied(turned, target)

  prove every place in 0..from.line_length(lines) {
    if from.in_line(lines, line, place) != blank { to.is_occupied(turned, target) }
  } by {
    filled_cell_is_carried(transform, from, to, lines, line, place)
  }

  prove every place in 0..to.line_length(turned) {
    if to.in_line(turned, target, place) != blank { from.is_occupied(lines, line) }
  } by {
    source = source_line(transform, from, turned_lines(:transpose, lines), place)
    filled_cell_is_carried(transform, from, to, lines, line, source)
  }
}

proof fn filled_cell_is_carried(
  transform: Transform,
  from: Layout,
  to: Layout,
  lines: Lines,
  line: Int,
  place: Int,
) {
  spec turned = turned_lines(transform.turn, lines)
  spec to_line = landing_line(transform, from, lines, line)
  spec to_place = landing_line(transform, from, turned_lines(:transpose, lines), place)

  require moves_onto(transform, from, to)
  require from.in_line(lines, line, place) != blank
    or to.in_line(turned, to_line, to_place) != blank

  claim from.is_occupied(lines, line), to.is_occupied(turned, to_line)

  cell = if lines == :columns { Point { x: line, y: place } } else { Point { x: place, y: line } }
  cell_is_carried(transform, from, to, cell)
}

spec fn span_of(frame: Frame, lines: Lines) -> (Int, Int) {
  if lines == :columns { (frame.x, frame.width) } else { (frame.y, frame.height) }
}

proof fn span_is_carried(from: Framed, to: Framed, transform: Transform, lines: Lines) {
  spec ours = span_of(from.frame, lines)
  spec theirs = span_of(to.frame, turned_lines(transform.turn, lines))
  spec first = landing_line(transform, from.layout, lines, ours.0)
  spec last = landing_line(transform, from.layout, lines, ours.0 + ours.1 - 1)

  require moves_onto(transform, from.layout, to.layout)

  claim ours.1 == theirs.1, ours.1 == 0 or theirs.0 == min(first, last)

  (layout, turned) = (from.layout, turned_lines(transform.turn, lines))
  prove layout.can_shift(lines) == to.layout.can_shift(turned)
  if layout.can_shift(lines) {
    line_is_carried(transform, layout, to.layout, lines, ours.0)
    line_is_carried(transform, layout, to.layout, lines, ours.0 + ours.1 - 1)
    line_is_carried(
      transform,
      layout,
      to.layout,
      lines,
      source_line(transform, layout, lines, theirs.0),
    )
    line_is_carried(
      transform,
      layout,
      to.layout,
      lines,
      source_line(transform, layout, lines, theirs.0 + theirs.1 - 1),
    )
  }
}
