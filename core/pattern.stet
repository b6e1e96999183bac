// Compares two layouts cell by cell.

import ./frame { Frame }
import ./kinds { Kind, Kinds }
import ./orientation { Orientation }
import ./proofs/matches { Framed }
import ./rules { Rules }

// The cells in a layout's frame, borrowed from wherever they're kept. Its rows are `stride` apart.
pub data Pattern { cells: [Kind], stride: Size, width: Size, height: Size }

// Returns the part of a page that's in a frame.
pub inline fn Pattern.within(page: [Kind], page_width: Size, frame: Frame) -> Pattern {
  Frame { x, y, width, height } = frame
  Pattern { cells: page[y * page_width + x..], stride: page_width, width, height }
}

pub fn Pattern.row(self, y: Size) -> [Kind] { @cells[y * @stride..][..@width] }

// Returns an allowed turn that makes `from` into `to`. The likely one is only tried first, so the
// answer doesn't rely on the fingerprints that suggested it.
pub fn find_turn(rules: Rules, from: Pattern, to: Pattern, likely: Orientation) -> Orientation? {
  claim if result is some(turn) {
    rules.turns.has(turn) and is_turned(rules.kinds, from, to, turn)
  }

  claim if result is none {
    every turn in rules.turns { not is_turned(rules.kinds, from, to, turn) }
  }

  if rules.turns.has(likely) and turns_into(rules.kinds, from, to, likely) { return likely }
  rules.turns.first_where(turn => turn != likely and turns_into(rules.kinds, from, to, turn))
}

fn turns_into(kinds: Kinds, from: Pattern, to: Pattern, turn: Orientation) -> Bool {
  claim result == is_turned(kinds, from, to, turn)

  if turn.dimensions(from.width, from.height) != (to.width, to.height) { return false }
  if from.width == 0 { return true }
  if turn == :identity { return has_equal_rows(from, to) }

  // Each row of `from` lands on a straight line in `to`, whose cells are this far apart.
  distance = if turn.swaps_axes { to.stride } else { 1 }
  step = if turn.reverses_x { -distance } else { distance }
  for y in 0..from.height {
    (to_x, to_y) = turn.position(0, y, from.width, from.height)
    var at = to_y * to.stride + to_x
    for x, kind in from.row(y) {
      invariant at == to_y * to.stride + to_x + x * step

      // The row has matched so far.
      invariant every done in 0..x { cell_matches(kinds, from, to, turn, done, y) }

      if kinds.turned(kind, turn) != to.cells[at] { return false }
      at += step
    }
  }

  true
}

// A search often reaches one layout by edits in another order, and then whole rows can be compared.
fn has_equal_rows(a: Pattern, b: Pattern) -> Bool {
  for y in 0..a.height {
    if a.row(y) != b.row(y) { return false }
  }

  true
}

// Whether each cell of `from` is in `to`, turned, at the position that the turn takes it to.
pub spec fn is_turned(kinds: Kinds, from: Pattern, to: Pattern, turn: Orientation) -> Bool {
  turn.dimensions(from.width, from.height) == (to.width, to.height) and every y in 0..from.height {
    every x in 0..from.width { cell_matches(kinds, from, to, turn, x, y) }
  }
}

spec fn cell_matches(
  kinds: Kinds,
  from: Pattern,
  to: Pattern,
  turn: Orientation,
  x: Int,
  y: Int,
) -> Bool {
  across = if turn.reverses_x { from.width - 1 - x } else { x }
  down = if turn.reverses_y { from.height - 1 - y } else { y }
  target = if turn.swaps_axes { across * to.stride + down } else { down * to.stride + across }
  from.cells.get(y * from.stride + x) is some(kind)
    and to.cells.get(target) is some(found)
    and if turn == :identity {
      found == kind
    } else {
      kinds.has(kind) and found == kinds.turned(kind, turn)
    }
}

// Whether these are the cells in a layout's frame.
pub spec fn Pattern.shows(self, framed: Framed) -> Bool {
  @width == framed.frame.width
    and @height == framed.frame.height
    and has_rows(@cells, 0, @stride, framed, @height)
}

// Whether a list has a frame's first few rows, from `start` on and `stride` apart.
pub spec fn has_rows(cells: [Kind], start: Int, stride: Int, framed: Framed, count: Int) -> Bool {
  opaque

  every y in 0..count {
    every x in 0..framed.frame.width { has_cell(cells, start, stride, framed, x, y) }
  }
}

pub spec fn has_cell(
  cells: [Kind],
  start: Int,
  stride: Int,
  framed: Framed,
  x: Int,
  y: Int,
) -> Bool {
  opaque

  cells.get(start + y * stride + x) == framed.at(x, y)
}

pub proof fn page_shows_frame(page: [Kind], framed: Framed) {
  require page == framed.layout.cells

  claim Pattern.within(page, framed.layout.width, framed.frame).shows(framed)
}

pub proof fn patterns_match_as_frames_do(
  from: Pattern,
  to: Pattern,
  ours: Framed,
  theirs: Framed,
  turn: Orientation,
) {
  spec kinds = ours.layout.rules.kinds

  require from.shows(ours), to.shows(theirs)

  claim is_turned(kinds, from, to, turn) == ours.matches(theirs, turn)

  if ours.fits(theirs, turn) {
    prove every y in 0..from.height {
      every x in 0..from.width {
        cell_matches(kinds, from, to, turn, x, y) == ours.matches_at(theirs, turn, x, y)
      }
    } by {
      (to_x, to_y) = turn.position(x, y, from.width, from.height)
      prove has_cell(from.cells, 0, from.stride, ours, x, y)
      prove has_cell(to.cells, 0, to.stride, theirs, to_x, to_y)
    }
  }
}
