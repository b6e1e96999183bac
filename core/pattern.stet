// Compares two layouts cell by cell.

import ./kinds { Kind, Kinds }
import ./orientation { Orientation }
import ./rules { Rules }

// The cells in a layout's frame, borrowed from wherever they're kept. Its rows are `stride` apart.
pub data Pattern { cells: [Kind], stride: Size, width: Size, height: Size }

pub fn Pattern.row(self, y: Size) -> [Kind] { @cells[y * @stride..][..@width] }

// Returns an allowed turn that makes `from` into `to`. The likely one is only tried first, so the
// answer doesn't rely on the fingerprints that suggested it.
pub fn find_turn(rules: Rules, from: Pattern, to: Pattern, likely: Orientation) -> Orientation? {
  if rules.turns.has(likely) and turns_into(rules.kinds, from, to, likely) { return likely }
  rules.turns.first_where(turn => turn != likely and turns_into(rules.kinds, from, to, turn))
}

fn turns_into(kinds: Kinds, from: Pattern, to: Pattern, turn: Orientation) -> Bool {
  if turn.dimensions(from.width, from.height) != (to.width, to.height) { return false }
  if from.width == 0 { return true }
  if turn == :identity { return has_equal_rows(from, to) }

  // Each row of `from` lands on a straight line in `to`, whose cells are this far apart.
  distance = if turn.swaps_axes { to.stride } else { 1 }
  step = if turn.reverses_x { -distance } else { distance }
  for y in 0..from.height {
    (to_x, to_y) = turn.position(0, y, from.width, from.height)
    var at = to_y * to.stride + to_x
    for kind in from.row(y) {
      if kinds.turned(kind, turn) != to.cells[at] { return false }
      at += step
    }
  }

  true
}

// A search often reaches one layout by edits in another order, and then whole rows can be compared.
fn has_equal_rows(a: Pattern, b: Pattern) -> Bool {
  for y in 0..a.height {
    if a.row(y) != b.row(y) { return false }
  }

  true
}
