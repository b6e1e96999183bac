// What claims mean by a layout's fingerprint. It's worked out from the cells alone.

import ../basis { Basis }
import ../frame { Frame }
import ../kinds { Kind, Kinds }
import ../orientation { Orientation }
import ../residues { Residue, plus, prime, times }
import ../zobrist { Fingerprint, scramble, size_term }
import ./layout { Layout }

pub spec data Point { x: Int, y: Int }

// Returns what a cell adds to a turn's sum, if it's this far from the origin.
pub spec fn term(
  basis: Basis,
  kinds: Kinds,
  turn: Orientation,
  kind: Kind,
  right: Int,
  down: Int,
) -> Residue {
  opaque

  claim if kind == 0 { result == 0 }

  if not kinds.has(kind) { return 0 }
  times(basis.value(kinds.turned(kind, turn)), basis.weight(turn, right, down))
}

pub spec fn cell_term(
  basis: Basis,
  layout: Layout,
  turn: Orientation,
  origin: Point,
  cell: Int,
) -> Int {
  opaque

  claim result >= 0

  (x, y) = (cell % layout.width, cell / layout.width)
  term(basis, layout.rules.kinds, turn, layout.at(x, y), x - origin.x, y - origin.y)
}

pub spec fn sum_of(basis: Basis, layout: Layout, turn: Orientation, origin: Point) -> Residue {
  opaque

  cells = range_list(0, layout.cells.size)
  u64(cells.sum(cell => cell_term(basis, layout, turn, origin, cell)) % prime)
}

// Returns the frame's corner that a turn takes to the top left.
pub spec fn corner_of(frame: Frame, turn: Orientation) -> Point {
  Point {
    x: frame.x + if turn.reverses_x { frame.width - 1 } else { 0 },
    y: frame.y + if turn.reverses_y { frame.height - 1 } else { 0 },
  }
}

// This is the same wherever the frame is.
pub spec fn hash_of(basis: Basis, layout: Layout, frame: Frame, turn: Orientation) -> Residue {
  sum = sum_of(basis, layout, turn, corner_of(frame, turn))
  plus(sum, size_term(layout.rules, layout.width, layout.height, turn))
}

// A fingerprint comes from the allowed turn whose hash is least, or the first of those that tie.
pub spec fn is_fingerprint(
  fingerprint: Fingerprint,
  basis: Basis,
  layout: Layout,
  frame: Frame,
) -> Bool {
  opaque

  chosen = fingerprint.orientation
  least = hash_of(basis, layout, frame, chosen)
  layout.rules.turns.has(chosen)
    and fingerprint.value == scramble(least)
    and every turn in layout.rules.turns {
      hash = hash_of(basis, layout, frame, turn)
      least < hash or (least == hash and Int(chosen) <= Int(turn))
    }
}

pub proof fn one_fingerprint(
  a: Fingerprint,
  b: Fingerprint,
  basis: Basis,
  layout: Layout,
  frame: Frame,
) {
  require is_fingerprint(a, basis, layout, frame), is_fingerprint(b, basis, layout, frame)

  claim a == b
}
