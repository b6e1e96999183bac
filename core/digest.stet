// A slow hash of a layout, for when someone has made fingerprints collide. Nobody can choose cells
// that give many layouts one digest.

import sha256

import ./cutout { Cutout }
import ./kinds { Kind }
import ./model/moves { moves_onto }
import ./orientation { Orientation }
import ./pattern { has_cell }
import ./proofs/matches { Framed, move_is_match }
import ./transform { Transform }

// Hashes the cells in a layout's frame, as they'd be after a turn.
pub fn digest(cutout: Cutout, turn: Orientation) -> u64 {
  claim result == digest_of(cutout.framed, turn)

  (width, height) = turn.dimensions(cutout.frame.width, cutout.frame.height)
  sha256_cells(width, height, turned_frame(cutout, turn))
}

fn turned_frame(cutout: Cutout, turn: Orientation) -> List<Kind> {
  claim result == turned_cells(cutout.framed, turn)

  (width, height) = turn.dimensions(cutout.frame.width, cutout.frame.height)
  back = turn.inverse()
  var cells = List<Kind>()
  for cell in 0..width * height {
    invariant cells.size == cell
    invariant every done, kind in cells { kind == turned_cell(cutout.framed, turn, done) }

    (x, y) = back.position(cell % width, cell / width, width, height)
    prove has_cell(cutout.pattern.cells, 0, cutout.pattern.stride, cutout.framed, x, y)
    cells.push(cutout.rules.kinds.turned(cutout.pattern.row(y)[x], turn))
  }

  cells
}

fn sha256_cells(width: Size, height: Size, cells: [Kind]) -> u64 {
  claim result == sha256_of_cells(width, height, cells)

  var bytes = cells.map(kind => u8(kind))
  bytes.extend(u64(width).le_bytes())
  bytes.extend(u64(height).le_bytes())
  sha256.sha256(bytes).load_le64(0)
}

spec fn sha256_of_cells(width: Size, height: Size, cells: [Kind]) -> u64 {
  opaque

  bytes = cells.map(kind => u8(kind)) + u64(width).le_bytes() + u64(height).le_bytes()
  sha256.sha256_of(bytes).load_le64(0)
}

pub spec fn digest_of(framed: Framed, turn: Orientation) -> u64 {
  opaque

  (width, height) = turn.dimensions(framed.frame.width, framed.frame.height)
  sha256_of_cells(width, height, turned_cells(framed, turn))
}

spec fn turned_cells(framed: Framed, turn: Orientation) -> List<Kind> {
  range_list(0, framed.frame.width * framed.frame.height)
    .map(cell => turned_cell(framed, turn, cell))
}

// Returns where a cell of a turned frame was before the turn.
spec fn source_of(framed: Framed, turn: Orientation, cell: Int) -> (Int, Int) {
  width = turn.dimensions(framed.frame.width, framed.frame.height).0
  if width == 0 { return (0, 0) }

  (across, down) = if turn.swaps_axes {
    (cell / width, cell % width)
  } else {
    (cell % width, cell / width)
  }

  x = if turn.reverses_x { framed.frame.width - 1 - across } else { across }
  (x, if turn.reverses_y { framed.frame.height - 1 - down } else { down })
}

spec fn turned_cell(framed: Framed, turn: Orientation, cell: Int) -> Kind {
  opaque

  (x, y) = source_of(framed, turn, cell)
  framed.layout.rules.kinds.turned(framed.at(x, y), turn)
}

// The turn that moves one layout onto another also gives it the other's digest.
pub proof fn move_keeps_digest(from: Framed, to: Framed, transform: Transform) {
  require moves_onto(transform, from.layout, to.layout)

  claim digest_of(from, transform.turn) == digest_of(to, :identity)

  move_is_match(from, to, transform)
  prove every cell in 0..to.frame.width * to.frame.height {
    turned_cell(from, transform.turn, cell) == turned_cell(to, :identity, cell)
  } by {
    (x, y) = source_of(from, transform.turn, cell)
    prove from.matches_at(to, transform.turn, x, y)
  }

  prove turned_cells(from, transform.turn) == turned_cells(to, :identity)
}
