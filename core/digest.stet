// A slow hash of a layout, for when someone has made fingerprints collide. Nobody can choose cells
// that give many layouts one digest.

import sha256

import ./grid { Grid }
import ./kinds { Kind }
import ./orientation { Orientation }

// Hashes the cells in the grid's frame, as they'd be after a turn.
pub fn digest(grid: Grid, turn: Orientation) -> u64 {
  frame = grid.frame()
  (width, height) = turn.dimensions(frame.width, frame.height)
  back = turn.inverse()
  var cells = List<Kind>()
  for cell in 0..width * height {
    (x, y) = back.position(cell % width, cell / width, width, height)
    cells.push(grid.rules.kinds.turned(grid.at(frame.x + x, frame.y + y), turn))
  }

  hash(width, height, cells)
}

fn hash(width: Size, height: Size, cells: [Kind]) -> u64 {
  var bytes = cells.map(kind => u8(kind))
  bytes.put_le64(u64(width))
  bytes.put_le64(u64(height))
  sha256.sha256(bytes).load_le64(0)
}
