// Laws about several calls. This file is only here for its proofs.

import ./grid { Grid }
import ./kinds { Kind }
import ./proofs/frames { one_frame }

// An undo restores the history as well as the cells, so the same holds of nested edits and undos.
pub fn set_then_undo(edit grid: Grid, x: Int, y: Int, kind: Kind) {
  require grid.has_cell(x, y), grid.rules.kinds.has(kind)

  claim grid.cells == old grid.cells, grid.layouts() == (old grid).layouts()
  claim grid.frame() == (old grid).frame()

  spec before = grid
  grid.set(x, y, kind)
  grid.undo()
  prove grid.layouts() == before.layouts()
  proof one_frame(grid.layout, grid.frame(), before.frame())
}
