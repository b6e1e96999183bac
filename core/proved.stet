// Laws about several calls. This file is only here for its proofs.

import ./grid { Grid }
import ./kinds { Kind }

// An undo restores the history as well as the cells, so the same holds of nested edits and undos.
pub fn set_then_undo(edit grid: Grid, x: Int, y: Int, kind: Kind) {
  require grid.has_cell(x, y), grid.rules.kinds.has(kind)

  claim grid.is_at_same_point(old grid)

  grid.set(x, y, kind)
  grid.undo()
}
