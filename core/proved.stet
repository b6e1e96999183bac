// Laws about several calls. This file is only here for its proofs.

import ./basis { Basis }
import ./grid { Grid }
import ./kinds { Kind }
import ./model/hashing { one_fingerprint }
import ./proofs/frames { one_frame }

// Whatever edits and undos led to two grids, they agree if their rules and cells do.
pub proof fn only_cells_matter(a: Grid, b: Grid) {
  require a.rules == b.rules, a.width == b.width, a.height == b.height, a.cells == b.cells

  claim a.fingerprint() == b.fingerprint(), a.frame() == b.frame()

  prove a.layout == b.layout

  one_frame(a.layout, a.frame(), b.frame())
  one_fingerprint(a.fingerprint(), b.fingerprint(), Basis(a.rules), a.layout, a.frame())
}

pub fn is_same_as_starting_fresh(grid: Grid) -> Bool {
  claim result

  fresh = Grid.of(grid.rules, grid.width, grid.height, grid.cells)
  proof only_cells_matter(grid, fresh)
  grid.fingerprint() == fresh.fingerprint() and grid.frame() == fresh.frame()
}

// An undo restores the history as well as the cells, so the same holds of nested edits and undos.
pub fn set_then_undo(edit grid: Grid, x: Int, y: Int, kind: Kind) {
  require grid.has_cell(x, y), grid.rules.kinds.has(kind)

  claim grid.cells == old grid.cells, grid.layouts() == (old grid).layouts()
  claim grid.fingerprint() == (old grid).fingerprint(), grid.frame() == (old grid).frame()
  claim grid.edit_count() == (old grid).edit_count()

  spec before = grid
  grid.set(x, y, kind)
  grid.undo()
  prove grid.layouts() == before.layouts()
  proof only_cells_matter(grid, before)
}
