// What a set needs of a layout to look it up and keep it. It comes from a caller's grid, or in a
// merge straight from the other set's store, so that a large page never has to be filled in.

import ./cutout { Cutout }
import ./grid { Grid }
import ./zobrist { Fingerprint }

pub type View {
  pub readonly cutout: Cutout,
  pub readonly fingerprint: Fingerprint,
  // Only a layout that's still in its grid can be compared with a template.
  pub readonly grid: read Grid?,
  // The grid that the layout is in, or once was.
  pub readonly source: ProofOnly<Grid>,
}
  claim @cutout.framed == @source.framed(), @fingerprint == @source.fingerprint()
  claim if @grid is some(grid) { identical(grid, @source) }

internal inline fn View.of(grid: Grid) -> View {
  claim identical(result.source, grid)

  View { fingerprint: grid.fingerprint(), cutout: grid.cutout(), grid, source: proof_only(grid) }
}

// Returns a view of a layout that was kept, whose grid is gone.
internal fn View.without_grid(
  cutout: Cutout,
  fingerprint: Fingerprint,
  source: ProofOnly<Grid>,
) -> View {
  proved require cutout.framed == source.framed(), fingerprint == source.fingerprint()

  claim identical(result.source, source)

  View { cutout, fingerprint, grid: none, source }
}
