// What a set needs of a layout to look it up and keep it. That's its frame, and not its whole page.

import ./frame { Frame }
import ./grid { Grid, Transform }
import ./model/moves { is_same_layout, moves_onto }
import ./orientation { Orientation, Side }
import ./pattern { Pattern, find_turn, is_turned, patterns_match_as_frames_do }
import ./proofs/matches { Framed, match_is_move, move_is_match }
import ./rules { Rules }
import ./zobrist { Fingerprint }

pub type View {
  pub readonly rules: read Rules,
  pub readonly page_width: Side,
  pub readonly page_height: Side,
  pub readonly frame: Frame,
  pub readonly pattern: Pattern,
  pub readonly fingerprint: Fingerprint,
  // Only a layout that's still in its grid can be compared with a template.
  pub readonly grid: read Grid?,
  // The grid that the layout is in, or once was.
  pub readonly source: ProofOnly<Grid>,
}
  claim @source.layout.is_on_page(@rules, @page_width, @page_height)
  claim @frame == @source.frame(), @pattern.shows(@source.framed())
  claim @fingerprint == @source.fingerprint()
  claim if @grid is some(grid) { identical(grid, @source) }

internal inline fn View.of(grid: Grid, fingerprint: Fingerprint) -> View {
  proved require fingerprint == grid.fingerprint()

  claim identical(result.source, grid)

  View {
    rules: grid.rules,
    page_width: grid.width,
    page_height: grid.height,
    frame: grid.frame(),
    pattern: grid.pattern(),
    fingerprint,
    grid,
    source: proof_only(grid),
  }
}

// Returns a view of a layout that was kept, whose grid is gone.
internal fn View.without_grid(
  rules: Rules,
  page_width: Side,
  page_height: Side,
  frame: Frame,
  pattern: Pattern,
  fingerprint: Fingerprint,
  source: ProofOnly<Grid>,
) -> View {
  proved require source.layout.is_on_page(rules, page_width, page_height)
  proved require frame == source.frame(), pattern.shows(source.framed())
  proved require fingerprint == source.fingerprint()

  claim identical(result.source, source)

  View { rules, page_width, page_height, frame, pattern, fingerprint, grid: none, source }
}

// Compares the cells in this layout's frame with those in another's.
internal inline fn View.transform_by_cells(
  self,
  frame: Frame,
  pattern: Pattern,
  likely: Orientation,
  other: ProofOnly<Framed>,
) -> Transform? {
  proved require other.layout.rules == @rules, other.frame == frame, pattern.shows(other)

  claim if result is some(found) {
    moves_onto(found, @source.layout, other.layout)
  } else {
    not is_same_layout(@source.layout, other.layout)
  }

  prove every transform: Transform {
    if moves_onto(transform, @source.layout, other.layout) {
      is_turned(@rules.kinds, @pattern, pattern, transform.turn)
    }
  } by {
    move_is_match(@source.framed(), other, transform)
    patterns_match_as_frames_do(@pattern, pattern, @source.framed(), other, transform.turn)
  }

  turn = try find_turn(@rules, @pattern, pattern, likely)
  transform = @transform_onto(frame, turn)
  proof match_is_move(@source.framed(), other, transform)
  transform
}

// Adds the shift that puts this layout's frame on the target after a turn.
internal inline fn View.transform_onto(self, target: Frame, turn: Orientation) -> Transform {
  claim result.turn == turn, @source.framed().is_shifted_to(target, result)

  Frame { x, y, width, height } = @frame
  if width == 0 or height == 0 { return Transform { turn, right: 0, down: 0 } }

  across = if turn.reverses_x { @page_width - x - width } else { x }
  down = if turn.reverses_y { @page_height - y - height } else { y }
  (left, top) = turn.dimensions(across, down)
  Transform { turn, right: target.x - left, down: target.y - top }
}
