// The cells in a layout's frame, and where they were on its page. That's enough to compare two
// layouts, whether they're in grids or in a store, without visiting the rest of their pages.

import ./frame { Frame }
import ./model/moves { is_same_layout, moves_onto }
import ./orientation { Orientation, Side }
import ./pattern { Pattern, find_turn, is_turned, patterns_match_as_frames_do }
import ./proofs/matches { Framed, match_is_move, move_is_match }
import ./rules { Rules }
import ./transform { Transform }

pub type Cutout {
  pub readonly rules: read Rules,
  pub readonly page_width: Side,
  pub readonly page_height: Side,
  pub readonly frame: Frame,
  pub readonly pattern: Pattern,
  pub readonly framed: ProofOnly<Framed>,
}
  claim @framed.layout.is_on_page(@rules, @page_width, @page_height)
  claim @frame == @framed.frame, @pattern.shows(@framed)

internal inline fn Cutout.new(
  rules: Rules,
  page_width: Side,
  page_height: Side,
  frame: Frame,
  pattern: Pattern,
  framed: ProofOnly<Framed>,
) -> Cutout {
  proved require framed.layout.is_on_page(rules, page_width, page_height)
  proved require frame == framed.frame, pattern.shows(framed)

  claim result.framed == framed

  Cutout { rules, page_width, page_height, frame, pattern, framed }
}

// Returns an allowed way to move this layout onto the other, by comparing their cells. The likely
// turn is tried first.
internal inline fn Cutout.transform_to(self, other: Cutout, likely: Orientation) -> Transform? {
  proved require other.rules == @rules

  claim if result is some(found) {
    moves_onto(found, @framed.layout, other.framed.layout)
  } else {
    not is_same_layout(@framed.layout, other.framed.layout)
  }

  prove every transform: Transform {
    if moves_onto(transform, @framed.layout, other.framed.layout) {
      is_turned(@rules.kinds, @pattern, other.pattern, transform.turn)
    }
  } by {
    move_is_match(@framed, other.framed, transform)
    patterns_match_as_frames_do(@pattern, other.pattern, @framed, other.framed, transform.turn)
  }

  turn = try find_turn(@rules, @pattern, other.pattern, likely)
  transform = @transform_onto(other.frame, turn)
  proof match_is_move(@framed, other.framed, transform)
  transform
}

// Adds the shift that puts this layout's frame on the target after a turn.
internal inline fn Cutout.transform_onto(self, target: Frame, turn: Orientation) -> Transform {
  claim result.turn == turn, @framed.is_shifted_to(target, result)

  Frame { x, y, width, height } = @frame
  if width == 0 or height == 0 { return Transform { turn, right: 0, down: 0 } }

  across = if turn.reverses_x { @page_width - x - width } else { x }
  down = if turn.reverses_y { @page_height - y - height } else { y }
  (left, top) = turn.dimensions(across, down)
  Transform { turn, right: target.x - left, down: target.y - top }
}
