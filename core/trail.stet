// The sums and frames that a grid had after each of its latest edits.
//
// A search usually takes an edit back soon, and then finds the earlier state still here.

import ./kinds { Kind }
import ./orientation { Side }
import ./residues { Lanes, multiply_add, zeros }
import ./rules { Rules }
import ./zobrist { Fingerprint, Frame, Least, Tables }

pub const trail_size = 16

// Counts the recent edits that led to a state.
pub type Depth = Int where 0 <= it < trail_size

pub type Trail {
  // Copies of a grid share these.
  tables: Frozen<Tables>,
  states: [State; trail_size],
  // Most edits don't move the frame, so only those that do fill in the framing at their depth.
  framings: [Framing; trail_size],
}

type State { sums: Lanes, least: Least, framed_at: Depth }
type Framing { frame: Frame, anchors: Lanes }

// Returns a trail whose first state is that of a blank grid.
pub simd fn Trail.new(rules: Rules, width: Side, height: Side) -> Trail {
  tables = Frozen.of(Tables(rules, width, height))
  frame = Frame {
    x: 0,
    y: 0,
    width: if rules.shifts.along_x { 0 } else { width },
    height: if rules.shifts.along_y { 0 } else { height },
  }

  framing = Framing { frame, anchors: tables.anchors(frame) }
  state = State { sums: zeros, least: tables.least(tables.size_terms), framed_at: 0 }
  Trail { tables, states: [state; trail_size], framings: [framing; trail_size] }
}

pub fn Trail.fingerprint(self, depth: Depth) -> Fingerprint { @states[depth].least.fingerprint() }

pub fn Trail.frame(self, depth: Depth) -> Frame { @framings[@states[depth].framed_at].frame }

// Fills in the state at `after`, which is the one at `before` with a cell changed. The change may
// have moved the frame.
pub simd fn Trail.step(
  edit self,
  before: Depth,
  after: Depth,
  x: Size,
  y: Size,
  from: Kind,
  to: Kind,
  new_frame: Frame?,
) {
  var framed_at = @states[before].framed_at
  if new_frame is some(frame) {
    framed_at = after
    @framings[after] = Framing { frame, anchors: @tables.anchors(frame) }
  }

  sums = @tables.updated(@states[before].sums, x, y, from, to)
  least = @tables.least(multiply_add(sums, @framings[framed_at].anchors, @tables.size_terms))
  @states[after] = State { sums, least, framed_at }
}

// Makes the state at this depth the first one.
pub fn Trail.start_from(edit self, depth: Depth) {
  @framings[0] = @framings[@states[depth].framed_at]
  @states[0] = State { ..@states[depth], framed_at: 0 }
}
