// The sums and frames that a grid had after each of its latest edits.
//
// A search usually takes an edit back soon, and then finds the earlier state still here.

import ./keys { Found, Keys }
import ./kinds { Kind }
import ./orientation { Side }
import ./residues { Lanes, multiply_add, zeros }
import ./rules { Rules }
import ./zobrist { Fingerprint, Frame, Least, Tables }

pub const trail_size = 16

// Counts the recent edits that led to a state.
pub type Depth = Int where 0 <= it < trail_size

pub type Trail {
  // Copies of a grid share these.
  tables: Frozen<Tables>,
  keys: Keys,
  // Without shifts the sums need no anchors, and they have the size terms in them from the start.
  can_shift: Bool,
  states: [State; trail_size],
  // Most edits don't move the frame, so only those that do fill in the framing at their depth.
  framings: [Framing; trail_size],
}

// A cell is named both by its position and by its index, since each is slow to get from the other.
pub data CellChange { x: Size, y: Size, cell: Size, from: Kind, to: Kind }

type State { sums: Lanes, least: Least, framed_at: Depth }
type Framing { frame: Frame, anchors: Lanes }

// Returns a trail whose first state is that of a blank grid.
pub simd fn Trail.new(rules: Rules, width: Side, height: Side) -> Trail {
  tables = Frozen.of(Tables(rules, width, height))
  frame = Frame {
    x: 0,
    y: 0,
    width: if rules.shifts.along_x { 0 } else { width },
    height: if rules.shifts.along_y { 0 } else { height },
  }

  framing = Framing { frame, anchors: tables.anchors(frame) }
  can_shift = rules.shifts != :fixed
  sums = if can_shift { zeros } else { tables.size_terms }
  state = State { sums, least: tables.least(tables.size_terms), framed_at: 0 }
  keys = Keys(rules, width, height)
  Trail { tables, keys, can_shift, states: [state; trail_size], framings: [framing; trail_size] }
}

pub fn Trail.fingerprint(self, depth: Depth) -> Fingerprint { @states[depth].least.fingerprint() }

pub fn Trail.frame(self, depth: Depth) -> Frame { @framings[@states[depth].framed_at].frame }

// Does what `step` does, if the grid has its keys and the frame surely stays where it is. Returns
// whether it did.
pub inline fn Trail.step_quickly(edit self, before: Depth, change: CellChange) -> Bool {
  require before + 1 < trail_size

  CellChange { x, y, cell, from, to } = change
  if @can_shift {
    // This is one test of `to == blank and from != blank`, whose halves are hard to predict.
    clears = ((Int(to) - 1) & -Int(from)) < 0
    if clears or not @frame(before).has(x, y) { return false }
  }

  found = @keys.find(cell, from, to) else return false
  @step_by_keys(before, found)
  true
}

simd fn Trail.step_by_keys(edit self, before: Depth, found: Found) {
  require before + 1 < trail_size, @keys.has(found)

  @save(before + 1, @keys.updated(@states[before].sums, found), @states[before].framed_at)
}

// Fills in the state at `after`, which is the one at `before` with a cell changed. The change may
// have moved the frame.
pub inline fn Trail.step(
  edit self,
  before: Depth,
  after: Depth,
  change: CellChange,
  new_frame: Frame?,
) {
  CellChange { x, y, cell, from, to } = change
  var framed_at = @states[before].framed_at
  if new_frame is some(frame) {
    framed_at = after
    @framings[after] = Framing { frame, anchors: @tables.anchors(frame) }
  }

  sums = if @keys.find(cell, from, to) is some(found) {
    @keys.updated(@states[before].sums, found)
  } else {
    @tables.updated(@states[before].sums, x, y, from, to)
  }

  @save(after, sums, framed_at)
}

inline fn Trail.save(edit self, depth: Depth, sums: Lanes, framed_at: Depth) {
  anchored = if @can_shift {
    multiply_add(sums, @framings[framed_at].anchors, @tables.size_terms)
  } else {
    sums
  }

  @states[depth] = State { sums, least: @tables.least(anchored), framed_at }
}

pub fn Trail.count_toward_keys(edit self) { @keys.count_edit(@tables) }

// Makes the state at this depth the first one.
pub fn Trail.start_from(edit self, depth: Depth) {
  @framings[0] = @framings[@states[depth].framed_at]
  @states[0] = State { ..@states[depth], framed_at: 0 }
}
