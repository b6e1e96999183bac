// The sums and frames that a grid had after each of its latest edits.
//
// A search usually takes an edit back soon, and then finds the earlier state still here.

part proofs/trail

import ./basis { Basis }
import ./frame { Frame }
import ./kinds { Kind, blank }
import ./model/hashing { Point, corner_of, hash_of, is_fingerprint, sum_of }
import ./model/layout { Layout, is_inside }
import ./orientation { Cell, Orientation, Side }
import ./proofs/cells { built_from_blank, edit_reverses, next_cell_is_added }
import ./proofs/frames { blank_outside_frame, empty_frame_is_blank, frame_after_edit }
import ./proofs/sums { blank_sum, sum_after_edit, sum_after_move }
import ./residues { Lanes, Residue, minus, multiply_add, plus, times, zeros }
import ./rules { Rules }
import ./zobrist {
  Fingerprint, Least, Tables, are_size_terms, least_is_fingerprint, never_reverses, size_term,
}

pub const trail_size = 16

// Counts the recent edits that led to a state.
pub type Depth = Int where 0 <= it < trail_size

pub type Trail {
  // Copies of a grid share these, and so may grids of other sizes.
  tables: Frozen<Tables>,
  size_terms: Lanes,
  method: Method,
  states: [State; trail_size] = [State {}; trail_size],
  // Most edits don't move the frame, so only those that do fill in the framing at their depth.
  framings: [Framing; trail_size] = [Framing {}; trail_size],
}

// How the sums come to be the same wherever a layout is.
type Method =
  // There are no shifts, and the tables are just the grid's size. The sums have the size terms in
  // them from the start.
  | fixed
  // No turn reverses an axis, so every lane has the same anchor. Cells are weighted as if the frame
  // were at the top left, and the sums only need multiplying when that corner moves.
  | follows_frame
  // The sums are multiplied by their anchors after every edit.
  | anchored

fn method_for(rules: Rules, fills_tables: Bool) -> Method {
  if rules.shifts == :fixed and fills_tables { return :fixed }
  has_reversal = rules.turns.any(turn => turn.reverses_x or turn.reverses_y)
  if rules.shifts == :both and not has_reversal { :follows_frame } else { :anchored }
}

// A cell is named both by its position and by its index, since each is slow to get from the other.
pub data CellChange { x: Size, y: Size, cell: Cell, from: Kind, to: Kind }

pub spec fn CellChange.suits(self, layout: Layout) -> Bool {
  layout.has_cell(@x, @y)
    and @cell == @y * layout.width + @x
    and layout.at(@x, @y) == @from
    and layout.rules.kinds.has(@to)
}

pub spec fn CellChange.made_to(self, layout: Layout) -> Layout {
  require @suits(layout)

  layout.with_cell(@x, @y, @to)
}

type State { sums: Lanes = zeros, least: Least = 0, framed_at: Depth = 0 }

type Framing { frame: Frame = Frame { x: 0, y: 0, width: 0, height: 0 }, anchors: Lanes = zeros }

pub spec fn Trail.basis(self) -> Basis { @tables.basis }

// Whether the state at this depth is that of a layout.
pub spec fn Trail.holds(self, depth: Int, layout: Layout) -> Bool {
  opaque

  claim if result {
    0 <= depth < trail_size
      and layout.has_frame(@frame(depth))
      and @basis() == Basis(layout.rules)
      and is_fingerprint(@fingerprint(depth), @basis(), layout, @frame(depth))
  }

  state = @states.get(depth) else return false
  state.framed_at <= depth
    and state.is_of(layout, @framings[state.framed_at], @tables, @method)
    and @has_size_of(layout)
}

// Whether the states before this depth still hold what they did in an earlier trail.
pub spec fn Trail.keeps(self, earlier: Trail, end: Int) -> Bool {
  every depth in 0..end {
    every layout: Layout {
      if earlier.holds(depth, layout) { @holds(depth, layout) }
    }
  }
}

// Returns a trail whose first state has these cells, and this frame around them. A blank grid can
// pass no cells, so that it isn't read.
internal simd fn Trail.new(
  rules: Rules,
  width: Side,
  height: Side,
  cells: [Kind],
  frame: Frame,
  take tables: Frozen<Tables>,
  layout: ProofOnly<Layout>,
) -> Trail {
  proved require layout.is_on_page(rules, width, height),
    tables.serve(layout),
    layout.is_given_by(cells),
    layout.has_frame(frame)

  claim result.holds(0, layout)

  method = method_for(rules, tables.width() == width and tables.height() == height)
  size_terms = zobrist.size_terms(rules, width, height)
  (left, top) = if method == :follows_frame { (frame.x, frame.y) } else { (0, 0) }
  var sums = if method == :fixed { size_terms } else { zeros }
  proof built_from_blank(layout)
  proof blank_sums(tables, method, size_terms, sums, layout.first_cells(0), frame)
  for y in 0..cells.size / width {
    invariant are_sums(tables, method, sums, layout.first_cells(y * width), frame)

    for x, kind in cells.chunk(y, width) {
      invariant are_sums(tables, method, sums, layout.first_cells(y * width + x), frame)

      proof next_cell_is_added(layout, x, y)
      if kind == blank { continue }

      spec before = sums
      sums = tables.updated(sums, x - left, y - top, blank, kind)
      proof sums_after_edit(
        tables,
        method,
        before,
        sums,
        layout.first_cells(y * width + x),
        frame,
        x,
        y,
        kind,
      )
    }
  }

  var trail = Trail { tables, size_terms, method }
  trail.set_frame(0, frame)
  trail.save(0, sums, 0, layout)
  trail
}

pub fn Trail.fingerprint(self, depth: Depth) -> Fingerprint { @states[depth].least.fingerprint() }

pub fn Trail.frame(self, depth: Depth) -> Frame { @framings[@states[depth].framed_at].frame }

// Does what `step` does, if the frame surely stays where it is. Returns whether it did.
internal inline fn Trail.step_quickly(
  edit self,
  before: Depth,
  change: CellChange,
  layout: ProofOnly<Layout>,
) -> Bool {
  require before + 1 < trail_size
  proved require @holds(before, layout), change.suits(layout)

  claim never allocates
  claim Tables.updated.calls.size <= 1, result or Tables.updated.calls.size == 0
  claim @keeps(old self, before + 1)
  claim if result { @holds(before + 1, change.made_to(layout)) }

  CellChange { x, y, from, to, .. } = change
  if @method != :fixed {
    // This is one test of `to == blank and from != blank`, whose halves are hard to predict.
    clears = ((Int(to) - 1) & -Int(from)) < 0
    if clears or not @frame(before).has(x, y) { return false }
  }

  proof frame_after_edit(layout, @frame(before), x, y, to)
  @step_inside_frame(before, x, y, from, to, layout)
  true
}

simd fn Trail.step_inside_frame(
  edit self,
  before: Depth,
  x: Size,
  y: Size,
  from: Kind,
  to: Kind,
  layout: ProofOnly<Layout>,
) {
  require before + 1 < trail_size
  proved require @holds(before, layout)
  proved require layout.has_cell(x, y), layout.at(x, y) == from, layout.rules.kinds.has(to)
  proved require layout.with_cell(x, y, to).has_frame(@frame(before))

  claim @keeps(old self, before + 1), @holds(before + 1, layout.with_cell(x, y, to))

  proof state_can_be_saved(self, before, layout)
  sums = @changed(@states[before].sums, @frame(before), x, y, from, to, layout)
  @save(before + 1, sums, @states[before].framed_at, proof_only(layout.with_cell(x, y, to)))
}

// Fills in the state at `after`, which is the one at `before` with a cell changed. The change may
// have moved the frame.
internal inline fn Trail.step(
  edit self,
  before: Depth,
  after: Depth,
  change: CellChange,
  new_frame: Frame?,
  layout: ProofOnly<Layout>,
) {
  proved require before <= after, @holds(before, layout), change.suits(layout)
  proved require change.made_to(layout).has_frame(new_frame else @frame(before))

  claim Tables.updated.calls.size <= 1
  claim @keeps(old self, after), @holds(after, change.made_to(layout))

  var framed_at = @states[before].framed_at
  sums = if @method == :follows_frame {
    @changed_in_frame(before, change, new_frame, layout)
  } else {
    CellChange { x, y, from, to, .. } = change
    @changed(@states[before].sums, @frame(before), x, y, from, to, layout)
  }

  if new_frame is some(frame) {
    framed_at = after
    @set_frame(after, frame)
  }

  @save(after, sums, framed_at, proof_only(change.made_to(layout)))
}

inline fn Trail.set_frame(edit self, depth: Depth, frame: Frame) {
  claim @framings[depth].frame == frame, @framings[depth].suits(@tables, @method)
  claim every earlier in 0..depth { @framings[earlier] == (old @framings)[earlier] }

  edit framing = @framings[depth]
  framing.frame = frame
  if @method == :anchored { framing.anchors = @tables.anchors(frame) }
}

// The cell is weighted from the frame's corner if the sums follow the frame.
inline fn Trail.changed(
  self,
  sums: Lanes,
  frame: Frame,
  x: Size,
  y: Size,
  from: Kind,
  to: Kind,
  layout: ProofOnly<Layout>,
) -> Lanes {
  proved require are_sums(@tables, @method, sums, layout, frame)
  proved require layout.has_cell(x, y), layout.at(x, y) == from, layout.rules.kinds.has(to)

  claim are_sums(@tables, @method, result, layout.with_cell(x, y, to), frame)

  (left, top) = if @method == :follows_frame { (frame.x, frame.y) } else { (0, 0) }
  after = @tables.updated(sums, x - left, y - top, from, to)
  proof sums_after_edit(@tables, @method, sums, after, layout, frame, x, y, to)
  after
}

// Changes sums that follow the frame. Of the old frame and the new, only the larger has the cell.
inline fn Trail.changed_in_frame(
  self,
  before: Depth,
  change: CellChange,
  new_frame: Frame?,
  layout: ProofOnly<Layout>,
) -> Lanes {
  spec after = change.made_to(layout)

  proved require @method == :follows_frame, layout.has_frame(@frame(before))
  proved require are_sums(@tables, @method, @states[before].sums, layout, @frame(before))
  proved require change.suits(layout), after.has_frame(new_frame else @frame(before))

  claim are_sums(@tables, @method, result, after, new_frame else @frame(before))

  proof larger_frame_has_cell(layout, change, @frame(before), new_frame else @frame(before))
  if change.from == change.to { return @states[before].sums }

  first = @frame(before)
  last = new_frame else first
  larger = if change.to == blank { first } else { last }
  grown = @reframed(@states[before].sums, first, larger, layout)
  changed = @changed(grown, larger, change.x, change.y, change.from, change.to, layout)
  @reframed(changed, larger, last, proof_only(after))
}

// Makes sums that follow one frame follow another.
inline fn Trail.reframed(
  self,
  sums: Lanes,
  from: Frame,
  to: Frame,
  layout: ProofOnly<Layout>,
) -> Lanes {
  proved require @method == :follows_frame, are_sums(@tables, @method, sums, layout, from)

  claim are_sums(@tables, @method, result, layout, to)

  moved = @tables.moved(sums, from.x - to.x, from.y - to.y)
  proof sums_after_move(@tables, sums, moved, layout, from, to)
  moved
}

inline fn Trail.save(
  edit self,
  depth: Depth,
  sums: Lanes,
  framed_at: Depth,
  layout: ProofOnly<Layout>,
) {
  proved require framed_at <= depth, @can_save(sums, framed_at, layout)

  claim @holds(depth, layout)
  claim every earlier in 0..depth { @states[earlier] == (old @states)[earlier] }

  anchored = if @method == :anchored {
    multiply_add(sums, @framings[framed_at].anchors, @size_terms)
  } else {
    sums
  }

  least = @tables.least(anchored)
  proof anchored_sums_are_hashes(self, sums, framed_at, anchored, layout)
  proof least_is_fingerprint(@tables, least, anchored, layout, @framings[framed_at].frame)
  @states[depth] = State { sums, least, framed_at }
}

// Makes the state at this depth the first one.
pub fn Trail.start_from(edit self, depth: Depth) {
  claim every layout: Layout {
    if (old self).holds(depth, layout) { @holds(0, layout) }
  }

  State { sums, least, framed_at } = @states[depth]
  if framed_at != 0 { @framings[0] = @framings[framed_at] }
  @states[0] = State { sums, least }
}
