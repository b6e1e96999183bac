// The edits that a grid can undo, and the frame and fingerprint that they've led to.
//
// A history has no access to its grid's cells once it's made, so it can't scan them.

import ./basis { Basis }
import ./census { Census, census_finds_frame }
import ./frame { Frame }
import ./kinds { Kind, blank }
import ./model/hashing { is_fingerprint }
import ./model/layout { Layout }
import ./orientation { Side }
import ./proofs/cells { cell_at_position }
import ./proofs/frames { frame_after_edit }
import ./rules { Rules }
import ./trail { CellChange, Depth, Trail, trail_size }
import ./zobrist { Fingerprint, Tables }

pub type History {
  // The history is the older edits, and then the first `depth` recent ones. The trail has the state
  // before and after each recent one.
  older_edits: List<Edit> = [],
  recent_edits: [Edit; trail_size] = [Edit { cell: 0, previous: blank, kind: blank }; trail_size],
  depth: Depth = 0,
  trail: Trail,
  // This is only needed when the frame shrinks, so it lags behind, at `counted_depth`.
  census: Census,
  counted_depth: Depth = 0,
  // The layout before each older edit.
  older_layouts: ProofOnly<List<Layout>> = proof_only([]),
  // The layout at each depth so far.
  recent_layouts: ProofOnly<List<Layout>>,
}

pub data Edit { cell: Size, previous: Kind, kind: Kind }

pub spec fn Edit.leads(self, before: Layout, after: Layout) -> Bool {
  opaque

  claim if result { after.is_on_page(before.rules, before.width, before.height) }

  before.becomes(after, @cell % before.width, @cell / before.width, @previous, @kind)
}

// Returns each layout that can be returned to, and last the present one.
pub spec fn History.layouts(self) -> List<Layout> { @older_layouts + @recent_layouts }

pub spec fn History.basis(self) -> Basis { @trail.basis() }

// Whether the edits lead from each layout to the next, and end at this one.
pub spec fn History.leads_to(self, layout: Layout) -> Bool {
  opaque

  claim if result {
    @layouts().last() == layout and @layouts().size == @size() + 1
  }

  claim if result { layout.has_frame(@frame()) }
  claim if result {
    @basis() == Basis(layout.rules) and is_fingerprint(@fingerprint(), @basis(), layout, @frame())
  }

  @has_recent_edits()
    and @has_older_edits()
    and @has_states(@depth + 1)
    and @recent_layouts[@depth] == layout
}

spec fn History.has_recent_edits(self) -> Bool {
  @recent_layouts.size == @depth + 1
    and (every depth in 0..@depth {
      @recent_edits[depth].leads(@recent_layouts[depth], @recent_layouts[depth + 1])
    })
    and (every layout in @recent_layouts {
      layout.width == @census.width and layout.rules.shifts == @census.shifts
    })
    and @counted_depth <= @depth
    and @census.is_of(@recent_layouts[@counted_depth])
}

spec fn History.has_older_edits(self) -> Bool {
  @older_layouts.size == @older_edits.size
    and @recent_layouts.size > 0
    and every number, older in @older_edits {
      older.leads(@older_layouts[number], @older_layouts.get(number + 1) else @recent_layouts[0])
    }
}

spec fn History.has_states(self, count: Int) -> Bool {
  count <= @recent_layouts.size
    and every depth in 0..count { @trail.holds(depth, @recent_layouts[depth]) }
}

// A blank grid can pass no cells, so that it isn't read.
internal fn History.new(
  rules: Rules,
  width: Side,
  height: Side,
  cells: [Kind],
  take tables: Frozen<Tables>,
  layout: ProofOnly<Layout>,
) -> History {
  proved require layout.is_on_page(rules, width, height), layout.is_given_by(cells)
  proved require tables.serve(layout)

  claim result.leads_to(layout), result.size() == 0

  census = Census(rules.shifts, width, height, cells, layout)
  proof census_finds_frame(census, layout)
  trail = Trail(rules, width, height, cells, census.frame(), tables, layout)
  History { trail, census, recent_layouts: proof_only([layout]) }
}

// Counts the edits that can be undone.
pub fn History.size(self) -> Int { @older_edits.size + @depth }

pub fn History.fingerprint(self) -> Fingerprint { @trail.fingerprint(@depth) }

pub fn History.frame(self) -> Frame { @trail.frame(@depth) }

// These are the cells of the last few edits, or maybe of none.
pub fn History.recent_cells(self) -> List<Size> {
  @recent_edits[..@depth].map(recent => recent.cell)
}

internal inline fn History.push(edit self, change: CellChange, layout: ProofOnly<Layout>) {
  proved require @leads_to(layout), change.suits(layout)

  claim @leads_to(change.made_to(layout))
  claim @layouts() == (old self).layouts() + [change.made_to(layout)]

  proof unfold @leads_to(layout)
  if @depth < trail_size - 1 {
    before = @push_recent_edit(change)
    if @trail.step_quickly(before, change, layout) { return }
  } else {
    @retire_recent_edits()
    @push_recent_edit(change)
  }

  proof cell_at_position(layout, change.x, change.y)
  @step_slowly(change.x, change.y)
}

// Takes back the latest edit and returns it, if there is one.
internal inline fn History.pop(edit self, layout: ProofOnly<Layout>) -> Edit? {
  proved require @leads_to(layout)

  claim @has_undone(old self, result, layout)

  if @depth <= @counted_depth { return @pop_counted_edit(layout) }

  @recent_layouts = proof_only(@recent_layouts[..@depth])
  @depth -= 1
  @recent_edits[@depth]
}

pub spec fn History.has_undone(self, earlier: History, undone: Edit?, layout: Layout) -> Bool {
  latest = undone else return earlier.size() == 0 and identical(self, earlier)
  before = @layouts().last() else return false
  @leads_to(before) and latest.leads(before, layout) and earlier.layouts() == @layouts() + [layout]
}

// Drops every edit, and keeps what they did.
internal fn History.clear(edit self, layout: ProofOnly<Layout>) {
  proved require @leads_to(layout)

  claim @leads_to(layout), @size() == 0

  @older_edits.clear()
  @older_layouts = proof_only([])
  @start_from_here()
}

// Returns the depth before the edit.
inline fn History.push_recent_edit(edit self, change: CellChange) -> ignorable Depth {
  proved require @has_recent_edits(), change.suits(@recent_layouts[@depth])

  claim @has_recent_edits(),
    result == old @depth,
    @depth == result + 1,
    @recent_edits[result].cell == change.cell
  claim @recent_layouts == old @recent_layouts + [change.made_to((old @recent_layouts)[result])]

  before = @depth
  @recent_edits[before] = Edit { cell: change.cell, previous: change.from, kind: change.to }
  @recent_layouts = proof_only(@recent_layouts + [change.made_to(@recent_layouts[before])])
  @depth = before + 1
  before
}

// Works out the frame and the sums that follow the latest edit, which was at (x, y).
simd fn History.step_slowly(edit self, x: Size, y: Size) {
  proved require @depth > 0, @has_recent_edits(), @has_states(@depth)
  proved require (x, y) == @position(@recent_edits[@depth - 1].cell)

  claim never allocates
  claim Census.record.calls.size <= old @depth
  claim Trail.step.calls.size <= 1, Tables.updated.calls.size <= 1
  claim @has_recent_edits(), @has_states(@depth + 1)

  before = @depth - 1
  Edit { cell, previous, kind } = @recent_edits[before]
  frame = @trail.frame(before)
  spec layout = @recent_layouts[before]
  proof unfold @recent_edits[before].leads(layout, @recent_layouts[@depth])
  proof frame_after_edit(layout, frame, x, y, kind)
  new_frame = if kind != blank {
    if frame.has(x, y) { none } else { some(frame.covering(x, y)) }
  } else if previous != blank and frame.has_on_edge(x, y) and @census.shifts != :fixed {
    @count_recent_edits()
    proof census_finds_frame(@census, @recent_layouts[@depth])
    some(@census.frame())
  } else {
    none
  }

  change = CellChange { x, y, cell, from: previous, to: kind }
  @trail.step(before, @depth, change, new_frame, proof_only(layout))
}

inline fn History.position(self, cell: Size) -> (Size, Size) {
  (cell % @census.width, cell / @census.width)
}

// Takes back an edit that the census includes, if there is one.
fn History.pop_counted_edit(edit self, layout: ProofOnly<Layout>) -> Edit? {
  proved require @leads_to(layout), @depth <= @counted_depth

  claim @has_undone(old self, result, layout)

  if @depth == 0 { return @pop_older_edit(layout) }

  proof unfold @leads_to(layout)
  proof edit_is_undone(@recent_edits[@depth - 1], @recent_layouts[@depth - 1], layout)
  @recent_layouts = proof_only(@recent_layouts[..@depth])
  @depth -= 1
  @counted_depth = @depth
  latest = @recent_edits[@depth]
  (x, y) = @position(latest.cell)
  @census.record(x, y, latest.kind, latest.previous, layout)
  latest
}

simd fn History.pop_older_edit(edit self, layout: ProofOnly<Layout>) -> Edit? {
  proved require @leads_to(layout), @depth == 0

  claim @has_undone(old self, result, layout)

  proof {
    unfold @leads_to(layout)
    census_finds_frame(@census, layout)
  }

  latest = try @older_edits.pop()
  spec before = @older_layouts[@older_edits.size]
  proof edit_is_undone(latest, before, layout)
  @older_layouts = proof_only(@older_layouts[..@older_edits.size])
  @recent_layouts = proof_only([before])

  Edit { cell, previous, kind } = latest
  (x, y) = @position(cell)
  has_moved = @census.record(x, y, kind, previous, layout)
  proof census_finds_frame(@census, before)
  new_frame = if has_moved { some(@census.frame()) } else { none }
  @trail.step(0, 0, CellChange { x, y, cell, from: kind, to: previous }, new_frame, layout)
  latest
}

// Makes room for more recent edits. An older one takes little space, but is slower to undo.
fn History.retire_recent_edits(edit self) {
  proved require @has_recent_edits(), @has_older_edits(), @has_states(@depth + 1)

  claim Census.record.calls.size <= old @depth
  claim @has_recent_edits(), @has_older_edits(), @has_states(1), @depth == 0
  claim @layouts() == (old self).layouts(), @recent_layouts == [(old @recent_layouts)[old @depth]]

  @older_edits.extend(@recent_edits[..@depth])
  @older_layouts = proof_only(@older_layouts + @recent_layouts[..@depth])
  @start_from_here()
}

// Drops the recent edits, and keeps what they did.
fn History.start_from_here(edit self) {
  proved require @has_recent_edits(), @has_states(@depth + 1)

  claim @has_recent_edits(), @has_states(1), @depth == 0
  claim @recent_layouts == [(old @recent_layouts)[old @depth]]

  @count_recent_edits()
  @trail.start_from(@depth)
  @recent_layouts = proof_only([@recent_layouts[@depth]])
  (@depth, @counted_depth) = (0, 0)
}

// Brings the census up to date.
fn History.count_recent_edits(edit self) {
  proved require @has_recent_edits()

  claim Census.record.calls.size <= old @depth
  claim @has_recent_edits(), @counted_depth == @depth

  for depth in @counted_depth..@depth {
    invariant @census.is_of(@recent_layouts[depth])

    Edit { cell, previous, kind } = @recent_edits[depth]
    proof unfold @recent_edits[depth].leads(@recent_layouts[depth], @recent_layouts[depth + 1])
    (x, y) = @position(cell)
    @census.record(x, y, previous, kind, proof_only(@recent_layouts[depth]))
  }

  @counted_depth = @depth
}

// Putting back an edit's previous kind gives the layout that was there before it.
pub proof fn edit_is_undone(latest: Edit, before: Layout, after: Layout) {
  spec x = latest.cell % after.width
  spec y = latest.cell / after.width

  require latest.leads(before, after)

  claim after.becomes(before, x, y, latest.kind, latest.previous),
    latest.cell == y * after.width + x
  claim latest.cell < after.cells.size
    and before.cells == after.cells.with_item_at(latest.cell, latest.previous)
}
