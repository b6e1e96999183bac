// A grid of cells that keeps its own fingerprint current.

import ./basis { Basis }
import ./census { Census }
import ./cutout { Cutout }
import ./frame { Frame }
import ./history { History, edit_is_undone }
import ./kinds { Kind, blank }
import ./model/hashing { Point, is_fingerprint }
import ./model/layout { Layout, fills_page }
import ./model/moves { carries_cell, is_same_layout, moves_onto }
import ./orientation { Orientation, Side }
import ./pattern { Pattern, page_shows_frame }
import ./proofs/cells { index_of_position }
import ./proofs/matches { Framed }
import ./proofs/symmetry { move_keeps_value }
import ./rules { Rules, Summary }
import ./trail { CellChange, Trail }
import ./transform { Transform }
import ./zobrist { Fingerprint, Tables }

pub type Grid {
  pub readonly rules: Rules,
  internal readonly summary: Summary,
  pub readonly width: Side,
  pub readonly height: Side,
  // Row by row, from the top left.
  pub readonly cells: List<Kind>,
  // The edits up to this count can no longer be undone.
  pub readonly forgotten_edits: Size = 0,
  history: History,
  internal readonly layout: ProofOnly<Layout>,
}
  claim @layout.is_on_page(@rules, @width, @height) and @layout.cells == @cells
  claim @history.leads_to(@layout), @history.layouts().last() == @layout
  claim @summary == Summary(@rules)

// Returns each layout that undo can go back to, oldest first, and then the present one.
internal spec fn Grid.layouts(self) -> List<Layout> { @history.layouts() }

// Returns a grid of blank cells.
pub fn Grid.new(take rules: Rules, width: Side, height: Side) -> Grid {
  claim result.layout.is_on_page(rules, width, height),
    result.layout.is_blank(),
    result.layouts().size == 1
  claim result.edit_count() == 0

  cells = List.filled(width * height, blank)
  layout: ProofOnly<Layout> = proof_only(Layout.of(rules, width, height, cells))
  history = History(rules, width, height, [], Frozen.of(Tables(rules, width, height)), layout)
  Grid { summary: Summary(rules), rules, width, height, cells, history, layout }
}

// Returns a grid that starts with these cells, which go row by row from the top left. It has
// nothing to undo.
pub fn Grid.of(take rules: Rules, width: Side, height: Side, cells: [Kind]) -> Grid {
  require cells.size == width * height, cells.all(kind => rules.kinds.has(kind))

  claim result.layout == Layout.of(rules, width, height, cells), result.layouts().size == 1
  claim result.edit_count() == 0

  tables = Frozen.of(Tables(rules, width, height))
  Grid.with_tables(rules, width, height, cells, tables)
}

// The tables may be larger than the grid, so that grids of several sizes can share them.
internal fn Grid.with_tables(
  take rules: Rules,
  width: Side,
  height: Side,
  take cells: List<Kind>,
  take tables: Frozen<Tables>,
) -> Grid {
  proved require fills_page(cells, rules, width, height)
  proved require tables.rules == rules, width <= tables.width(), height <= tables.height()

  claim result.layout == Layout.of(rules, width, height, cells), result.layouts().size == 1
  claim result.edit_count() == 0

  layout: ProofOnly<Layout> = proof_only(Layout.of(rules, width, height, cells))
  history = History(rules, width, height, cells, tables, layout)
  Grid { summary: Summary(rules), rules, width, height, cells, history, layout }
}

pub fn Grid.has_cell(self, x: Int, y: Int) -> Bool { 0 <= x < @width and 0 <= y < @height }

pub fn Grid.at(self, x: Int, y: Int) -> Kind {
  require @has_cell(x, y)

  claim result == @layout.at(x, y)

  @cells[y * @width + x]
}

// Changes one cell. This counts as an edit even if the cell already had that kind, so that one
// `undo` always takes back one `set`.
pub inline fn Grid.set(edit self, x: Int, y: Int, kind: Kind) {
  require @has_cell(x, y), @rules.kinds.has(kind)

  // Its work is a step of the sums, and a few updates of the census.
  claim Census.record.calls.size <= 16, Trail.step.calls.size <= 1, Tables.updated.calls.size <= 1
  claim never uses Census.new
  claim never uses Trail.new

  claim @cells.size == old @cells.size
  claim every index, cell in @cells {
    cell == if index == y * @width + x { kind } else { (old @cells)[index] }
  }

  claim @layout == (old @layout).with_cell(x, y, kind)
  claim @layouts() == (old self).layouts() + [@layout]
  claim @edit_count() == (old self).edit_count() + 1

  cell = y * @width + x
  change = CellChange { x, y, cell, from: replace(edit @cells[cell], kind), to: kind }
  @history.push(change, @layout)
  @layout = proof_only(@layout.with_cell(x, y, kind))
}

// Takes back the latest edit, or returns false if there's none to take back.
pub inline fn Grid.undo(edit self) -> ignorable Bool {
  claim never allocates
  claim Census.record.calls.size <= 1, Trail.step.calls.size <= 1

  claim result == ((old self).layouts().size > 1)
  claim if result {
    (old self).layouts() == @layouts() + [old @layout]
  } else {
    identical(self, old self)
  }

  latest = @history.pop(@layout) else return false
  spec before = @history.layouts()[@history.size()]
  proof edit_is_undone(latest, before, @layout)
  @layout = proof_only(before)
  @cells[latest.cell] = latest.previous
  true
}

// Counts the edits that have been made and not undone.
pub fn Grid.edit_count(self) -> Int {
  claim result == @forgotten_edits + @layouts().size - 1

  @forgotten_edits + @history.size()
}

// Takes back edits until `edit_count` returns this count.
pub fn Grid.undo_to(edit self, count: Int) {
  require @forgotten_edits <= count <= @edit_count()

  claim @layouts() == (old self).layouts()[..count - @forgotten_edits + 1], @edit_count() == count

  for _ in count..@edit_count() { @undo() }
}

// Makes the edits so far permanent, so that a search that never backtracks far doesn't fill memory.
// The count goes on from where it was, so `undo_to` can't mistake an older count for a newer one.
pub fn Grid.forget_history(edit self) {
  claim @layouts() == [old @layout], @edit_count() == (old self).edit_count()

  @forgotten_edits = @edit_count()
  @history.clear(@layout)
}

// Returns the layout's fingerprint, and the orientation that produced it. If several did, as for a
// symmetric layout, it's the first of them in Orientation.all.
pub fn Grid.fingerprint(self) -> Fingerprint {
  claim never allocates
  claim is_fingerprint(result, Basis(@rules), @layout, @frame())

  @history.fingerprint()
}

// Returns the part of the grid that the fingerprint describes.
pub fn Grid.frame(self) -> Frame {
  claim @layout.has_frame(result)

  @history.frame()
}

// Returns a turned copy, whose directional cells have turned too, and which has nothing to undo.
// The rules needn't allow the turn. Use it to draw a layout in its fingerprint's orientation.
pub fn Grid.turned(self, turn: Orientation) -> Grid {
  claim result.rules == @rules, (result.width, result.height) == turn.dimensions(@width, @height)
  claim result.edit_count() == 0
  claim every y in 0..@height {
    every x in 0..@width { @is_turned_at(x, y, turn, result.cells) }
  }

  claim if @rules.turns.has(turn) { is_same_layout(@layout, result.layout) } by {
    turned_page_is_same(self, result.layout, turn)
  }

  (width, height) = turn.dimensions(@width, @height)
  var cells = List.filled(@cells.size, blank)
  for y in 0..@height {
    invariant cells.size == @cells.size and every kind in cells { @rules.kinds.has(kind) }

    for x in 0..@width {
      invariant every row in 0..y + 1 {
        every column in 0..@width {
          if row < y or column < x { @is_turned_at(column, row, turn, cells) }
        }
      }

      (to_x, to_y) = turn.position(x, y, @width, @height)
      spec before = cells
      cells[to_y * width + to_x] = @rules.kinds.turned(@at(x, y), turn)
      prove every row in 0..y + 1 {
        every column in 0..@width {
          if row < y or column <= x { @is_turned_at(column, row, turn, cells) }
        }
      } by {
        other = turn.position(column, row, @width, @height)
        index_of_position(to_x, to_y, width, height)
        index_of_position(other.0, other.1, width, height)
        if row < y or column < x { prove @is_turned_at(column, row, turn, before) }
      }
    }
  }

  Grid.with_tables(@rules, width, height, cells, Frozen.of(Tables(@rules, width, height)))
}

// Whether a turned page has this grid's cell (x, y), turned, where it belongs.
spec fn Grid.is_turned_at(self, x: Int, y: Int, turn: Orientation, cells: [Kind]) -> Bool {
  opaque

  require @has_cell(x, y)

  (to_x, to_y) = turn.position(x, y, @width, @height)
  cells.get(to_y * turn.dimensions(@width, @height).0 + to_x)
    == @rules.kinds.turned(@layout.at(x, y), turn)
}

proof fn turned_page_is_same(grid: Grid, turned: Layout, turn: Orientation) {
  require grid.rules.turns.has(turn), turned.rules == grid.rules
  require (turned.width, turned.height) == turn.dimensions(grid.width, grid.height)
  require every y in 0..grid.height {
    every x in 0..grid.width { grid.is_turned_at(x, y, turn, turned.cells) }
  }

  claim is_same_layout(grid.layout, turned)

  transform = Transform { turn, right: 0, down: 0 }
  prove every cell: Point { carries_cell(transform, grid.layout, turned, cell) } by {
    if grid.layout.has_cell(cell.x, cell.y) {
      prove grid.is_turned_at(cell.x, cell.y, turn, turned.cells)
    }
  }
}

// Returns an allowed way to move this layout onto the other, or none if they aren't the same. A
// match is confirmed cell by cell.
pub fn Grid.transform_to(self, other: Grid) -> Transform? {
  require @rules == other.rules

  claim if result is some(transform) { moves_onto(transform, @layout, other.layout) }
  claim if result is none { not is_same_layout(@layout, other.layout) }

  proof same_layouts_have_equal_fingerprints(self, other)
  (ours, theirs) = (@fingerprint(), other.fingerprint())
  if ours.value != theirs.value { return none }

  @cutout().transform_to(other.cutout(), ours.orientation.then_undo(theirs.orientation))
}

internal spec fn Grid.framed(self) -> Framed { Framed.of(@layout, @frame()) }

internal inline fn Grid.cutout(self) -> Cutout {
  claim result.framed == @framed()

  frame = @frame()
  pattern = Pattern.within(@cells, @width, frame)
  proof page_shows_frame(@cells, @framed())
  Cutout(@rules, @width, @height, frame, pattern, proof_only(@framed()))
}

// These are the cells of the last few edits, or maybe of none.
internal fn Grid.recently_edited_cells(self) -> List<Size> { @history.recent_cells() }

// Layouts that are related by an allowed rotation, reflection or shift have equal fingerprints.
pub proof fn same_layouts_have_equal_fingerprints(a: Grid, b: Grid) {
  claim if is_same_layout(a.layout, b.layout) { a.fingerprint().value == b.fingerprint().value }

  prove every transform: Transform {
    if moves_onto(transform, a.layout, b.layout) { a.fingerprint().value == b.fingerprint().value }
  } by {
    move_keeps_value(
      a.history.basis(),
      a.framed(),
      b.framed(),
      transform,
      a.fingerprint(),
      b.fingerprint(),
    )
  }
}
