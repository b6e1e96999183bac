// A page that many layouts nearly match, so that each can be kept as the few cells that differ.

import masks

import ./grid { Grid, Transform }
import ./kinds { Kind, blank }
import ./orientation { Orientation }
import ./rules { Rules }

// These are the most that a Change has room for. Other layouts are kept whole.
const max_side = 32
const max_kinds = 64

// A cell of a layout that differs from its template: five bits each for x and y, then the kind.
pub type Change = distinct u16

fn Change.of(x: Size, y: Size, kind: Kind) -> Change { Change(x + (y << 5) + (Int(kind) << 10)) }
pub inline fn Change.x(self) -> Size { Int(self) & 31 }
pub inline fn Change.y(self) -> Size { (Int(self) >> 5) & 31 }
pub inline fn Change.kind(self) -> Kind { Kind(Int(self) >> 10) }

// A search's layouts are usually within this many changes of its start.
pub const group_size = 5
pub const max_changes = 6 * group_size

pub type Count = Int where 0 <= it <= max_changes
pub type Group = [Change; group_size]

// The cells in which a layout differs from a template. Any room that's left in the last group holds
// cells of the layout too, which aren't counted, so that every group takes the same steps to check.
pub data Changes { groups: [Group; 6], count: Count }

pub type Template {
  // For each allowed turn, this has the page that the turn takes to the template.
  forms: [Form; 8],
}

type Form {
  cells: List<Kind> = [],
  width: u8 = 0,
  // The template's cell (x, y) is this form's cell `origin + x * across + y * down`.
  origin: u16 = 0,
  across: i8 = 0,
  down: i8 = 0,
}

pub fn can_have_template(grid: Grid) -> Bool {
  grid.width <= max_side and grid.height <= max_side and grid.rules.kinds.count() <= max_kinds
}

// Makes a template of these cells, which fill a page of the same size as the grid.
pub fn Template.new(grid: Grid, cells: [Kind]) -> Template {
  require can_have_template(grid), cells.size == grid.cells.size

  var forms = [Form {}; 8]
  for turn in grid.rules.turns { forms[Int(turn)] = Form(grid, cells, turn.inverse()) }
  Template { forms }
}

fn Form.new(grid: Grid, cells: [Kind], turn: Orientation) -> Form {
  (width, _) = turn.dimensions(grid.width, grid.height)
  (left, top) = turn.position(0, 0, grid.width, grid.height)
  (across, down) = turn.dimensions(1, width)
  var form = Form {
    cells: List.filled(cells.size, blank),
    width: u8(width),
    origin: u16(top * width + left),
    across: i8(if turn.reverses_x { -across } else { across }),
    down: i8(if turn.reverses_y { -down } else { down }),
  }

  for y in 0..grid.height {
    for x, kind in cells.chunk(y, grid.width) {
      form.cells[form.origin + form.distance(x, y)] = grid.rules.kinds.turned(kind, turn)
    }
  }

  form
}

inline fn Form.distance(self, x: Int, y: Int) -> Int { x * @across + y * @down }

pub fn Template.width(self) -> Size { @forms[0].width }
pub fn Template.cells(self) -> [Kind] { @forms[0].cells }

pub fn Template.fits(self, grid: Grid) -> Bool { @forms[0].fits(grid) }

inline fn Form.fits(self, grid: Grid) -> Bool {
  @width == grid.width and @cells.size == grid.cells.size
}

// Returns how a grid differs from a page of the same size, or none if it's in too many cells.
pub simd fn changes_from(cells: [Kind], grid: Grid) -> Changes? {
  require cells.size == grid.cells.size

  var groups = [[Change.of(0, 0, grid.cells[0]); group_size]; 6], count = 0
  for at in 0..cells.size by 64 {
    var mask = differences_at(cells, grid.cells, at)
    while mask != 0 {
      if count == max_changes { return none }
      cell = u32(at + masks.first_set_bit(mask))
      change = Change.of(cell % u32(grid.width), cell / u32(grid.width), grid.cells[cell])
      if count % group_size == 0 { groups[count / group_size] = [change; group_size] }
      groups[count / group_size][count % group_size] = change
      count += 1
      mask = masks.clear_first_set_bit(mask)
    }
  }

  Changes { groups, count }
}

// Returns the cells of the layout that has these changes.
pub fn Template.changed(self, groups: [Group]) -> List<Kind> {
  var cells = copy @cells()
  for group in groups {
    for change in group { cells[change.y() * @width() + change.x()] = change.kind() }
  }

  cells
}

// What each kind was before a turn.
pub type Unturned = [Kind; max_kinds]

pub fn unturned_kinds(rules: Rules) -> [Unturned; 8] {
  var out = [[blank; max_kinds]; 8]
  for turn in rules.turns {
    for kind in 0..min(max_kinds, rules.kinds.count()) {
      out[Int(turn)][kind] = rules.kinds.turned(Kind(kind), turn.inverse())
    }
  }

  out
}

// Whether a transform takes the grid to the layout that has these changes, given that it takes the
// grid's frame to the layout's. It also says no if the two pages have different sizes, or if a
// change lies off the grid.
//
// Both frames are on their pages, so the shift only slides one list of cells along the other. If
// the grid has each change, and differs from the template in only that many cells, then all its
// other cells match too.
pub inline fn Template.confirms(
  self,
  grid: Grid,
  transform: Transform,
  groups: [Group],
  count: Count,
  unturned: Unturned,
) -> Bool {
  require -max_side <= transform.right <= max_side, -max_side <= transform.down <= max_side

  form = @forms[Int(transform.turn)]
  if not form.fits(grid) { return false }

  slide = -form.distance(transform.right, transform.down)
  origin = form.origin + slide
  for group in groups {
    var wrong: u8 = 0
    for change in group {
      found = grid.cells.get(origin + form.distance(change.x(), change.y())) else return false
      wrong |= u8(found) ^ u8(unturned[Int(change.kind())])
    }

    if wrong != 0 { return false }
  }

  (ours, theirs) = (grid.cells[max(slide, 0)..], form.cells[max(-slide, 0)..])
  overlap = min(ours.size, theirs.size)
  count_differences(ours[..overlap], theirs[..overlap]) == count
}

inline fn count_differences(a: [Kind], b: [Kind]) -> Int {
  require a.size == b.size

  var count = 0, at: Size = 0
  while at + 64 < a.size {
    count += masks.bitmask_x64(cell => a[at + cell] != b[at + cell]).count_ones()
    at += 64
  }

  count + differences_at(a, b, at).count_ones()
}

// Returns a bit for each of the next 64 cells, or as many as are left, which is set if they differ.
inline fn differences_at(a: [Kind], b: [Kind], at: Size) -> u64 {
  require at < a.size, a.size == b.size

  if a.size < 64 { return few_differences(a, b) }

  // The last block starts early, so that it can be read whole.
  start = min(at, a.size - 64)
  masks.bitmask_x64(cell => a[start + cell] != b[start + cell]) >> (at - start)
}

fn few_differences(a: [Kind], b: [Kind]) -> u64 {
  require a.size == b.size, a.size < 64

  var mask: u64 = 0
  for cell, kind in a { mask |= u64(kind != b[cell]) << cell }
  mask
}
