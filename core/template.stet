// A page that many layouts nearly match, so that each can be kept as the few cells that differ.

part proofs/template

import masks

import ./differences {
  count_differences, differ_at, differences_are_all_known, differences_at, other_differences,
}
import ./grid { Grid }
import ./kinds { Kind, Kinds, blank, kinds_combine }
import ./model/hashing { Point }
import ./model/layout { Layout }
import ./model/moves { landing, moves_onto }
import ./orientation { Orientation }
import ./proofs/cells { cell_at_position, position_of_cell }
import ./proofs/matches { Framed, match_is_move }
import ./transform { Transform }

// These are the most that a Change has room for. A layout is kept whole if its page is larger, or
// if one of its changes would need a later kind. The rules and a template may have any kinds.
const max_side = 32
const compact_kind_count = 64

// A cell of a layout that differs from its template: five bits each for x and y, then the kind.
pub type Change = distinct u16

fn Change.of(x: Size, y: Size, kind: Kind) -> Change {
  claim if x < max_side and y < max_side {
    result.x() == x and result.y() == y and result.kind() == kind
  }

  Change(x + (y << 5) + (Int(kind) << 10))
}

pub inline fn Change.x(self) -> Size { Int(self) & 31 }
pub inline fn Change.y(self) -> Size { (Int(self) >> 5) & 31 }
pub inline fn Change.kind(self) -> Kind { Kind(Int(self) >> 10) }

// A search's layouts are usually within this many changes of its start.
pub const group_size = 5
pub const max_changes = 6 * group_size

pub type Count = Int where 0 <= it <= max_changes
pub type Group = [Change; group_size]

// The cells in which a layout differs from a template. Any room that's left in the last group holds
// cells of the layout too, which aren't counted, so that every group takes the same steps to check.
pub data Changes { groups: [Group; 6], count: Count }

// Counts the groups that are kept for this many changes. Even a layout with none has one.
pub inline fn groups_for(count: Count) -> Size { max(count.ceil_div(group_size), 1) }

spec fn Change.cell(self, layout: Layout) -> Int {
  opaque

  @y() * layout.width + @x()
}

spec fn Change.is_in(self, layout: Layout) -> Bool {
  opaque

  layout.has_cell(@x(), @y()) and layout.at(@x(), @y()) == @kind()
}

spec fn numbered_change(groups: [Group], number: Int) -> Change {
  require 0 <= number < groups.size * group_size

  groups[number / group_size][number % group_size]
}

// Whether each change is a cell of the layout, and those that are counted are, in order, just the
// cells before `end` in which it differs from the page.
spec fn lists_changes(groups: [Group], count: Int, page: [Kind], layout: Layout, end: Int) -> Bool {
  0 <= count <= groups.size * group_size
    and (every group in groups {
      every change in group { change.is_in(layout) }
    })
    and (every number in 0..count {
      cell = numbered_change(groups, number).cell(layout)
      cell < end
        and differ_at(page, layout.cells, cell)
        and every earlier in 0..number { numbered_change(groups, earlier).cell(layout) < cell }
    })
    and every cell in 0..end {
      if differ_at(page, layout.cells, cell) {
        any number in 0..count { numbered_change(groups, number).cell(layout) == cell }
      }
    }
}

pub spec fn are_changes(groups: [Group], count: Int, page: [Kind], layout: Layout) -> Bool {
  opaque

  page.size == layout.cells.size and lists_changes(groups, count, page, layout, page.size)
}

pub type Template {
  // For each allowed turn, this has the page that the turn takes to the template.
  turned_pages: [TurnedPage; 8],
  pub readonly page: ProofOnly<Layout>,
}
  claim every turn: Orientation {
    turned = @turned_pages[Int(turn)]
    if @page.rules.turns.has(turn) {
      turned.is_turned(@page, turn.inverse())
    } else {
      turned.width == 0
    }
  }

type TurnedPage {
  cells: List<Kind> = [],
  width: u8 = 0,
  // The template's cell (x, y) is this page's cell `origin + x * across + y * down`.
  origin: u16 = 0,
  across: i8 = 0,
  down: i8 = 0,
}

// Only a small page can have a template.
pub fn is_small_page(width: Size, height: Size) -> Bool { width <= max_side and height <= max_side }

// Makes a template of these cells, which fill a page of the same size as the grid.
pub fn Template.new(grid: Grid, cells: [Kind]) -> Template {
  require is_small_page(grid.width, grid.height), cells.size == grid.cells.size
  require cells.all(kind => grid.rules.kinds.has(kind))

  claim result.page.rules == grid.rules

  spec page = Layout.of(grid.rules, grid.width, grid.height, cells)
  var turned_pages = [TurnedPage {}; 8]
  for done, turn in grid.rules.turns {
    invariant every other: Orientation {
      turned = turned_pages[Int(other)]
      if grid.rules.turns[..done].has(other) {
        turned.is_turned(page, other.inverse())
      } else {
        turned.width == 0
      }
    }

    turned_pages[Int(turn)] = TurnedPage(grid, cells, turn.inverse(), proof_only(page))
  }

  Template { turned_pages, page: proof_only(page) }
}

fn TurnedPage.new(
  grid: Grid,
  cells: [Kind],
  turn: Orientation,
  page: ProofOnly<Layout>,
) -> TurnedPage {
  proved require page.is_on_page(grid.rules, grid.width, grid.height), page.cells == cells

  claim result.is_turned(page, turn)

  (width, _) = turn.dimensions(grid.width, grid.height)
  (left, top) = turn.position(0, 0, grid.width, grid.height)
  (across, down) = turn.dimensions(1, width)
  var turned = TurnedPage {
    cells: List.filled(cells.size, blank),
    width: u8(width),
    origin: u16(top * width + left),
    across: i8(if turn.reverses_x { -across } else { across }),
    down: i8(if turn.reverses_y { -down } else { down }),
  }

  for y in 0..grid.height {
    for x, kind in cells.chunk(y, grid.width) {
      invariant turned.has_shape(page, turn) and turned.has_cells_before(x, y, page, turn)

      spec before = turned
      turned.cells[turned.origin + turned.distance(x, y)] = grid.rules.kinds.turned(kind, turn)
      proof cell_is_turned(turned, before, page, turn, x, y)
    }
  }

  turned
}

inline fn TurnedPage.distance(self, x: Int, y: Int) -> Int { x * @across + y * @down }

pub fn Template.width(self) -> Size {
  claim result == @page.width

  @turned_pages[0].width
}

pub fn Template.cells(self) -> [Kind] {
  claim result == @page.cells

  proof identity_keeps_page(self)
  @turned_pages[0].cells
}

pub fn Template.fits(self, grid: Grid) -> Bool {
  claim if result { @page.width == grid.width and @page.height == grid.height }

  proof identity_keeps_page(self)
  @turned_pages[0].fits(grid)
}

// Whether a layout is this template with these changes.
pub spec fn Template.describes(self, layout: Layout, groups: [Group], count: Int) -> Bool {
  layout.is_on_page(@page.rules, @page.width, @page.height)
    and are_changes(groups, count, @page.cells, layout)
}

inline fn TurnedPage.fits(self, grid: Grid) -> Bool {
  @width == grid.width and @cells.size == grid.cells.size
}

// Returns how a grid differs from a page of the same size, or none if it's in too many cells, or a
// Change has no room for one of their kinds.
pub simd fn changes_from(cells: [Kind], grid: Grid) -> Changes? {
  require cells.size == grid.cells.size

  claim if is_small_page(grid.width, grid.height) and result is some(changes) {
    are_changes(changes.groups, changes.count, cells, grid.layout)
  }

  var groups = [[try change_at(grid, 0); group_size]; 6], count = 0
  for block in 0..cells.size.ceil_div(64) {
    invariant if is_small_page(grid.width, grid.height) {
      lists_changes(groups, count, cells, grid.layout, block * 64)
    }

    at = block * 64
    var mask = differences_at(cells, grid.cells, at)
    spec var end = at
    while mask != 0 {
      invariant at <= end <= at + 64
      invariant every bit in 0..64 {
        has_bit(mask, bit) == (at + bit >= end and differ_at(cells, grid.cells, at + bit))
      }

      invariant if is_small_page(grid.width, grid.height) {
        lists_changes(groups, count, cells, grid.layout, end)
      }

      if count == max_changes { return none }
      cell = at + masks.first_set_bit(mask)
      change = try change_at(grid, u32(cell))
      spec before = groups
      if count % group_size == 0 { groups[count / group_size] = [change; group_size] }
      groups[count / group_size][count % group_size] = change

      proof if is_small_page(grid.width, grid.height) {
        change_is_listed(groups, before, count, cells, grid.layout, end, change)
      }

      count += 1
      mask = masks.clear_first_set_bit(mask)
      spec end = cell + 1
    }
  }

  Changes { groups, count }
}

inline fn change_at(grid: Grid, cell: u32) -> Change? {
  claim if is_small_page(grid.width, grid.height) and result is some(change) {
    change.is_in(grid.layout) and change.cell(grid.layout) == cell
  }

  kind = grid.cells[cell]
  if Int(kind) >= compact_kind_count { return none }

  proof position_of_cell(grid.layout, cell)
  Change.of(cell % u32(grid.width), cell / u32(grid.width), kind)
}

// Returns the cells of the layout that has these changes.
pub fn Template.changed(self, groups: [Group]) -> List<Kind> {
  claim every layout: Layout {
    every count in 0..=max_changes {
      if @describes(layout, groups, count) { result == layout.cells }
    }
  }

  var cells = copy @cells()
  for number in 0..groups.size * group_size {
    invariant has_changes(cells, @page, groups, number)

    change = groups[number / group_size][number % group_size]
    cells[change.y() * @width() + change.x()] = change.kind()
  }

  prove every layout: Layout {
    every count in 0..=max_changes {
      if @describes(layout, groups, count) { cells == layout.cells }
    }
  } by {
    changes_rebuild_layout(self, cells, groups, count, layout)
  }

  cells
}

// What each kind was before a turn.
pub type Unturned = [Kind; compact_kind_count]

pub spec fn is_unturned(unturned: Unturned, kinds: Kinds, turn: Orientation) -> Bool {
  opaque

  every kind in 0..min(compact_kind_count, kinds.count()) {
    unturned[kind] == kinds.turned(Kind(kind), turn.inverse())
  }
}

pub fn unturned_kinds(kinds: Kinds) -> [Unturned; 8] {
  claim every number, turn in Orientation.all { is_unturned(result[number], kinds, turn) }

  var out = [[blank; compact_kind_count]; 8]
  for number, turn in Orientation.all {
    var unturned = [blank; compact_kind_count]
    for kind in 0..min(compact_kind_count, kinds.count()) {
      unturned[kind] = kinds.turned(Kind(kind), turn.inverse())
    }

    out[number] = unturned
  }

  out
}

// Whether a transform takes the grid to the layout that has these changes, given that it takes the
// grid's frame to the layout's. It also says no if the two pages have different sizes, or if a
// change lies off the grid.
//
// Both frames are on their pages, so the shift only slides one list of cells along the other. If
// the grid has each change, and differs from the template in only that many cells, then all its
// other cells match too.
pub inline fn Template.confirms(
  self,
  grid: Grid,
  transform: Transform,
  groups: [Group],
  count: Count,
  unturned: Unturned,
) -> Bool {
  require -max_side <= transform.right <= max_side, -max_side <= transform.down <= max_side

  claim every stored: Framed {
    if result and @can_confirm(grid, transform, groups, count, unturned, stored) {
      moves_onto(transform, grid.layout, stored.layout)
    }
  }

  turned = @turned_pages[Int(transform.turn)]
  if not turned.fits(grid) { return false }

  slide = -turned.distance(transform.right, transform.down)
  origin = turned.origin + slide
  for done, group in groups {
    invariant every earlier in groups[..done] {
      every change in earlier { turned.finds(change, grid.cells, slide, unturned) }
    }

    var wrong: u8 = 0
    for checked, change in group {
      invariant wrong != 0
        or every earlier in 0..checked { turned.finds(group[earlier], grid.cells, slide, unturned) }

      found = grid.cells.get(origin + turned.distance(change.x(), change.y())) else return false
      wrong |= u8(found) ^ u8(unturned[Int(change.kind())])
    }

    if wrong != 0 { return false }
  }

  (ours, theirs) = (grid.cells[max(slide, 0)..], turned.cells[max(-slide, 0)..])
  overlap = min(ours.size, theirs.size)
  if count_differences(ours[..overlap], theirs[..overlap]) != count { return false }

  prove every stored: Framed {
    if @can_confirm(grid, transform, groups, count, unturned, stored) {
      moves_onto(transform, grid.layout, stored.layout)
    }
  } by {
    slid_page_is_move(self, grid.framed(), transform, groups, count, unturned, stored)
  }

  true
}

// What `confirms` relies on.
pub spec fn Template.can_confirm(
  self,
  grid: Grid,
  transform: Transform,
  groups: [Group],
  count: Int,
  unturned: Unturned,
  stored: Framed,
) -> Bool {
  grid.rules == @page.rules
    and @describes(stored.layout, groups, count)
    and is_unturned(unturned, grid.rules.kinds, transform.turn)
    and grid.framed().fits(stored, transform.turn)
    and grid.framed().is_shifted_to(stored.frame, transform)
}

// The groups after those that are counted can be dropped.
pub proof fn first_groups_suffice(
  groups: [Group],
  count: Int,
  page: [Kind],
  layout: Layout,
  kept: Int,
) {
  require are_changes(groups, count, page, layout),
    0 <= kept <= groups.size,
    count <= kept * group_size

  claim are_changes(groups[..kept], count, page, layout)

  prove every number in 0..count {
    numbered_change(groups[..kept], number) == numbered_change(groups, number)
  }
}
