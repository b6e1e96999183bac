// Keeps layouts by id, and compares grids with them cell by cell.
//
// A search's layouts mostly differ from its start in a few cells. So the store makes a template of
// that start, and keeps just those cells. Which templates it makes affects only time and space.

import ./grid { Grid, Transform }
import ./kinds { Kind }
import ./orientation { Orientation }
import ./pattern { Pattern, find_turn, is_turned }
import ./rules { Rules }
import ./template {
  Change, Changes, Group, Template, Unturned, can_have_template, changes_from, group_size,
  unturned_kinds,
}
import ./zobrist { Fingerprint, Frame }

// A template takes the space of up to eight pages, so at most one is made for this many layouts.
const layouts_per_template = 32

// Entries are kept in runs of this many, so that growing never copies them all or leaves much spare
// room. So few templates are made during a run that a byte can tell them apart.
const run_size = 4096

pub type Store {
  runs: List<Run> = [],
  pub readonly count: Size = 0,
  templates: List<Template> = [],
  // The changes of each layout that has more than one group of them.
  spilled: List<Group> = [],
  // The layouts that were near no template, and the cells in their frames, one after another.
  wholes: List<Whole> = [],
  whole_cells: List<Kind> = [],
  // The page of the latest of those. If the next one is near it, a new search has probably begun.
  latest_page: List<Kind> = [],
  // No template is made before this id.
  next_template_id: Size = layouts_per_template,
  unturned: [Unturned; 8],
}

// An entry's `template` counts from its run's first.
type Run { entries: List<Entry> = [], first_template: Size }

// This takes 20 bytes. If the changes don't fit here, `group` has their position in `spilled`, and
// for a whole layout it has a position in `wholes`.
type Entry {
  group: [Group; 1],
  // The fingerprint's last bits.
  check: u32,
  // The number of changes, or `kept_whole`, above three bits for the fingerprint's orientation.
  count_and_orientation: u8,
  template: u8 = 0,
  x: u8 = 0,
  y: u8 = 0,
  width: u8 = 0,
  height: u8 = 0,
}

const kept_whole = 31

type Whole { first_cell: Size, frame: Frame }

fn Entry.new(group: Group, count: Size, fingerprint: Fingerprint) -> Entry {
  count_and_orientation = u8(count * 8 + Int(fingerprint.orientation))
  Entry { group: [group], check: check_of(fingerprint), count_and_orientation }
}

pub fn check_of(fingerprint: Fingerprint) -> u32 { u32.wrap(fingerprint.value) }

inline fn Entry.count(self) -> Size { @count_and_orientation >> 3 }
inline fn Entry.orientation(self) -> Orientation { Orientation.all[@count_and_orientation & 7] }
inline fn Entry.frame(self) -> Frame { Frame { x: @x, y: @y, width: @width, height: @height } }

inline fn Entry.position(self) -> Size {
  var position = 0
  for part in 0..4 { position += Int(@group[0][part]) << (16 * part) }
  position
}

fn holding(position: Size) -> Group {
  var group = [Change(0); group_size]
  for part in 0..4 { group[part] = Change(u16.wrap(position >> (16 * part))) }
  group
}

pub fn Store.new(rules: Rules) -> Store { Store { unturned: unturned_kinds(rules.kinds) } }

inline fn Store.entry(self, id: Size) -> read Entry { @runs[id / run_size].entries[id % run_size] }

pub fn Store.check(self, id: Size) -> u32 { @entry(id).check }

// Keeps the grid's layout under the next id.
pub fn Store.add(edit self, grid: Grid, fingerprint: Fingerprint) {
  if @count % run_size == 0 {
    @runs.push(Run { first_template: max(@templates.size - 1, 0) })
    if @count > 0 { @runs[@count / run_size].entries.reserve_exact(run_size) }
  }

  entry = if @describe(grid) is some(changes) {
    @keep_changes(grid, fingerprint, changes)
  } else {
    @keep_whole(grid, fingerprint)
  }

  @runs[@count / run_size].entries.push(entry)
  @count += 1
}

inline fn Store.keep_changes(
  edit self,
  grid: Grid,
  fingerprint: Fingerprint,
  changes: Changes,
) -> Entry {
  var group = changes.groups[0]
  if changes.count > group_size {
    group = holding(@spilled.size)
    @spilled.extend(changes.groups[..changes.count.ceil_div(group_size)])
  }

  Frame { x, y, width, height } = grid.frame()
  Entry {
    ..Entry(group, changes.count, fingerprint),
    template: u8(@templates.size - 1 - @runs[@count / run_size].first_template),
    x: u8(x),
    y: u8(y),
    width: u8(width),
    height: u8(height),
  }
}

fn Store.keep_whole(edit self, grid: Grid, fingerprint: Fingerprint) -> Entry {
  @wholes.push(Whole { first_cell: @whole_cells.size, frame: grid.frame() })
  pattern = grid.pattern()
  for y in 0..pattern.height { @whole_cells.extend(pattern.row(y)) }
  Entry(holding(@wholes.size - 1), kept_whole, fingerprint)
}

// Returns how a grid differs from the latest template, which this may have just made.
inline fn Store.describe(edit self, grid: Grid) -> Changes? {
  if not can_have_template(grid) { return none }

  changes = @changes_from_latest(grid)
  is_compact = changes is some(few) and few.count <= group_size
  if is_compact or @count < @next_template_id { return changes }

  start =
    (if changes is none { @new_start(grid) } else { @earlier_start(grid) }) else return changes
  @templates.push(Template(grid, start))
  @next_template_id = @count + layouts_per_template
  @changes_from_latest(grid)
}

inline fn Store.changes_from_latest(self, grid: Grid) -> Changes? {
  latest = try @templates.last()
  if latest.fits(grid) { changes_from(latest.cells(), grid) } else { none }
}

// Returns the grid's own cells, if it seems to be in a search that has no template yet.
fn Store.new_start(edit self, grid: Grid) -> List<Kind>? {
  if @latest_page.size == grid.cells.size and changes_from(@latest_page, grid) is not none {
    return copy grid.cells
  }

  @latest_page.clear()
  @latest_page.extend(grid.cells)
  none
}

// The latest template may have been made deep in the search. Where the grid differs from it without
// a recent edit, the search has backtracked since. This returns the page that it went back to.
fn Store.earlier_start(edit self, grid: Grid) -> List<Kind>? {
  @next_template_id = @count + layouts_per_template
  latest = @templates[@templates.size - 1].cells()
  var cells = copy grid.cells
  for cell in grid.recently_edited_cells() { cells[cell] = latest[cell] }
  if cells == latest { none } else { cells }
}

// Returns an allowed way to move the grid's layout onto a stored one, if there is one. The grid
// must have the store's rules.
pub simd fn Store.transform_to(self, id: Size, grid: Grid, fingerprint: Fingerprint) -> Transform? {
  entry = @entry(id)
  if entry.check != check_of(fingerprint) { return none }

  (likely, frame) = (fingerprint.orientation.then_undo(entry.orientation()), grid.frame())
  if entry.count() != kept_whole
      and can_have_template(grid)
      and likely.dimensions(frame.width, frame.height) == (Int(entry.width), Int(entry.height)) {
    transform = grid.transform_onto(entry.frame(), likely)
    unturned = @unturned[Int(likely)]
    if @template(id).confirms(grid, transform, @groups(id), entry.count(), unturned) {
      return transform
    }
  }

  @transform_by_any_turn(id, grid, likely)
}

inline fn Store.template(self, id: Size) -> read Template {
  @templates[@runs[id / run_size].first_template + @entry(id).template]
}

inline fn Store.groups(self, id: Size) -> [Group] {
  count = @entry(id).count()
  if count <= group_size { return @entry(id).group[..] }
  @spilled[@entry(id).position()..][..count.ceil_div(group_size)]
}

fn Store.transform_by_any_turn(self, id: Size, grid: Grid, likely: Orientation) -> Transform? {
  @with_layout(id, (frame, pattern) => {
    find_turn(grid.rules, grid.pattern(), pattern, likely)
      .map(turn => grid.transform_onto(frame, turn))
  })
}

// Calls a function with a stored layout's frame and the cells in it.
fn Store.with_layout<T: Owned>(self, id: Size, use: fn(Frame, Pattern) -> T) -> T {
  entry = @entry(id)
  if entry.count() == kept_whole {
    Whole { first_cell, frame } = @wholes[entry.position()]
    (width, height) = (frame.width, frame.height)
    return use(frame, Pattern { cells: @whole_cells[first_cell..], stride: width, width, height })
  }

  cells = @template(id).changed(@groups(id))
  use(entry.frame(), Pattern.within(cells, @template(id).width(), entry.frame()))
}

// Whether an allowed turn takes every cell in the grid's frame to the same cell in a stored one.
pub spec fn Store.is_confirmed(self, id: Size, grid: Grid, turn: Orientation) -> Bool {
  id < @count
    and grid.rules.turns.has(turn)
    and @with_layout(id, (_, pattern) => is_turned(grid.rules.kinds, grid.pattern(), pattern, turn))
}
