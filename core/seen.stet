// Remembers the layouts that a search has tried.

import ./grid { Grid, Transform }
import ./index { Index }
import ./kinds { Kind }
import ./orientation { Orientation }
import ./pattern { Pattern, find_turn, is_turned }
import ./rules { Rules }
import ./zobrist { Fingerprint, Frame }

// A set that holds one layout from each class. A fingerprint only finds the candidates, and each is
// then compared cell by cell, so a collision costs time but never changes an answer.
pub type Seen {
  pub readonly rules: Rules,
  index: Index = Index(),
  entries: List<Entry> = [],
  // The cells in each layout's frame, one layout after another.
  cells: List<Kind> = [],
}

type Entry {
  first_cell: Size,
  frame: Frame,
  orientation: Orientation,
  // The fingerprint's last bits, which the index doesn't have.
  check: u32,
}

// Ids count from 0, in the order that layouts were added. The transform moves the grid that was
// looked up onto the layout with this id, as it was when it was added.
pub data Match { id: Size, transform: Transform }

// A new layout comes with its id.
pub type Sighting = new(Size) | duplicate(Match)

pub fn Seen.new(take rules: Rules) -> Seen { Seen { rules } }

pub fn Seen.count(self) -> Size { @entries.size }

// Looks for a layout that's the same as the grid's.
pub fn Seen.find(self, grid: Grid) -> Match? {
  require @rules.is_same_as(grid.rules)

  tested claim if result is some(found) { @is_confirmed(grid, found) }

  @find_under(grid.fingerprint(), grid)
}

// Remembers the grid's layout, unless it's the same as one that's already here.
pub fn Seen.add(edit self, grid: Grid) -> ignorable Sighting {
  require @rules.is_same_as(grid.rules)

  tested claim if result is :duplicate(found) { (old self).is_confirmed(grid, found) }

  @add_under(grid.fingerprint(), grid)
}

simd fn Seen.find_under(self, fingerprint: Fingerprint, grid: Grid) -> Match? {
  @index.find(fingerprint.value, id => {
    entry = @entries[id]
    if entry.check != u32.wrap(fingerprint.value) { return none }

    likely = fingerprint.orientation.then(entry.orientation.inverse())
    turn = try find_turn(@rules, grid.pattern(), @pattern(id), likely)
    Match { id, transform: grid.transform_onto(entry.frame, turn) }
  })
}

fn Seen.add_under(edit self, fingerprint: Fingerprint, grid: Grid) -> Sighting {
  if @find_under(fingerprint, grid) is some(found) { return :duplicate(found) }

  id = @entries.size
  @index.add(fingerprint.value)
  @entries.push(Entry {
    first_cell: @cells.size,
    frame: grid.frame(),
    orientation: fingerprint.orientation,
    check: u32.wrap(fingerprint.value),
  })

  pattern = grid.pattern()
  for y in 0..pattern.height { @cells.extend(pattern.row(y)) }
  :new(id)
}

fn Seen.pattern(self, id: Size) -> Pattern {
  entry = @entries[id]
  Frame { width, height, .. } = entry.frame
  Pattern { cells: @cells[entry.first_cell..], stride: width, width, height }
}

// Whether an allowed turn takes every cell in the grid's frame to the same cell in the stored one.
spec fn Seen.is_confirmed(self, grid: Grid, found: Match) -> Bool {
  turn = found.transform.turn
  found.id < @count()
    and @rules.turns.has(turn)
    and is_turned(@rules.kinds, grid.pattern(), @pattern(found.id), turn)
}
