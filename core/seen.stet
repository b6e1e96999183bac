// Remembers the layouts that a search has tried.

import ./grid { Grid, Transform }
import ./kinds { Kind }
import ./orientation { Orientation }
import ./pattern { Pattern, find_turn, is_turned }
import ./rules { Rules }
import ./zobrist { Fingerprint, Frame }

// A set that holds one layout from each class. A fingerprint only finds the candidates, and each is
// then compared cell by cell, so a collision costs time but never changes an answer.
pub type Seen {
  pub readonly rules: Rules,
  // The id of the latest layout with each fingerprint.
  latest: Map<u64, Size>,
  entries: List<Entry> = [],
  // The cells in each layout's frame, one layout after another.
  cells: List<Kind> = [],
}
  claim every _, id in @latest { id < @entries.size }
  claim every id, entry in @entries {
    if entry.earlier is some(earlier) { earlier < id }
  }

type Entry {
  first_cell: Size,
  frame: Frame,
  orientation: Orientation,
  // The id of an earlier layout whose fingerprint collides with this one's.
  earlier: Size?,
}

// Ids count from 0, in the order that layouts were added. The transform moves the grid that was
// looked up onto the layout with this id, as it was when it was added.
pub data Match { id: Size, transform: Transform }

// A new layout comes with its id.
pub type Sighting = new(Size) | duplicate(Match)

pub fn Seen.new(take rules: Rules) -> Seen { Seen { rules, latest: Map() } }

pub fn Seen.count(self) -> Size { @entries.size }

// Looks for a layout that's the same as the grid's.
pub fn Seen.find(self, grid: Grid) -> Match? {
  require grid.rules == @rules

  claim if result is some(found) { @is_confirmed(grid, found) }

  @find_under(grid.fingerprint(), grid)
}

// Remembers the grid's layout, unless it's the same as one that's already here.
pub fn Seen.add(edit self, grid: Grid) -> ignorable Sighting {
  require grid.rules == @rules

  claim if result is :duplicate(found) { (old self).is_confirmed(grid, found) }

  @add_under(grid.fingerprint(), grid)
}

fn Seen.find_under(self, fingerprint: Fingerprint, grid: Grid) -> Match? {
  claim terminates

  var id = try @latest.get(fingerprint.value)
  loop {
    decreases id

    entry = @entries[id]
    likely = fingerprint.orientation.then(entry.orientation.inverse())
    if find_turn(@rules, grid.pattern(), @pattern(id), likely) is some(turn) {
      return Match { id, transform: grid.transform_onto(entry.frame, turn) }
    }

    id = try entry.earlier
  }
}

fn Seen.add_under(edit self, fingerprint: Fingerprint, grid: Grid) -> Sighting {
  if @find_under(fingerprint, grid) is some(found) { return :duplicate(found) }

  id = @entries.size
  earlier = @latest.put(fingerprint.value, id)
  @entries.push(Entry {
    first_cell: @cells.size,
    frame: grid.frame(),
    orientation: fingerprint.orientation,
    earlier,
  })

  pattern = grid.pattern()
  for y in 0..pattern.height { @cells.extend(pattern.row(y)) }
  :new(id)
}

fn Seen.pattern(self, id: Size) -> Pattern {
  entry = @entries[id]
  Frame { width, height, .. } = entry.frame
  Pattern { cells: @cells[entry.first_cell..], stride: width, width, height }
}

// Whether an allowed turn takes every cell in the grid's frame to the same cell in the stored one.
spec fn Seen.is_confirmed(self, grid: Grid, found: Match) -> Bool {
  turn = found.transform.turn
  found.id < @count()
    and @rules.turns.has(turn)
    and is_turned(@rules.kinds, grid.pattern(), @pattern(found.id), turn)
}
