// Remembers the layouts that a search has tried.

import ./grid { Grid, Transform }
import ./index { Index }
import ./orientation { Orientation }
import ./rules { Rules }
import ./store { Store }
import ./zobrist { Fingerprint }

// A set that holds one layout from each class. A fingerprint only finds the candidates, and each is
// then compared cell by cell, so a collision costs time but never changes an answer.
pub type Seen { pub readonly rules: Rules, index: Index = Index(), store: Store }

// Ids count from 0, in the order that layouts were added. The transform moves the grid that was
// looked up onto the layout with this id, as it was when it was added.
pub data Match { id: Size, transform: Transform }

// A new layout comes with its id.
pub type Sighting = new(Size) | duplicate(Match)

pub fn Seen.new(take rules: Rules) -> Seen { Seen { store: Store(rules), rules } }

pub fn Seen.count(self) -> Size { @store.count() }

// Looks for a layout that's the same as the grid's.
pub simd fn Seen.find(self, grid: Grid) -> Match? {
  require @rules.is_same_as(grid.rules)

  tested claim if result is some(found) { @is_confirmed(grid, found) }

  @find_under(grid.fingerprint(), grid)
}

// Remembers the grid's layout, unless it's the same as one that's already here.
pub simd fn Seen.add(edit self, grid: Grid) -> ignorable Sighting {
  require @rules.is_same_as(grid.rules)

  tested claim if result is :duplicate(found) { (old self).is_confirmed(grid, found) }

  @add_under(grid.fingerprint(), grid)
}

inline fn Seen.find_under(self, fingerprint: Fingerprint, grid: Grid) -> Match? {
  @index.find(fingerprint.value, id => {
    Match { id, transform: try @store.transform_to(id, grid, fingerprint) }
  })
}

inline fn Seen.add_under(edit self, fingerprint: Fingerprint, grid: Grid) -> Sighting {
  if @find_under(fingerprint, grid) is some(found) { return :duplicate(found) }

  id = @count()
  @index.add(fingerprint.value)
  @store.add(grid, fingerprint)
  :new(id)
}

spec fn Seen.is_confirmed(self, grid: Grid, found: Match) -> Bool {
  @store.is_confirmed(found.id, grid, found.transform.turn)
}
