// A set whose every answer is checked against a map of fingerprints. That's quick enough for long
// searches, where the plain version isn't.

import gridprint { Grid, Rules, Seen, Sighting }

pub type CheckedSet { pub readonly seen: Seen, pub readonly ids: Map<u64, Int> = Map() }

pub fn CheckedSet.new(rules: Rules) -> CheckedSet { CheckedSet { seen: Seen(rules) } }

pub fn CheckedSet.add(edit self, grid: Grid) -> ignorable Sighting {
  known = @ids.size
  id = @ids.get_or_insert(grid.fingerprint().value, known)
  answer = @seen.add(grid)
  is_right = match answer {
    :new(new_id) => id == known and new_id == id
    :duplicate(found) => id < known and found.id == id
  }

  if not is_right { panic("the set disagrees with a map of fingerprints") }
  answer
}
