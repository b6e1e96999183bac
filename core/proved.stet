// Laws about several calls. This file is only here for its proofs.

import ./basis { Basis }
import ./grid { Grid }
import ./kinds { Kind }
import ./model/format { change_spoils_checksum, header_bytes, is_archive, pages_bytes }
import ./model/hashing { one_fingerprint }
import ./model/moves { is_same_layout }
import ./proofs/equivalence { sameness_is_an_equivalence }
import ./proofs/frames { one_frame }
import ./rules { Rules }
import ./seen { Refusal, Seen }
import ./orientation { Orientation }

// Whatever edits and undos led to two grids, they agree if their rules and cells do.
pub proof fn only_cells_matter(a: Grid, b: Grid) {
  require a.rules == b.rules, a.width == b.width, a.height == b.height, a.cells == b.cells

  claim a.fingerprint() == b.fingerprint(), a.frame() == b.frame()

  one_frame(a.layout, a.frame(), b.frame())

  // Each grid has a fingerprint of the same layout, and there's only one.
  one_fingerprint(a.fingerprint(), b.fingerprint(), Basis(a.rules), a.layout, a.frame())
}

pub fn is_same_as_starting_fresh(grid: Grid) -> Bool {
  claim result

  fresh = Grid.of(grid.rules, grid.width, grid.height, grid.cells)
  proof only_cells_matter(grid, fresh)
  grid.fingerprint() == fresh.fingerprint() and grid.frame() == fresh.frame()
}

// Whether a grid is just as it was, and has the same layouts to go back to.
spec fn is_restored(grid: Grid, before: Grid) -> Bool {
  grid.cells == before.cells
    and grid.fingerprint() == before.fingerprint()
    and grid.frame() == before.frame()
    and grid.layouts() == before.layouts()
    and grid.forgotten_edits == before.forgotten_edits
}

pub fn set_then_undo(edit grid: Grid, x: Int, y: Int, kind: Kind) {
  require grid.has_cell(x, y), grid.rules.kinds.has(kind)

  claim is_restored(grid, old grid)

  spec before = grid
  grid.set(x, y, kind)
  grid.undo()
  proof only_cells_matter(grid, before)
}

// The same holds of any number of edits, whether or not the trail still has their states.
pub fn set_many_then_undo(edit grid: Grid, edits: [(Int, Int, Kind)]) {
  claim is_restored(grid, old grid)

  spec before = grid
  count = grid.edit_count()
  for (x, y, kind) in edits {
    invariant before.layouts().is_prefix_of(grid.layouts())

    grid.set(x, y, kind)
  }

  grid.undo_to(count)
  proof only_cells_matter(grid, before)
}

// A layout that was offered is still recognized, turned or moved, whatever has been added since.
// That holds even if it was a duplicate itself, and so wasn't kept.
pub fn is_still_recognized(edit seen: Seen, grid: Grid, others: [Grid], moved: Grid) -> Bool {
  claim result

  if moved.transform_to(grid) is none { return true }
  is_found_later(edit seen, grid, others, moved)
}

// So is the very same grid, and each allowed turn of it.
pub fn is_recognized_when_turned(
  edit seen: Seen,
  grid: Grid,
  others: [Grid],
  turn: Orientation,
) -> Bool {
  require grid.rules.turns.has(turn)

  claim result

  turned = grid.turned(turn)
  proof sameness_is_an_equivalence(grid.framed(), turned.framed(), grid.framed())
  is_found_later(edit seen, grid, others, turned)
}

fn is_found_later(edit seen: Seen, grid: Grid, others: [Grid], moved: Grid) -> Bool {
  claim if is_same_layout(moved.layout, grid.layout) { result }

  _id = match seen.add(grid) {
    :new(id) => id
    :duplicate(found) => found.id
  }

  spec kept = seen.framed(_id)
  proof sameness_is_an_equivalence(moved.framed(), grid.framed(), kept)
  for other in others {
    invariant seen.layouts().get(_id) == kept.layout

    seen.add(other)
  }

  seen.find(moved) is not none
}

// No two of a set's ids have the same layout, however the set was made.
pub proof fn ids_have_different_layouts(seen: Seen, first: Size, second: Size) {
  require first < seen.count(), second < seen.count(), first != second

  claim not is_same_layout(seen.layouts()[first], seen.layouts()[second])

  sameness_is_an_equivalence(seen.framed(first), seen.framed(second), seen.framed(first))
}

// A set that was saved and loaded gives back the same layouts under the same ids, recognizes just
// what it did, and saves the same bytes again.
pub fn survives_saving(seen: Seen, id: Int, grid: Grid) -> ProofOnly<Bool> {
  claim succeeds and result

  bytes = seen.save()
  prove is_archive(bytes, seen.rules, seen.layouts())
  loaded = Seen.load(seen.rules, bytes)
  (_ours, _theirs) = (seen.get(id), loaded.get(id))
  is_alike = (seen.find(grid) is none) == (loaded.find(grid) is none) and loaded.save() == bytes
  proof_only(is_alike and _ours?.layout == _theirs?.layout)
}

// Whatever rules a set was loaded under, a saved layout keeps its page and its id, and is
// recognized however it's turned or moved within those rules.
pub fn survives_widening(seen: Seen, rules: Rules, id: Int, moved: Grid) -> Bool {
  claim if succeeds { result }

  bytes = seen.save()
  prove is_archive(bytes, seen.rules, seen.layouts())
  loaded = Seen.load(rules, bytes)
  if loaded.count() != seen.count() { return false }
  original = seen.get(id) else return true
  remade = Grid.of(rules, original.width, original.height, original.cells)
  prove loaded.layouts()[id] == remade.layout
  if moved.transform_to(remade) is none { return true }
  found = loaded.find(moved) else return false
  proof sameness_is_an_equivalence(loaded.framed(found.id), moved.framed(), loaded.framed(id))
  proof sameness_is_an_equivalence(moved.framed(), loaded.framed(found.id), moved.framed())
  proof if found.id != id { ids_have_different_layouts(loaded, found.id, id) }
  found.id == id
}

// Any one changed byte is refused as damage, whatever the rules.
pub fn load_with_a_changed_byte(seen: Seen, rules: Rules, at: Size, byte: u8) -> Seen {
  claim fails Refusal.damaged

  var bytes = seen.save()
  if bytes[at] == byte { panic("the byte has to change") }
  proof change_spoils_checksum(
    header_bytes(seen.rules, seen.count()) + pages_bytes(seen.layouts(), 0),
    at,
    byte,
  )
  bytes[at] = byte
  Seen.load(rules, bytes)
}
