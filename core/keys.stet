// What each kind adds to the sums in each cell, which saves an edit its multiplication.
//
// A grid only gets keys if they'd fit in a cache, and once it has had enough edits to pay for them.

import ./kinds { Kind, blank }
import ./orientation { Cell }
import ./proofs/cells { index_of_position }
import ./residues { Lanes, Residue, add, minus, plus, subtract, zeros }
import ./rules { Rules }
import ./zobrist { Tables }

// These take 512 KB.
const max_residues = 1 << 16

type Stride = Int where 0 <= it <= 256 * 8

pub type Keys {
  // A key only has the lanes of the allowed turns. It's still read eight lanes at a time, and the
  // spare lanes get whatever follows it. Copies of a grid share this list.
  residues: Frozen<List<Residue>> = Frozen.of([]),
  // How far apart the keys of neighboring kinds and cells are. These are 0 if there can never be
  // any keys.
  kind_stride: Stride = 0,
  cell_stride: Stride = 0,
  edits_to_wait: Size = 0,
}

// Where the keys of a cell's old and new kinds start.
pub data Found { removed: Size, added: Size }

// Whether these are the keys that the tables give, or will be once they're made.
pub spec fn Keys.suit(self, tables: Tables) -> Bool {
  opaque

  if @residues.is_empty() and @edits_to_wait == 0 { return true }

  @kind_stride == tables.rules.turns.size
    and @cell_stride == tables.kind_count * @kind_stride
    and tables.width() * tables.height() * @cell_stride <= max_residues
    and (@residues.is_empty()
      or are_keys(@residues, tables, tables.width() * tables.height() * tables.kind_count))
}

// Whether a list starts with this many keys. They go by cell, and then by kind.
spec fn are_keys(residues: [Residue], tables: Tables, count: Int) -> Bool {
  lanes = tables.rules.turns.size
  lanes > 0 and count * lanes <= residues.size and every at in 0..count * lanes {
    residues[at] == numbered_key(tables, at / lanes, at % lanes)
  }
}

spec fn numbered_key(tables: Tables, number: Int, lane: Int) -> Residue {
  opaque

  require number >= 0

  (cell, kind) = (number / tables.kind_count, number % tables.kind_count)
  tables.key(lane, cell % tables.width(), cell / tables.width(), Kind(kind))
}

pub fn Keys.new(rules: Rules, tables: Tables) -> Keys {
  claim if tables.rules == rules { result.suit(tables) }

  (lanes, kinds) = (rules.turns.size, tables.kind_count)
  count = tables.width() * tables.height() * kinds
  if count * lanes > max_residues { return Keys {} }

  // Making a key takes about half the time that it saves an edit.
  Keys { kind_stride: lanes, cell_stride: kinds * lanes, edits_to_wait: count.ceil_div(2) }
}

pub spec fn Keys.are_awaited(self) -> Bool { @edits_to_wait > 0 }

// Counts an edit, and makes the keys when they're due.
internal fn Keys.count_edit(edit self, tables: Tables) {
  proved require @suit(tables)

  claim @suit(tables), (old self).are_awaited() or not @are_awaited()

  if @edits_to_wait == 0 { return }
  if @edits_to_wait == 1 { @residues = Frozen.of(@all_residues(tables)) }
  @edits_to_wait -= 1
}

simd fn Keys.all_residues(self, tables: Tables) -> List<Residue> {
  proved require @suit(tables), @edits_to_wait > 0

  claim are_keys(result, tables, tables.width() * tables.height() * tables.kind_count)
  claim result.size <= max_residues + 8

  (width, height, kinds) = (tables.width(), tables.height(), tables.kind_count)
  var out = List.filled(width * height * @cell_stride + 8, Residue(0)), number = 0
  for y in 0..height {
    for x in 0..width {
      for kind in 0..kinds {
        // A key's spare lanes only overwrite those that are still to be made.
        invariant number == (y * width + x) * kinds + kind and are_keys(out, tables, number)

        (at, key) = (number * @kind_stride, tables.updated(zeros, x, y, blank, Kind(kind)))
        spec before = out
        out[at..at + 8].copy_from(key)
        proof key_is_added(out, before, tables, key, x, y, Kind(kind), number)

        number += 1
      }
    }
  }

  out
}

// Finds the keys for a change to a cell, or returns none if there are no keys.
pub inline fn Keys.find(self, cell: Cell, from: Kind, to: Kind) -> Found? {
  claim if result is some(keys) { @has_found(keys, cell, from, to) }

  row = cell * @cell_stride
  found = Found { removed: row + Int(from) * @kind_stride, added: row + Int(to) * @kind_stride }
  if @has(found) { found } else { none }
}

pub spec fn Keys.has_found(self, found: Found, cell: Int, from: Kind, to: Kind) -> Bool {
  @has(found)
    and found.removed == cell * @cell_stride + Int(from) * @kind_stride
    and found.added == cell * @cell_stride + Int(to) * @kind_stride
}

pub inline fn Keys.has(self, found: Found) -> Bool {
  found.removed <= @residues.size - 8 and found.added <= @residues.size - 8
}

// Returns every sum after a change.
pub inline fn Keys.updated(self, sums: Lanes, found: Found) -> Lanes {
  require @has(found)

  claim every lane in 0..8 {
    result[lane]
      == plus(minus(@residues[found.added + lane], @residues[found.removed + lane]), sums[lane])
  }

  var removed = zeros, added = zeros
  for lane in 0..8 {
    (removed[lane], added[lane]) = (@residues[found.removed + lane], @residues[found.added + lane])
  }

  add(sums, subtract(added, removed))
}

// Keys change the sums just as the tables do.
pub proof fn keys_update(
  keys: Keys,
  tables: Tables,
  sums: Lanes,
  found: Found,
  x: Int,
  y: Int,
  from: Kind,
  to: Kind,
) {
  require keys.suit(tables), tables.has_key(x, y, from), tables.has_key(x, y, to)
  require keys.has_found(found, y * tables.width() + x, from, to)

  claim tables.is_update(keys.updated(sums, found), sums, x, y, from, to)

  prove every lane in 0..tables.rules.turns.size {
    keys.residues[found.removed + lane] == tables.key(lane, x, y, from)
      and keys.residues[found.added + lane] == tables.key(lane, x, y, to)
  } by {
    key_is_listed(keys, tables, x, y, from, lane)
    key_is_listed(keys, tables, x, y, to, lane)
  }
}

proof fn key_is_listed(keys: Keys, tables: Tables, x: Int, y: Int, kind: Kind, lane: Int) {
  spec at = (y * tables.width() + x) * keys.cell_stride + Int(kind) * keys.kind_stride + lane

  require keys.suit(tables),
    not keys.residues.is_empty(),
    tables.has_key(x, y, kind),
    0 <= lane < tables.rules.turns.size

  claim keys.residues.get(at) == tables.key(lane, x, y, kind)

  number = (y * tables.width() + x) * tables.kind_count + Int(kind)
  key_has_number(tables, x, y, kind, lane)
  index_of_position(
    lane,
    number,
    keys.kind_stride,
    tables.width() * tables.height() * tables.kind_count,
  )
}

proof fn key_has_number(tables: Tables, x: Int, y: Int, kind: Kind, lane: Int) {
  spec number = (y * tables.width() + x) * tables.kind_count + Int(kind)

  require tables.has_key(x, y, kind)

  claim 0 <= number < tables.width() * tables.height() * tables.kind_count
    and numbered_key(tables, number, lane) == tables.key(lane, x, y, kind)
}

proof fn key_is_added(
  after: [Residue],
  before: [Residue],
  tables: Tables,
  key: Lanes,
  x: Int,
  y: Int,
  kind: Kind,
  number: Int,
) {
  spec lanes = tables.rules.turns.size
  spec first = number * lanes

  require tables.has_key(x, y, kind),
    number == (y * tables.width() + x) * tables.kind_count + Int(kind)
  require are_keys(before, tables, number), tables.is_update(key, zeros, x, y, blank, kind)
  require first + 8 <= after.size, every at in 0..first { after[at] == before[at] }
  require every at in first..first + 8 { after[at] == key[at - first] }

  claim are_keys(after, tables, number + 1)

  prove every lane in 0..lanes { key[lane] == tables.key(lane, x, y, kind) }
  prove every at in first..first + lanes {
    after[at] == numbered_key(tables, at / lanes, at % lanes)
  } by {
    key_has_number(tables, x, y, kind, at - first)
  }
}
