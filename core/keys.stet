// What each kind adds to the sums in each cell, which saves an edit its multiplication.
//
// A grid only gets keys if they'd fit in a cache, and once it has had enough edits to pay for them.

import ./kinds { Kind, blank }
import ./orientation { Cell, Side }
import ./residues { Lanes, Residue, add, subtract, zeros }
import ./rules { Rules }
import ./zobrist { Tables }

// These take 512 KB.
const max_residues = 1 << 16

type Stride = Int where 0 <= it <= 256 * 8

pub type Keys {
  // A key only has the lanes of the allowed turns. It's still read eight lanes at a time, and the
  // spare lanes get whatever follows it. Copies of a grid share this list.
  residues: Frozen<List<Residue>> = Frozen.of([]),
  // How far apart the keys of neighboring kinds and cells are. These are 0 if there can never be
  // any keys.
  kind_stride: Stride = 0,
  cell_stride: Stride = 0,
  edits_to_wait: Size = 0,
}

// Where the keys of a cell's old and new kinds start.
pub data Found { removed: Size, added: Size }

pub fn Keys.new(rules: Rules, width: Side, height: Side) -> Keys {
  (lanes, kinds) = (rules.turns.size, rules.kinds.count())
  count = width * height * kinds
  if count * lanes > max_residues { return Keys {} }

  // Making a key takes about half the time that it saves an edit.
  Keys { kind_stride: lanes, cell_stride: kinds * lanes, edits_to_wait: count.ceil_div(2) }
}

// Counts an edit, and makes the keys when they're due.
pub fn Keys.count_edit(edit self, tables: Tables) {
  if @edits_to_wait == 0 { return }
  @edits_to_wait -= 1
  if @edits_to_wait == 0 { @residues = Frozen.of(@all_residues(tables)) }
}

simd fn Keys.all_residues(self, tables: Tables) -> List<Residue> {
  (width, height) = (tables.width(), tables.height())
  var out = List.filled(width * height * @cell_stride + 8, Residue(0)), at = 0
  for y in 0..height {
    for x in 0..width {
      for kind in 0..tables.kind_count {
        out[at..at + 8].copy_from(tables.updated(zeros, x, y, blank, Kind(kind)))
        at += @kind_stride
      }
    }
  }

  out
}

// Finds the keys for a change to a cell, or returns none if there are no keys.
pub inline fn Keys.find(self, cell: Cell, from: Kind, to: Kind) -> Found? {
  row = cell * @cell_stride
  found = Found { removed: row + Int(from) * @kind_stride, added: row + Int(to) * @kind_stride }
  if @has(found) { found } else { none }
}

pub inline fn Keys.has(self, found: Found) -> Bool {
  found.removed <= @residues.size - 8 and found.added <= @residues.size - 8
}

// Returns every sum after a change.
pub inline fn Keys.updated(self, sums: Lanes, found: Found) -> Lanes {
  require @has(found)

  var removed = zeros, added = zeros
  for lane in 0..8 {
    (removed[lane], added[lane]) = (@residues[found.removed + lane], @residues[found.added + lane])
  }

  add(sums, subtract(added, removed))
}
