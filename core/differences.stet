// Finds the cells in which two lists differ, 64 at a time.

import masks

import ./kinds { Kind }

pub spec fn differ_at(a: [Kind], b: [Kind], cell: Int) -> Bool {
  0 <= cell < min(a.size, b.size) and a[cell] != b[cell]
}

// Counts the differences before `end`, apart from those that are known.
pub spec fn other_differences(a: [Kind], b: [Kind], end: Int, known: [Int]) -> Int {
  opaque

  range_list(0, end).count(cell => differ_at(a, b, cell) and not known.has(cell))
}

pub inline fn count_differences(a: [Kind], b: [Kind]) -> Int {
  require a.size == b.size

  claim result == other_differences(a, b, a.size, [])

  var count = 0, at: Size = 0
  while at + 64 < a.size {
    invariant count == other_differences(a, b, at, [])

    mask = masks.bitmask_x64(cell => a[at + cell] != b[at + cell])
    proof ones_count_differences(mask, a, b, at, 64)
    count += mask.count_ones()
    at += 64
  }

  last = differences_at(a, b, at)
  proof ones_count_differences(last, a, b, at, a.size - at)
  count + last.count_ones()
}

// Returns the first cell in which the lists differ, from `start` on, or else their size.
pub simd fn next_difference(a: [Kind], b: [Kind], start: Size) -> Size {
  require start <= a.size, a.size == b.size

  claim start <= result <= a.size, result == a.size or a[result] != b[result]
  claim every cell in start..result { a[cell] == b[cell] }

  for block in start / 64..a.size.ceil_div(64) {
    invariant every cell in start..block * 64 { not differ_at(a, b, cell) }

    from = max(start, block * 64)
    mask = differences_at(a, b, block * 64) >> (from - block * 64)
    if mask != 0 { return from + masks.first_set_bit(mask) }
  }

  a.size
}

// Returns a bit for each of the next 64 cells, or as many as are left, which is set if they differ.
internal inline fn differences_at(a: [Kind], b: [Kind], at: Size) -> u64 {
  require at < a.size, a.size == b.size
  proved require at % 64 == 0

  claim every bit in 0..64 { has_bit(result, bit) == differ_at(a, b, at + bit) }

  if a.size < 64 { return few_differences(a, b) }

  // The last block starts early, so that it can be read whole.
  start = min(at, a.size - 64)
  mask = masks.bitmask_x64(cell => a[start + cell] != b[start + cell])
  mask >> (at - start)
}

fn few_differences(a: [Kind], b: [Kind]) -> u64 {
  require a.size == b.size, a.size < 64

  claim every bit in 0..64 { has_bit(result, bit) == differ_at(a, b, bit) }

  var mask: u64 = 0
  for cell, kind in a { mask |= u64(kind != b[cell]) << cell }
  mask
}

proof fn ones_count_differences(mask: u64, a: [Kind], b: [Kind], at: Int, count: Int) {
  require at >= 0, 0 <= count <= 64
  require every bit in 0..64 {
    has_bit(mask, bit) == (bit < count and differ_at(a, b, at + bit))
  }

  decreases count

  claim other_differences(a, b, at + count, [])
    == other_differences(a, b, at, []) + mask.count_ones()

  ones_by_first_bit(mask)
  if count > 0 {
    ones_count_differences(mask >> 1, a, b, at + 1, count - 1)
    prove other_differences(a, b, at + 1, [])
      == other_differences(a, b, at, []) + Int(differ_at(a, b, at))
  }
}

proof fn ones_by_first_bit(mask: u64) {
  claim mask.count_ones() == Int(has_bit(mask, 0)) + (mask >> 1).count_ones()
  claim mask.count_ones() == 0 or has_bit(mask, mask.trailing_zeros())
}

// If as many differences are known as there are in all, then there are no others.
pub proof fn differences_are_all_known(a: [Kind], b: [Kind], known: [Int], cell: Int) {
  require are_differences(a, b, known), other_differences(a, b, a.size, []) == known.size

  claim if differ_at(a, b, cell) { known.has(cell) }

  known_differences_count(a, b, known)
  if differ_at(a, b, cell) { prove range_list(0, a.size)[cell] == cell }
}

pub spec fn are_differences(a: [Kind], b: [Kind], cells: [Int]) -> Bool {
  every number, cell in cells {
    differ_at(a, b, cell) and every earlier in 0..number { cells[earlier] != cell }
  }
}

proof fn known_differences_count(a: [Kind], b: [Kind], known: [Int]) {
  require are_differences(a, b, known)
  decreases known.size

  claim other_differences(a, b, a.size, known) + known.size == other_differences(a, b, a.size, [])

  if known.last() is some(last) {
    rest = known[..known.size - 1]
    known_differences_count(a, b, rest)
    count_differs_at(
      range_list(0, a.size),
      last,
      cell => differ_at(a, b, cell) and not known.has(cell),
      cell => differ_at(a, b, cell) and not rest.has(cell),
    )
  }
}
