// Guesses a layout's id without the large index, whose every read is a cache miss.
//
// A search that meets one old layout usually goes on to meet those that were added around the same
// time. So this small table is filled a block of ids at a time, much as a processor's cache is. A
// guess is confirmed like any other candidate, so a wrong one only costs time.

import ./store { Store }

// The table takes 256 KB. A set that has fewer layouts than this doesn't need it.
const table_size = 1 << 16

const block_size = 128

pub type Neighbors {
  // A check's last bits choose a slot, which holds the id xor the whole check. So with any other
  // check, a slot almost always gives an id that's too large to exist.
  slots: List<u32> = [],
  size: Size,
  latest_found: Size = 0,
}

pub fn Neighbors.new(size: Size = table_size) -> Neighbors {
  require size.is_power_of_two()

  Neighbors { size }
}

pub inline fn Neighbors.guess(self, check: u32, store: Store) -> Size? {
  id = Size((try @slots.get(@slot_of(check))) ^ check)
  if id < store.count() { id } else { none }
}

// Records a layout that has just been added.
pub inline fn Neighbors.note_added(edit self, id: Size, check: u32) {
  if id < @size { return }
  if id == @size { @slots = List.filled(@size, u32(0)) }
  @put(id, check)
}

// Records a layout that had to be found through the index.
pub fn Neighbors.note_found(edit self, id: Size, store: Store) {
  // A search that jumps all over the set would never use the rest of a block.
  is_near = (id - replace(edit @latest_found, id)).abs() < @size
  if @slots.is_empty() or not is_near { return }

  first = id - id % block_size
  for other in first..min(first + block_size, store.count()) { @put(other, store.check(other)) }
}

inline fn Neighbors.slot_of(self, check: u32) -> Int { Int(check) & (@size - 1) }

inline fn Neighbors.put(edit self, id: Size, check: u32) {
  @slots[@slot_of(check)] = u32.wrap(id) ^ check
}
