// Checks the archives of the magazine benchmark's searches, and prints their sizes and times.
//
// The searches are shortened, unless the argument is "full", which needs an optimized build. Each
// measurement of memory ends with a task being stopped, which is logged.

import crc

import gridprint { Rules, Seen }

import ../bench/magazine { Format, Source, formats, grids_per_size, run_search }
import ./helpers/measuring { loaded, memory_of, merged, show_size }

// Returns the archive that the same layouts have under rules with no turns or shifts.
fn without_moves(bytes: [u8]) -> List<u8> {
  var out = copy bytes[..bytes.size - 4]
  out[10..12].copy_from([1, 0])
  out.put_le32(crc.crc32(0, out))
  out
}

fn timed<T>(name: Str, work: fn() -> T) -> T {
  began = Clock.monotonic()
  done = work()
  Console.print("  {name} takes {(Clock.monotonic() - began).ms()} ms")
  done
}

fn check_copy(name: Str, original: Seen, memory: Int, make: concurrent fn() -> Seen) {
  seen = timed("making the {name} set", make)
  if seen.save() != original.save() { panic("a copy saves other bytes") }
  for id in 0..seen.count() by 97 {
    grid = original.get(id) else panic("an id is missing")
    if seen.get(id)?.cells != grid.cells { panic("a copy gave another layout back") }
    if seen.find(grid)?.id != id { panic("a copy didn't recognize a layout") }
  }

  copy_memory = memory_of(make)
  show_size("the {name} set", copy_memory)
  if copy_memory > 2 * memory { panic("a copy takes over twice the memory") }
}

fn check_search(format: Format, source: Source, grids: Int) {
  seen = run_search(format, source, grids).seen
  Console.print("{format.width} by {format.height}, {source}: {seen.count()} layouts")
  memory = memory_of(() => run_search(format, source, grids).seen)
  show_size("the set", memory)
  bytes = timed("saving", () => seen.save())
  show_size("the archive", bytes.size)
  if bytes.size > memory { panic("the archive is larger than the set") }
  check_copy("loaded", seen, memory, () => loaded(format.rules, bytes))
  narrow_bytes = without_moves(bytes)
  check_copy("widened", seen, memory, () => loaded(format.rules, narrow_bytes))
  check_copy("merged", seen, memory, () => merged(seen))
}

fn main() {
  grids = if Env.args().first() == "full" { grids_per_size } else { 10 }
  for format in formats() {
    for source in Source.all { check_search(format, source, grids) }
  }
}
