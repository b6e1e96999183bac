// Checks that kinds which no layout uses add little to a set's memory.
//
// The search is shortened, unless the argument is "full", which needs an optimized build.

import gridprint { Seen }

import ./helpers/four_edits { four_edit_set }
import ./helpers/kinds { magazine_rules }
import ./helpers/measuring { loaded, memory_of, show_size }

fn check_memory(name: Str, make: concurrent fn(Int) -> Seen) {
  usual = memory_of(() => make(14))
  show_size("{name} with 14 kinds", usual)
  for kind_count in [65, 256] {
    memory = memory_of(() => make(kind_count))
    show_size("{name} with {kind_count} kinds", memory)
    if memory > usual * 3 / 2 { panic("unused kinds add over half to a set's memory") }
  }
}

fn main() {
  count = if Env.args().first() == "full" { 1_000_000 } else { 30_000 }
  original = four_edit_set(magazine_rules(), 21, count)
  bytes = original.save()
  check_memory(
    "the loaded set",
    kind_count => loaded(magazine_rules(kind_count: kind_count), bytes),
  )
  check_memory(
    "the searched set",
    kind_count => four_edit_set(magazine_rules(kind_count: kind_count), 21, count),
  )
  for kind_count in [65, 256] {
    seen = loaded(magazine_rules(kind_count: kind_count), bytes)
    for id in 0..original.count() by 97 {
      if seen.get(id)?.cells != original.get(id)?.cells { panic("another layout came back") }
    }
  }
}
