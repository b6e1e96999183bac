// What the scripts that measure sets share.

import tasks

import gridprint { Rules, Seen }

const memory_limit = 256 << 20
const ballast_size = 1 << 16

type Tally { bytes: Int = 0 }

fn Tally.add(edit self, bytes: Int) { @bytes += bytes }
fn Tally.total(self) -> Int { @bytes }

shared port Ballast = Tally { add, total }

// Returns the memory that a set holds, by seeing how much more can be taken under a limit.
pub fn memory_of(make: concurrent fn() -> Seen) -> Int {
  with Ballast = Tally {} {
    _ = tasks.isolated(limits: tasks.Limits { memory: memory_limit }, () => {
      seen = make()
      var ballast = List<List<u8>>()
      for _ in 0..memory_limit / ballast_size {
        ballast.push(List.filled(ballast_size, u8(0)))
        Ballast.add(ballast_size)
      }

      seen.count() + ballast.size
    }) catch tasks.StopReport { reason: :memory, .. } {
      return memory_limit - Ballast.total()
    }
  }

  panic("the measurement wasn't stopped by its limit")
}

pub fn loaded(rules: Rules, bytes: [u8]) -> Seen {
  Seen.load(rules, bytes) catch _ { panic("a saved set was refused") }
}

pub fn merged(other: Seen) -> Seen {
  var seen = Seen(other.rules)
  seen.merge(other) catch _ { panic("a set with the same rules was refused") }
  seen
}

pub fn show_size(name: Str, bytes: Int) {
  Console.print("  {name} takes {(F64(bytes) / 1e6).to_fixed(1)} MB")
}
