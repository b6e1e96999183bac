// Checks that loading and merging stay quick when searches took turns on pages of different sizes,
// and that many sizes don't take much memory.
//
// The searches are shortened, unless the argument is "full", which needs an optimized build.

import tasks

import gridprint { Grid, Rules, Seen, Side }

import ./measuring { loaded, merged }
import ./plain_searches { Search, kinds_up_to, picture, rules_with }

const max_slowdown = 5.0

// The searches take turns, and offer this many layouts in each.
fn searched_in_turns(rules: Rules, sizes: [(Side, Side)], turns: Int, layouts: Int) -> Seen {
  var searches = sizes.map(((width, height)) => Search(rules, width, height)), seen = Seen(rules)
  for _ in 0..turns {
    for edit search in searches { search.offer(edit seen, layouts) }
  }

  seen
}

// A set, with its best times so far.
type Trial {
  seen: Seen,
  bytes: List<u8>,
  to_load: Duration = forever,
  to_merge: Duration = forever,
}

fn Trial.new(take seen: Seen) -> Trial { Trial { bytes: seen.save(), seen } }

fn Trial.run(edit self) {
  began = Clock.monotonic()
  restored = loaded(@seen.rules, @bytes)
  halfway = Clock.monotonic()
  var pool = Seen(copy @seen.rules)
  answers = pool.merge(@seen)
  @to_merge = min(@to_merge, Clock.monotonic() - halfway)
  @to_load = min(@to_load, halfway - began)

  if restored.save() != @bytes or pool.save() != @bytes { panic("a copy saves other bytes") }
  for id, answer in answers {
    if answer != :new(id) { panic("a merge gave a layout another id") }
  }
}

fn check_time(name: Str, apart: Duration, in_turn: Duration) {
  Console.print("  {name} takes {in_turn.ms()} ms, and {apart.ms()} ms for a page at a time")
  if in_turn.float_seconds() > max_slowdown * apart.float_seconds() {
    panic("pages that took turns are too slow")
  }
}

fn check_turns(kind_count: Int, sizes: [(Side, Side)], turns: Int, layouts: Int) {
  rules = rules_with(kind_count)
  var apart = Trial(searched_in_turns(rules, sizes, 1, turns * layouts))
  var in_turn = Trial(searched_in_turns(rules, sizes, turns, layouts))
  Console.print(
    "{kind_count} kinds, {sizes.size} sizes, {layouts} a turn: {in_turn.bytes.size} bytes"
  )

  // The tries alternate, so that a busy spell can't spoil all of one set's.
  for _ in 0..3 {
    apart.run()
    in_turn.run()
  }

  check_time("loading", apart.to_load, in_turn.to_load)
  check_time("merging", apart.to_merge, in_turn.to_merge)
}

fn check_thousand_sizes() {
  rules = Rules(kinds_up_to(254), [], :fixed)
  var seen = Seen(rules)
  for id in 0..1024 {
    var grid = Grid(rules, id % 32 + 1, id / 32 + 1)
    grid.set(0, 0, picture)
    seen.add(grid)
  }

  bytes = seen.save()
  if seen.count() != 1024 or bytes.size != 288_276 { panic("a thousand sizes saved other bytes") }
  for remade in [loaded(rules, bytes), merged(seen)] {
    if remade.save() != bytes { panic("a page didn't come back under its id") }
  }
}

fn main() {
  turns = if Env.args().first() == "full" { 333_333 } else { 3000 }
  for kind_count in [14, 254] {
    check_turns(kind_count, [(15, 15), (21, 21), (17, 25)], turns, 1)
  }

  tasks.isolated(limits: tasks.Limits { memory: 26_000_000 }, () => check_thousand_sizes())
}
