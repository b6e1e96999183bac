// Checks that loading and merging stay quick when searches took turns on pages of different sizes,
// and that many sizes don't take much memory.
//
// The searches are shortened, unless the argument is "full", which needs an optimized build.

import random
import tasks

import gridprint { Grid, Kind, Rules, Seen, Side }

import ./helpers/four_edits { FourEditSearch }
import ./helpers/kinds { magazine_rules, picture_kind }
import ./helpers/measuring { loaded, merged }

const max_slowdown = 5.0

// The searches take turns, and offer this many layouts in each.
fn searched_in_turns(rules: Rules, sizes: [(Side, Side)], turns: Int, layouts: Int) -> Seen {
  var searches = sizes.map(((width, height)) => FourEditSearch(rules, width, height))
  var seen = Seen(rules)
  for _ in 0..turns {
    for edit search in searches { search.offer(edit seen, layouts) }
  }

  seen
}

// A set, with its best times so far.
type Trial {
  seen: Seen,
  bytes: List<u8>,
  to_load: Duration = forever,
  to_merge: Duration = forever,
}

fn Trial.new(take seen: Seen) -> Trial { Trial { bytes: seen.save(), seen } }

fn Trial.run(edit self) {
  began = Clock.monotonic()
  restored = loaded(@seen.rules, @bytes)
  halfway = Clock.monotonic()
  var pool = Seen(copy @seen.rules)
  answers = pool.merge(@seen)
  @to_merge = min(@to_merge, Clock.monotonic() - halfway)
  @to_load = min(@to_load, halfway - began)

  if restored.save() != @bytes or pool.save() != @bytes { panic("a copy saves other bytes") }
  for id, answer in answers {
    if answer != :new(id) { panic("a merge gave a layout another id") }
  }
}

fn check_time(name: Str, apart: Duration, in_turn: Duration) {
  Console.print("  {name} takes {in_turn.ms()} ms, and {apart.ms()} ms for a page at a time")
  if in_turn.float_seconds() > max_slowdown * apart.float_seconds() {
    panic("pages that took turns are too slow")
  }
}

fn check_turns(kind_count: Int, sizes: [(Side, Side)], turns: Int, layouts: Int) {
  rules = magazine_rules(kind_count: kind_count)
  var apart = Trial(searched_in_turns(rules, sizes, 1, turns * layouts))
  var in_turn = Trial(searched_in_turns(rules, sizes, turns, layouts))
  Console.print(
    "{kind_count} kinds, {sizes.size} sizes, {layouts} a turn: {in_turn.bytes.size} bytes"
  )

  // The tries alternate, so that a busy spell can't spoil all of one set's.
  for _ in 0..3 {
    apart.run()
    in_turn.run()
  }

  check_time("loading", apart.to_load, in_turn.to_load)
  check_time("merging", apart.to_merge, in_turn.to_merge)
}

// However many sizes there are, and however long their turns, the order mustn't cost much more.
fn check_random_turns(edit rng: random.Rng, size_count: Int) {
  var sizes = List<(Side, Side)>()
  while sizes.size < size_count { sizes.push_unique((rng.between(8, 40), rng.between(6, 40))) }
  layouts = rng.between(1, 3)
  check_turns(rng.between(14, 256), sizes, 6000 / (size_count * layouts), layouts)
}

// Each round has a page of every size, with another kind in its first cell.
fn check_thousand_sizes(rounds: Int) {
  rules = magazine_rules([], :fixed, kind_count: 254)
  var seen = Seen(rules)
  for id in 0..1024 * rounds {
    var grid = Grid(rules, id % 32 + 1, id / 32 % 32 + 1)
    grid.set(0, 0, Kind(Int(picture_kind) + id / 1024))
    seen.add(grid)
  }

  bytes = seen.save()
  if seen.count() != 1024 * rounds or (rounds == 1 and bytes.size != 288_276) {
    panic("a thousand sizes saved other bytes")
  }

  for remade in [loaded(rules, bytes), merged(seen)] {
    if remade.save() != bytes { panic("a page didn't come back under its id") }
  }
}

fn main() {
  turns = if Env.args().first() == "full" { 333_333 } else { 3000 }
  for kind_count in [14, 254] {
    check_turns(kind_count, [(15, 15), (21, 21), (17, 25)], turns, 1)
  }

  var rng = random.new(0)
  for size_count in [2, 9, 40, 150] { check_random_turns(edit rng, size_count) }
  for rounds in [1, 3] {
    tasks.isolated(limits: tasks.Limits { memory: 26_000_000 }, () => check_thousand_sizes(rounds))
  }
}
