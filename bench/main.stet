// Times each operation on grids of several sizes, with every turn and shift allowed.

import random

import gridprint { Grid, Kind, Orientation, Rules, Seen, Side }

import ../test/helpers/kinds { magazine_rules }

const edit_rounds = 5_000_000
const change_count = 4096

data Change { x: Int, y: Int, kind: Kind }

// The steps' results are added up and printed, so that the compiler can't drop the work.
fn time(name: Str, rounds: Int, step: fn(Int) -> u64) {
  var checksum: u64 = 0
  start = Clock.monotonic()
  for round in 0..rounds { checksum = checksum +% step(round) }
  nanoseconds = (Clock.monotonic() - start).float_seconds() * 1e9 / F64(rounds)
  Console.print(
    "  {name.pad_end(36)}{nanoseconds.to_fixed(1).pad_start(12)} ns  {checksum.hex(16)}"
  )
}

fn try_change(edit grid: Grid, change: Change) -> u64 {
  grid.set(change.x, change.y, change.kind)
  value = grid.fingerprint().value
  grid.undo()
  value
}

fn time_grid(rules: Rules, side: Side) {
  Console.print("{side} by {side}")
  var rng = random.new(side), grid = Grid(rules, side, side)
  changes = List.filled_by(change_count, _ => random_change(edit rng, grid))

  // On a blank grid every edit moves the frame, which is the slowest case.
  time("set, fingerprint and undo, if blank", edit_rounds, round => {
    try_change(edit grid, changes[round % change_count])
  })

  for _ in 0..side * side { change_for_good(edit grid, random_change(edit rng, grid)) }
  time("set, fingerprint and undo", edit_rounds, round => {
    try_change(edit grid, changes[round % change_count])
  })

  // Each pass over the changes gives their cells other kinds.
  time("set", edit_rounds, round => {
    kind = changes[(round + round / change_count) % change_count].kind
    change_for_good(edit grid, Change { ..changes[round % change_count], kind })
    0
  })

  var seen = Seen(rules)
  layouts = 225_000_000 / (side * side)
  time("set and add", layouts, _ => {
    change_for_good(edit grid, random_change(edit rng, grid))
    u64(seen.add(grid) is :new(_))
  })

  time("confirm a duplicate", layouts, _ => u64(seen.add(grid) is :duplicate(_)))
  rotated = grid.turned(:rotate_90)
  time("confirm a rotated duplicate", layouts, _ => u64(seen.add(rotated) is :duplicate(_)))
}

fn random_change(edit rng: random.Rng, grid: Grid) -> Change {
  (x, y) = (rng.below(grid.width), rng.below(grid.height))
  Change { x, y, kind: Kind(rng.below(grid.rules.kinds.count())) }
}

fn change_for_good(edit grid: Grid, change: Change) {
  grid.set(change.x, change.y, change.kind)
  grid.forget_history()
}

fn main() {
  rules = magazine_rules(Orientation.all, :both)
  for side in [15, 256, 4096] { time_grid(rules, side) }
}
