// Checks that edits, undos and fingerprints don't scan the grid, by timing them at several sizes.

import gridprint { Grid, Kind, Kinds, Orientation, Rules, Shifts, Side, blank }

const picture: Kind = 1

// Timings on a busy machine vary by a factor of 2 or 3. A scan of the cells, or even of one row or
// column, makes some size here over 30 times as slow.
const max_slowdown = 8.0

const large_sizes = [(180, 180), (2000, 2000), (200_000, 4), (4, 200_000)]

// Each of these takes another path through `set` and `undo`.
type Exercise = inside_frame | growing_frame | shrinking_frame | long_run | forgetting

// The grid starts and ends with a picture in each of its first two corners.
fn run(edit grid: Grid, exercise: Exercise) -> u64 {
  (right, bottom, start) = (grid.width - 1, grid.height - 1, grid.edit_count())
  match exercise {
    :inside_frame => grid.set(right / 2, 0, picture)
    :growing_frame => grid.set(right, bottom, picture)
    :shrinking_frame | :long_run => for _ in 0..if exercise == :long_run { 12 } else { 1 } {
      grid.set(right, bottom, picture)
      grid.set(right, 0, blank)
      grid.set(right, bottom, blank)
    }
    :forgetting => {
      grid.set(0, 0, picture)
      grid.forget_history()
    }
  }

  value = grid.fingerprint().value
  if exercise != :forgetting { grid.undo_to(start) }
  value
}

// Returns each exercise's best time in several tries, so that a pause doesn't count.
fn best_seconds(rules: Rules, width: Side, height: Side) -> List<F64> {
  var grid = Grid(rules, width, height)
  grid.set(0, 0, picture)
  grid.set(width - 1, 0, picture)
  Exercise.all.map(exercise => {
    expected = run(edit grid, exercise)
    var best = F64.infinity()
    for _ in 0..15 {
      start = Clock.monotonic()
      var rounds = 0
      while Clock.monotonic() - start < 1ms {
        for _ in 0..50 {
          if run(edit grid, exercise) != expected { panic("the same edits gave another value") }
        }

        rounds += 50
      }

      if rounds > 0 {
        best = min(best, (Clock.monotonic() - start).float_seconds() / F64(rounds))
      }
    }

    best
  })
}

fn main() -> u8 {
  var kinds = Kinds(), worst = 0.0
  _ = kinds.add(:plain)
  for (turn, shifts) in [
    (Orientation.identity, Shifts.fixed),
    (:identity, :both),
    (:identity, :vertical),
    (:rotate_90, :both),
  ] {
    rules = Rules(copy kinds, [turn], shifts)
    small = best_seconds(rules, 4, 4)
    for (width, height) in large_sizes {
      for number, seconds in best_seconds(rules, width, height) {
        slowdown = seconds / small[number]
        worst = max(worst, slowdown)
        if slowdown > max_slowdown {
          Log.line(
            "{Exercise.all[number]} is {slowdown} times as slow at {width} by {height}, with {turn} and {shifts}"
          )
          return 1
        }
      }
    }
  }

  Console.print("A large grid took at most {worst.to_fixed(1)} times as long.")
  0
}
