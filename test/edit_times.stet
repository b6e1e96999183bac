// Checks that edits, undos and fingerprints don't scan the grid, by timing them at several sizes.

import gridprint { Grid, Orientation, Rules, Shifts, Side, blank }

import ./helpers/kinds { kinds_of, picture_kind }

// Best times on a busy machine vary by a factor of 2 or 3. A scan of the cells, or even of one row
// or column, makes some size here over 30 times as slow.
const max_slowdown = 8.0

// The others are compared with the first.
const sizes = [(4, 4), (180, 180), (2000, 2000), (200_000, 4), (4, 200_000)]

// Each of these takes another path through `set` and `undo`.
type Exercise = inside_frame | growing_frame | shrinking_frame | long_run | forgetting

// The grid starts and ends with a picture in each of its first two corners.
fn run(edit grid: Grid, exercise: Exercise) -> u64 {
  (right, bottom, start) = (grid.width - 1, grid.height - 1, grid.edit_count())
  match exercise {
    :inside_frame => grid.set(right / 2, 0, picture_kind)
    :growing_frame => grid.set(right, bottom, picture_kind)
    :shrinking_frame | :long_run => for _ in 0..if exercise == :long_run { 12 } else { 1 } {
      grid.set(right, bottom, picture_kind)
      grid.set(right, 0, blank)
      grid.set(right, bottom, blank)
    }
    :forgetting => {
      grid.set(0, 0, picture_kind)
      grid.forget_history()
    }
  }

  value = grid.fingerprint().value
  if exercise != :forgetting { grid.undo_to(start) }
  value
}

// A grid, with the value that each exercise gives on it and that exercise's best time so far.
type Trial { grid: Grid, values: List<u64>, best_seconds: List<F64> }

fn Trial.new(rules: Rules, width: Side, height: Side) -> Trial {
  var grid = Grid(rules, width, height)
  grid.set(0, 0, picture_kind)
  grid.set(width - 1, 0, picture_kind)
  values = Exercise.all.map(exercise => run(edit grid, exercise))
  Trial { grid, values, best_seconds: List.filled(values.size, F64.infinity()) }
}

fn Trial.time_each_exercise(edit self) {
  for number, exercise in Exercise.all {
    start = Clock.monotonic()
    var rounds = 0
    while rounds == 0 or Clock.monotonic() - start < 1ms {
      for _ in 0..50 {
        if run(edit @grid, exercise) != @values[number] {
          panic("the same edits gave another value")
        }
      }

      rounds += 50
    }

    seconds = (Clock.monotonic() - start).float_seconds() / F64(rounds)
    @best_seconds[number] = min(@best_seconds[number], seconds)
  }
}

// The sizes take turns, so that each one's tries are spread over the whole run. A shared machine
// can be ten times as slow for a spell, which would spoil all of a size's tries if they came
// together.
fn timed_trials(rules: Rules) -> List<Trial> {
  var trials = sizes.map(((width, height)) => Trial(rules, width, height))
  for _ in 0..15 {
    for edit trial in trials { trial.time_each_exercise() }
  }

  trials
}

fn main() -> u8 {
  var worst = 0.0
  for (turn, shifts) in [
    (Orientation.identity, Shifts.fixed),
    (:identity, :both),
    (:identity, :vertical),
    (:rotate_90, :both),
  ] {
    trials = timed_trials(Rules(kinds_of([:plain]), [turn], shifts))
    for trial in trials[1..] {
      (width, height) = (trial.grid.width, trial.grid.height)
      for number, seconds in trial.best_seconds {
        slowdown = seconds / trials[0].best_seconds[number]
        worst = max(worst, slowdown)
        if slowdown > max_slowdown {
          Log.line(
            "{Exercise.all[number]} is {slowdown} times as slow at {width} by {height}, with {turn} and {shifts}"
          )
          return 1
        }
      }
    }
  }

  Console.print("A large grid took at most {worst.to_fixed(1)} times as long.")
  0
}
