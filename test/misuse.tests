import sim
import tasks

import gridprint { Grid, Kind, Rules, Seen, Shape, blank }

import ./helpers/kinds { kinds_of }
import ./helpers/model { rules_of }

type Mistake =
  | past_row_end
  | negative_x
  | unknown_kind
  | too_many_cells
  | forgotten_count
  | future_count
  | other_seed
  | other_turns
  | other_shifts
  | other_kinds
  | other_kinds_without_summary
  | transform_to_other_rules

fn rules_ending_in(shape: Shape, plain_kinds: Int) -> Rules {
  Rules(kinds_of(List.filled(plain_kinds, Shape.plain) + [shape]), [], :fixed)
}

// Bars and slashes have as many forms as each other.
fn find_slash_among_bars(plain_kinds: Int) {
  grid = Grid(rules_ending_in(:slash, plain_kinds), 1, 1)
  _ = Seen(rules_ending_in(:bar, plain_kinds)).find(grid)
}

fn make(mistake: Mistake) {
  var grid = Grid(rules_of([], :fixed), 3, 2)
  grid.set(0, 0, 1)
  grid.forget_history()
  match mistake {
    :past_row_end => _ = grid.at(3, 0)
    :negative_x => grid.set(-1, 1, blank)
    :unknown_kind => grid.set(0, 0, Kind(grid.rules.kinds.count()))
    :too_many_cells => _ = Grid.of(grid.rules, 2, 2, grid.cells)
    :forgotten_count => grid.undo_to(0)
    :future_count => grid.undo_to(2)
    :other_seed => _ = Seen(rules_of([], :fixed, 1)).find(grid)
    :other_turns => _ = Seen(rules_of([:transpose], :fixed)).find(grid)
    :other_shifts => _ = Seen(rules_of([], :vertical)).find(grid)
    :other_kinds => find_slash_among_bars(0)
    :other_kinds_without_summary => find_slash_among_bars(20)
    :transform_to_other_rules => _ = grid.transform_to(Grid(rules_of([], :both), 3, 2))
  }
}

test "a caller's mistake panics, and doesn't give a wrong answer" {
  sim.allow_panics(1)
  mistake = each(Mistake.all)
  expect tasks.isolated(() => make(mistake)) fails tasks.StopReport { .. }
}
