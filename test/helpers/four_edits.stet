// Searches whose layouts are each four edits from their start.

import random

import gridprint { Grid, Kind, Rules, Seen, Side }

import ./kinds { picture_kind }

pub type FourEditSearch { grid: Grid, rng: random.Rng }

// The start has a block of pictures, and clues in about a sixth of its cells.
pub fn FourEditSearch.new(rules: Rules, width: Side, height: Side) -> FourEditSearch {
  var search = FourEditSearch {
    grid: Grid(rules, width, height),
    rng: random.new(width * 1000 + height),
  }

  for y in 2..6 {
    for x in 3..8 { search.grid.set(x, y, picture_kind) }
  }

  for _ in 0..width * height / 6 { search.set_clue() }
  search.grid.forget_history()
  search
}

fn FourEditSearch.set_clue(edit self) {
  @grid.set(@rng.below(@grid.width), @rng.below(@grid.height), Kind(@rng.between(2, 13)))
}

pub fn FourEditSearch.offer(edit self, edit seen: Seen, count: Int) {
  for _ in 0..count {
    for _ in 0..4 { @set_clue() }
    seen.add(@grid)
    @grid.undo_to(@grid.forgotten_edits)
  }
}

pub fn four_edit_set(rules: Rules, side: Side, count: Int) -> Seen {
  var search = FourEditSearch(rules, side, side), seen = Seen(rules)
  search.offer(edit seen, count)
  seen
}
