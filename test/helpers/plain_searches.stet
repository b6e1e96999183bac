// Searches whose layouts are each four edits from their start.

import random

import gridprint { Grid, Kind, Kinds, Orientation, Rules, Seen, Shape, Side }

pub const picture: Kind = 1

// These are a picture, an arrow and a bent arrow, which make 14 with blank, and then plain ones.
pub fn kinds_up_to(count: Int) -> Kinds {
  var kinds = Kinds()
  for shape in [Shape.plain, :arrow, :bent_arrow] + List.filled(count - 14, Shape.plain) {
    _ = kinds.add(shape) catch _ { panic("there's room for the shapes") }
  }

  kinds
}

pub fn rules_with(kind_count: Int) -> Rules {
  Rules(kinds_up_to(kind_count), Orientation.all, :both)
}

pub type Search { grid: Grid, rng: random.Rng }

// The start has a block of pictures, and clues in about a sixth of its cells.
pub fn Search.new(rules: Rules, width: Side, height: Side) -> Search {
  var search = Search { grid: Grid(rules, width, height), rng: random.new(width * 1000 + height) }
  for y in 2..6 {
    for x in 3..8 { search.grid.set(x, y, picture) }
  }

  for _ in 0..width * height / 6 { search.set_clue() }
  search.grid.forget_history()
  search
}

fn Search.set_clue(edit self) {
  @grid.set(@rng.below(@grid.width), @rng.below(@grid.height), Kind(@rng.between(2, 13)))
}

pub fn Search.offer(edit self, edit seen: Seen, count: Int) {
  for _ in 0..count {
    for _ in 0..4 { @set_clue() }
    seen.add(@grid)
    @grid.undo_to(@grid.forgotten_edits)
  }
}

pub fn searched(rules: Rules, side: Side, count: Int) -> Seen {
  var search = Search(rules, side, side), seen = Seen(rules)
  search.offer(edit seen, count)
  seen
}
