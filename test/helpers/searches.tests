// Makes layouts as a backtracking search does, so that each is near many others.

import random

import gridprint { Grid, Kind, Rules, blank }

import ./plain { Layout }

// Cells are compared 64 at a time, and only a page of up to 32 by 32 can have a template.
const sizes = [(4, 3), (8, 8), (9, 8), (5, 26), (32, 3), (33, 2)]

pub fn random_start(edit rng: random.Rng, rules: Rules) -> Grid {
  (width, height) = sizes[rng.below(sizes.size)]
  var grid = Grid(rules, width, height)
  for _ in 0..rng.below(6) { random_edit(edit rng, edit grid) }
  grid.forget_history()
  grid
}

// Goes back some way, and then makes one edit, or now and then several.
pub fn search_step(edit rng: random.Rng, edit grid: Grid) {
  while rng.chance(0.7) and grid.undo() {}
  for _ in 0..if rng.chance(0.15) { 1 + rng.below(12) } else { 1 } {
    random_edit(edit rng, edit grid)
  }
}

// Most edits avoid the last row and column, so that a layout can be shifted.
pub fn random_edit(edit rng: random.Rng, edit grid: Grid) {
  margin = Int(rng.chance(0.9))
  (x, y) = (rng.below(grid.width - margin), rng.below(grid.height - margin))
  grid.set(x, y, if rng.chance(0.2) { blank } else { Kind(rng.below(grid.rules.kinds.count())) })
}

// Turns and shifts a layout as the rules allow, and sometimes puts it on a larger page.
pub fn moved_at_random(edit rng: random.Rng, layout: Layout, rules: Rules) -> Grid {
  turned = layout.turned(rules, rules.turns[rng.below(rules.turns.size)])
  frame = turned.frame(rules)
  width = turned.width + Int(rules.shifts.along_x and rng.chance(0.1))
  height = turned.height + Int(rules.shifts.along_y and rng.chance(0.1))
  (left, top) = (rng.between(0, width - frame.width), rng.between(0, height - frame.height))
  var cells = List.filled(width * height, blank)
  for y in 0..frame.height {
    row = turned.cells[(frame.y + y) * turned.width + frame.x..][..frame.width]
    cells[(top + y) * width + left..][..frame.width].copy_from(row)
  }

  Grid.of(rules, width, height, cells)
}
