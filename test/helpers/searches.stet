// Makes layouts as a backtracking search does, so that each is near many others.

import random

import gridprint { Grid, Kind, Rules, blank }

import ./plain { Layout }

// How a search moves about. Each chance is for one step, or for one edit.
pub type Style {
  forget_chance: F64 = 0.0,
  restart_chance: F64 = 0.0,
  // This is the chance of each further undo.
  undo_chance: F64,
  fewest_edits: Int,
  most_edits: Int,
  burst_chance: F64,
  most_edits_in_burst: Int,
  // An edit may avoid the last row and column, so that the layout can be shifted.
  margin_chance: F64 = 0.0,
  edge_chance: F64 = 0.0,
  blank_chance: F64,
}

// This stays near its start, so a set soon has a template for it.
const steady = Style {
  undo_chance: 0.7,
  fewest_edits: 1,
  most_edits: 1,
  burst_chance: 0.15,
  most_edits_in_burst: 12,
  margin_chance: 0.9,
  blank_chance: 0.2,
}

// This jumps past the limit on changes, and keeps moving the frame's edges.
pub const erratic = Style {
  forget_chance: 0.002,
  restart_chance: 0.1,
  undo_chance: 0.5,
  fewest_edits: 0,
  most_edits: 3,
  burst_chance: 0.05,
  most_edits_in_burst: 69,
  edge_chance: 0.5,
  blank_chance: 0.3,
}

// Cells are compared 64 at a time, and only a page of up to 32 by 32 can have a template.
const sizes = [(4, 3), (8, 8), (9, 8), (5, 26), (32, 3), (33, 2)]

pub fn random_start(edit rng: random.Rng, rules: Rules) -> Grid {
  (width, height) = sizes[rng.below(sizes.size)]
  var grid = Grid(rules, width, height)
  for _ in 0..rng.below(6) { random_edit(edit rng, edit grid) }
  grid.forget_history()
  grid
}

// Goes back some way, and then makes a few edits, or now and then a burst of them.
pub fn search_step(edit rng: random.Rng, edit grid: Grid, style: Style = steady) {
  if rng.chance(style.forget_chance) { grid.forget_history() }
  if rng.chance(style.restart_chance) { grid.undo_to(grid.forgotten_edits) }
  while rng.chance(style.undo_chance) and grid.undo() {}

  most = if rng.chance(style.burst_chance) { style.most_edits_in_burst } else { style.most_edits }
  for _ in 0..rng.between(style.fewest_edits, most) { random_edit(edit rng, edit grid, style) }
}

pub fn random_edit(edit rng: random.Rng, edit grid: Grid, style: Style = steady) {
  margin = Int(rng.chance(style.margin_chance))
  x = random_line(edit rng, grid.width - margin, style.edge_chance)
  y = random_line(edit rng, grid.height - margin, style.edge_chance)
  is_blank = rng.chance(style.blank_chance)
  grid.set(x, y, if is_blank { blank } else { Kind(rng.below(grid.rules.kinds.count())) })
}

fn random_line(edit rng: random.Rng, lines: Int, edge_chance: F64) -> Int {
  if rng.chance(edge_chance) { rng.below(2) * (lines - 1) } else { rng.below(lines) }
}

// Turns and shifts a layout as the rules allow, and sometimes puts it on a larger page. Half of the
// grids reach their cells by edits, and half start with them.
pub fn moved_at_random(edit rng: random.Rng, layout: Layout, rules: Rules) -> Grid {
  turned = layout.turned(rules, rules.turns[rng.below(rules.turns.size)])
  frame = turned.frame(rules)
  width = turned.width + Int(rules.shifts.along_x and rng.chance(0.2))
  height = turned.height + Int(rules.shifts.along_y and rng.chance(0.2))
  left = random_line(edit rng, width - frame.width + 1, edge_chance: 0.5)
  top = random_line(edit rng, height - frame.height + 1, edge_chance: 0.5)
  var moved = Grid(rules, width, height)
  for y in 0..frame.height {
    for x, kind in turned.cells[(frame.y + y) * turned.width + frame.x..][..frame.width] {
      moved.set(left + x, top + y, kind)
    }
  }

  if rng.chance(0.5) { moved } else { Grid.of(rules, width, height, moved.cells) }
}
