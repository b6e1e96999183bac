// Looks for a valid call that panics, which the proofs don't rule out. Searches on pages of several
// sizes take turns to use one set, under every choice of rules.

import random

import gridprint { Grid, Kind, Kinds, Orientation, Rules, Seen, Shape, Shifts, blank }

// These are on both sides of the limits on a template, and of a block of 64 cells or lines.
const sides = [1, 2, 3, 8, 9, 16, 31, 32, 32, 33, 64, 65]
const kind_counts = [1, 2, 14, 64, 65, 256]

fn random_kinds(edit rng: random.Rng) -> Kinds {
  var kinds = Kinds()
  count = kind_counts[rng.below(kind_counts.size)]
  while kinds.count() < count {
    _ = kinds.add(if count - kinds.count() < 8 { :plain } else { Shape.all[rng.below(8)] })
  }

  kinds
}

// Half of these are at an edge.
fn random_line(edit rng: random.Rng, lines: Int) -> Int {
  if rng.chance(0.5) { rng.below(lines) } else { rng.below(2) * (lines - 1) }
}

fn search_step(edit rng: random.Rng, edit grid: Grid) {
  if rng.chance(0.002) { grid.forget_history() }
  if rng.chance(0.1) { grid.undo_to(grid.forgotten_edits) }
  while rng.chance(0.5) and grid.undo() {}
  for _ in 0..rng.below(if rng.chance(0.05) { 70 } else { 4 }) {
    kind = if rng.chance(0.3) { blank } else { Kind(rng.below(grid.rules.kinds.count())) }
    grid.set(random_line(edit rng, grid.width), random_line(edit rng, grid.height), kind)
  }
}

// Turns and shifts a layout as the rules allow, and sometimes puts it on a larger page.
fn moved_at_random(edit rng: random.Rng, grid: Grid) -> Grid {
  rules = grid.rules
  turned = grid.turned(rules.turns[rng.below(rules.turns.size)])
  frame = turned.frame()
  width = turned.width + Int(rules.shifts.along_x and rng.chance(0.2))
  height = turned.height + Int(rules.shifts.along_y and rng.chance(0.2))
  left = random_line(edit rng, width - max(frame.width, 1) + 1)
  top = random_line(edit rng, height - max(frame.height, 1) + 1)
  var moved = Grid(rules, width, height)
  for y in 0..frame.height {
    for x in 0..frame.width {
      moved.set(left + x, top + y, turned.at(frame.x + x, frame.y + y))
    }
  }

  moved
}

fn check_searches(edit rng: random.Rng, rules: Rules) {
  (width, height) = (sides[rng.below(sides.size)], sides[rng.below(sides.size)])
  sizes = [(width, height), (height, width), (width, width)]
  var grids = sizes.map(((across, down)) => Grid(copy rules, across, down))
  var seen = Seen(rules), ids = Map<u64, Int>(), samples = List<Grid>()
  for _ in 0..40 {
    edit grid = grids[rng.below(grids.size)]
    for _ in 0..1 + rng.below(if rng.chance(0.5) { 3 } else { 800 }) {
      search_step(edit rng, edit grid)
      known = ids.size
      id = ids.get_or_insert(grid.fingerprint().value, known)
      is_right = match seen.add(grid) {
        :new(new_id) => id == known and new_id == id
        :duplicate(found) => id < known and found.id == id
      }

      if not is_right { panic("the set disagrees with a map of fingerprints") }
    }

    samples.push(copy grid)
  }

  var merged = Seen(rules)
  merged.merge(Seen.load(rules, seen.save()))
  if merged.save() != seen.save() { panic("loading and merging changed a set's layouts") }
  for sample in samples {
    moved = moved_at_random(edit rng, sample)
    found = seen.find(moved) else panic("a moved layout wasn't recognized")
    if ids.get(sample.fingerprint().value) != found.id { panic("a moved layout got another id") }
    if merged.find(moved) != found { panic("a loaded and merged set gave another answer") }
    kept = merged.get(found.id) else panic("a duplicate's id has no layout")
    if moved.transform_to(kept) != found.transform { panic("another layout came back") }
    if moved.transform_to(sample) is none { panic("a moved layout can't be moved back") }
  }
}

fn main() {
  var rng = random.new(0)

  // A rotation and a flip, or either alone, give every symmetry group of a square.
  for rotation in [Orientation.identity, :rotate_90, :rotate_180] {
    for turn in Orientation.all {
      for shifts in Shifts.all {
        rules = Rules(random_kinds(edit rng), [rotation, turn], shifts, rng.next())
        check_searches(edit rng, rules)
      }
    }
  }
}
