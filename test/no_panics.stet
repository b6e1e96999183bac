// Looks for a valid call that panics, which the proofs don't rule out. Searches on pages of several
// sizes take turns to use one set, under every choice of rules.

import random

import gridprint { Grid, Kinds, Orientation, Rules, Seen, Shape, Shifts }

import ./helpers/checked_set { CheckedSet }
import ./helpers/plain { Layout }
import ./helpers/searches { erratic, moved_at_random, search_step }

// These are on both sides of the limits on a template, and of a block of 64 cells or lines.
const sides = [1, 2, 3, 8, 9, 16, 31, 32, 32, 33, 64, 65]
const kind_counts = [1, 2, 14, 64, 65, 256]

fn random_kinds(edit rng: random.Rng) -> Kinds {
  var kinds = Kinds()
  count = kind_counts[rng.below(kind_counts.size)]
  while kinds.count() < count {
    _ = kinds.add(if count - kinds.count() < 8 { :plain } else { Shape.all[rng.below(8)] })
  }

  kinds
}

fn check_searches(edit rng: random.Rng, rules: Rules) {
  (width, height) = (sides[rng.below(sides.size)], sides[rng.below(sides.size)])
  sizes = [(width, height), (height, width), (width, width)]
  var grids = sizes.map(((across, down)) => Grid(copy rules, across, down))
  var checked = CheckedSet(rules), samples = List<Grid>()
  for _ in 0..40 {
    edit grid = grids[rng.below(grids.size)]
    for _ in 0..1 + rng.below(if rng.chance(0.5) { 3 } else { 800 }) {
      search_step(edit rng, edit grid, erratic)
      checked.add(grid)
    }

    samples.push(copy grid)
  }

  var merged = Seen(rules)
  merged.merge(Seen.load(rules, checked.seen.save()))
  if merged.save() != checked.seen.save() { panic("loading and merging changed a set's layouts") }
  for sample in samples {
    turned = sample.turned(rules.turns[rng.below(rules.turns.size)])
    moved = moved_at_random(edit rng, Layout.of(turned), rules)
    found = checked.seen.find(moved) else panic("a moved layout wasn't recognized")
    if checked.ids.get(sample.fingerprint().value) != found.id {
      panic("a moved layout got another id")
    }

    if merged.find(moved) != found { panic("a loaded and merged set gave another answer") }
    kept = merged.get(found.id) else panic("a duplicate's id has no layout")
    if moved.transform_to(kept) != found.transform { panic("another layout came back") }
    if moved.transform_to(sample) is none { panic("a moved layout can't be moved back") }
  }
}

fn main() {
  var rng = random.new(0)

  // A rotation and a flip, or either alone, give every symmetry group of a square.
  for rotation in [Orientation.identity, :rotate_90, :rotate_180] {
    for turn in Orientation.all {
      for shifts in Shifts.all {
        rules = Rules(random_kinds(edit rng), [rotation, turn], shifts, rng.next())
        check_searches(edit rng, rules)
      }
    }
  }
}
