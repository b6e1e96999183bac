import random

import gridprint { Grid, Rules, Seen, Shape, blank }

import ./helpers/format { first_version, plain_archive }
import ./helpers/kinds { kinds_of }
import ./helpers/model { Choices, kind_of }
import ./helpers/samples { Sample, layouts_of, random_set, set_of, usual_rules }

expect set_of([:a, :e, :c, :d]).save() == first_version()

test "stray edits, duplicates and lookups leave no trace in the bytes" {
  var seen = Seen(usual_rules())
  for sample in [Sample.a, :c, :d] {
    wanted = sample.grid()
    var grid = Grid(usual_rules(), wanted.width, wanted.height)
    for cell, kind in wanted.cells {
      grid.set(grid.width - 1, 1, kind_of('<'))
      _ = seen.find(grid)
      grid.undo()
      if kind != blank { grid.set(cell % grid.width, cell / grid.width, kind) }
    }

    seen.add(grid)
  }

  expect seen.save() == set_of([:a, :b, :c, :d]).save()
}

test "merging a set again leaves the bytes as they were" {
  var seen = set_of([:a, :b, :c, :d])
  seen.merge(set_of([:e, :b]))
  bytes = seen.save()
  seen.merge(set_of([:e, :b]))
  expect seen.save() == bytes and bytes == set_of([:a, :c, :d, :e]).save()
}

test "a search saves as the plain writer would write it" (choices: Choices) {
  var rng = random.new(choices.seed)
  shapes = List.filled_by(rng.below(25), _ => Shape.all[rng.below(8)])
  rules = Rules(kinds_of(shapes), [choices.first, choices.second], choices.shifts, choices.seed)
  (seen, kept) = random_set(edit rng, rules)
  expect seen.save() == plain_archive(rules, shapes, kept)
  expect layouts_of(seen) == kept
}

test "a change is written wherever it is on a long page" {
  rules = Rules(kinds_of([:plain]), [], :fixed)
  var grid = Grid(rules, each(255, 256, 257, 512, 513), 1), seen = Seen(rules)
  for x in [0, 63, 64, 254, 255, 256, 511, 512].filter(x => x < grid.width) {
    seen.add(grid)
    grid.set(x, 0, 1)
  }

  seen.add(grid)
  expect seen.save() == plain_archive(rules, [:plain], layouts_of(seen))
}
