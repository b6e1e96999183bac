import random

import gridprint { Seen }

import ./helpers/model { Choices, kind_of }
import ./helpers/plain { Layout }
import ./helpers/samples {
  Sample, b_repeats_a, grids_of_every_size, layouts_of, random_set, set_of, usual_rules,
}

test "an id gives its layout as it was added, with nothing to undo" {
  var seen = Seen(usual_rules())
  answers = [Sample.a, :b, :c, :d].map(sample => seen.add(sample.grid()))
  expect answers == [:new(0), b_repeats_a(), :new(1), :new(2)]
  for id, sample in [Sample.a, :c, :d] {
    var grid = seen.get(id) else panic("an id is missing")
    original = sample.grid()
    expect Layout.of(grid) == Layout.of(original) and grid.rules == seen.rules
    expect grid.fingerprint() == original.fingerprint() and grid.frame() == original.frame()
    expect grid.edit_count() == 0 and not grid.undo()
  }
}

test "an id that was never given has no layout" {
  expect set_of([:a, :b, :c, :d]).get(each(3, -1, Int.min_value(), Int.max_value())) is none
}

test "editing a grid that was got back leaves the set alone" {
  seen = set_of([:a])
  var grid = seen.get(0) else panic("an id is missing")
  grid.set(4, 4, kind_of('#'))
  expect layouts_of(seen) == [Layout.of(Sample.a.grid())]
}

test "a page of any size comes back" {
  grids = grids_of_every_size()
  var seen = Seen(grids[0].rules)
  for id, grid in grids { expect seen.add(grid) == :new(id) }
  expect layouts_of(seen) == grids.map(grid => Layout.of(grid))
}

test "every layout of a search comes back, whatever was added later" (choices: Choices) {
  var rng = random.new(choices.seed)
  (seen, kept) = random_set(edit rng, choices.rules())
  expect layouts_of(seen) == kept
}
