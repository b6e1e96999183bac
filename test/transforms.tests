import random

import gridprint { Orientation, Transform }

import ./helpers/model {
  Choices, carries, grid_of, is_same, picture, random_picture, random_relative, rules_of, turned,
}

test "a transform is found exactly when two layouts are the same" (choices: Choices) {
  var rng = random.new(choices.seed)
  (rules, original) = (choices.rules(), random_picture(edit rng))
  grid = grid_of(rules, original)
  for _ in 0..6 {
    other = random_relative(edit rng, original)
    found = grid.transform_to(grid_of(rules, other))
    expect (found is not none) == is_same(original, other, rules)
    if found is some(transform) { expect carries(transform, original, other, rules) }
  }
}

test "a transform turns the whole grid, and then shifts it" {
  rules = rules_of(Orientation.all, :both)
  (from, to) = (grid_of(rules, picture("#a. ... ...")), grid_of(rules, picture("... #.. b..")))
  expect from.transform_to(to) == Transform { turn: :rotate_90, right: -2, down: 1 }
}

test "a turned grid matches the turned picture" (seed: u64, turn: Orientation) {
  var rng = random.new(seed)
  (rules, layout) = (rules_of([], :fixed), random_picture(edit rng))
  (actual, expected) = (grid_of(rules, layout).turned(turn), grid_of(rules, turned(layout, turn)))
  expect actual.width == expected.width and actual.cells == expected.cells
  expect actual.fingerprint() == expected.fingerprint()
}
