import random

import gridprint { Grid, Orientation, Shifts }

import ./helpers/model {
  Choices, grid_of, is_same, is_shift_of, kind_of, picture, random_picture, rules_of, shifted,
  turned,
}

test "a moved layout keeps its fingerprint exactly when the rules call it the same" (
  choices: Choices,
) {
  var rng = random.new(choices.seed)
  (rules, original) = (choices.rules(), random_picture(edit rng))
  expected = grid_of(rules, original).fingerprint()
  for turn in Orientation.all {
    upright = turned(original, turn)
    moved = shifted(upright, rng.below(3) - 1, rng.below(3) - 1) else upright
    actual = grid_of(rules, moved).fingerprint()
    expect (actual.value == expected.value) == is_same(original, moved, rules)
    expect rules.turns.has(actual.orientation)
    if actual.value == expected.value {
      standard = turned(original, expected.orientation)
      expect is_shift_of(turned(moved, actual.orientation), standard, rules.shifts)
    }
  }
}

fn match_under(turn: Orientation, shifts: Shifts, a: Str, b: Str) -> Bool {
  rules = rules_of([turn], shifts)
  grid_of(rules, picture(a)).fingerprint().value == grid_of(rules, picture(b)).fingerprint().value
}

test match_under {
  // An arrow has to turn with its grid.
  :rotate_90, :fixed, "#> ..", ".# .v"         => true
  :rotate_90, :fixed, "#> ..", ".# .>"         => false
  :flip_left_right, :fixed, "a.", ".A"         => true
  :flip_left_right, :fixed, "a.", ".a"         => false
  // A shift has to be in an allowed direction, and doesn't wrap.
  :identity, :horizontal, "#>. ...", ".#> ..." => true
  :identity, :horizontal, "#>. ...", "... #>." => false
  :identity, :vertical, "#>. ...", "... #>."   => true
  :identity, :fixed, "#>. ...", ".#> ..."      => false
  :identity, :both, "#>. ...", ">.# ..."       => false
  // A grid's size matters only along an axis with no shifts.
  :identity, :both, "#>", ".... ..#> ...."     => true
  :identity, :both, ".", ".. .."               => true
  :identity, :horizontal, "#>", "..#>"         => true
  :identity, :horizontal, "#>", "#> .."        => false
  :identity, :fixed, "#>", "#>."               => false
  :rotate_90, :fixed, "#.. ...", ".# .. .."    => true
  :transpose, :fixed, ".#. ...", "... #.."     => false
}

test "a symmetric layout reports the first orientation" {
  rules = rules_of(Orientation.all, each(Shifts.all))
  layout = picture(each(".. ..", ".^. <#> .v."))
  expect grid_of(rules, layout).fingerprint().orientation == :identity
}

test "another seed gives another fingerprint" {
  values = [u64(0), 1].map(seed => grid_of(rules_of([], :both, seed), picture("#>")).fingerprint())
  expect values[0] != values[1]
}
