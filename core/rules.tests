import random

import ./kinds { Shape }

test "combinations of the chosen turns are allowed, and nothing else is" {
  expect combinations_of([]) == [:identity]
  expect combinations_of([:transpose, :transpose]) == [:identity, :transpose]
  expect combinations_of([:rotate_270]) == [:identity, :rotate_90, :rotate_180, :rotate_270]
  expect combinations_of([:flip_up_down, :flip_left_right])
    == [:identity, :rotate_180, :flip_left_right, :flip_up_down]
  expect combinations_of([:flip_up_down, :transpose]) == Orientation.all
}

test "the 256 choices of turns give the 10 symmetry groups of a square" {
  var groups = Set<List<Orientation>>()
  for mask in 0..256 {
    groups.add(combinations_of(Orientation.all.filter(turn => ((mask >> Int(turn)) & 1) == 1)))
  }

  expect groups.size == 10
}

fn allowed_shifts(turn: Orientation, shifts: Shifts) -> Shifts {
  Rules(Kinds(), [turn], shifts).shifts
}

test allowed_shifts {
  :rotate_180, :horizontal => :horizontal
  :flip_up_down, :vertical => :vertical
  :rotate_90, :horizontal  => :both
  :transpose, :vertical    => :both
  :rotate_90, :fixed       => :fixed
}

// Each choice has few values, so that two sets of rules often differ in just one way.
fn similar_rules(edit rng: random.Rng, shared_shapes: Int) -> Rules {
  var kinds = Kinds()
  for _ in 0..shared_shapes { _ = kinds.add(:plain) }
  for _ in 0..rng.below(2) { _ = kinds.add([Shape.plain, :bar, :slash][rng.below(3)]) }
  turn = [Orientation.transpose, :anti_transpose][rng.below(2)]
  Rules(kinds, [turn], [Shifts.fixed, :both][rng.below(2)], u64(rng.below(2)))
}

test "summaries tell equal rules from unequal ones, as long as the kinds fit" {
  var rng = random.new(1)
  shared_shapes = each(0, 16, 17, 18)
  all = List.filled_by(30, _ => similar_rules(edit rng, shared_shapes))
  for a in all {
    fits = a.kinds.recipe != 0
    for b in all {
      expect Summary(a).proves_equal(Summary(b)) == (fits and a == b)
    }

    if shared_shapes <= 16 { expect fits }
  }
}
