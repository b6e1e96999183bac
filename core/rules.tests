test "combinations of the chosen turns are allowed, and nothing else is" {
  expect combinations_of([]) == [:identity]
  expect combinations_of([:transpose, :transpose]) == [:identity, :transpose]
  expect combinations_of([:rotate_270]) == [:identity, :rotate_90, :rotate_180, :rotate_270]
  expect combinations_of([:flip_up_down, :flip_left_right])
    == [:identity, :rotate_180, :flip_left_right, :flip_up_down]
  expect combinations_of([:flip_up_down, :transpose]) == Orientation.all
}

test "the 256 choices of turns give the 10 symmetry groups of a square" {
  var groups = Set<List<Orientation>>()
  for mask in 0..256 {
    groups.add(combinations_of(Orientation.all.filter(turn => ((mask >> Int(turn)) & 1) == 1)))
  }

  expect groups.size == 10
}

fn allowed_shifts(turn: Orientation, shifts: Shifts) -> Shifts {
  Rules(Kinds(), [turn], shifts).shifts
}

test allowed_shifts {
  :rotate_180, :horizontal => :horizontal
  :flip_up_down, :vertical => :vertical
  :rotate_90, :horizontal  => :both
  :transpose, :vertical    => :both
  :rotate_90, :fixed       => :fixed
}
