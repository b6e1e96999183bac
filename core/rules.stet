// What a caller chooses: the kinds of cell, and which layouts count as the same.

import ./kinds { Kinds, recipe_decides_kinds }
import ./orientation { Orientation }

// The directions in which the filled cells may slide together. They never wrap around an edge.
pub table Shifts | along_x: Bool | along_y: Bool {
  fixed          | false         | false
  horizontal     | true          | false
  vertical       | false         | true
  both           | true          | true
}

pub type Rules {
  pub readonly kinds: Kinds,
  // Every allowed orientation, in the order of Orientation.all.
  pub readonly turns: List<Orientation>,
  pub readonly shifts: Shifts,
  pub readonly seed: u64,
}
  claim is_group(@turns)
  claim @turns.size <= 8 and is_in_order(@turns)
  claim every turn in @turns { not turn.swaps_axes or @shifts.along_x == @shifts.along_y }

// Whether doing nothing is among these turns, and so is any combination of them.
spec fn is_group(turns: [Orientation]) -> Bool {
  opaque

  turns.has(:identity) and every first in turns {
    every second in turns { turns.has(first.then(second)) }
  }
}

spec fn is_in_order(turns: [Orientation]) -> Bool {
  opaque

  turns == Orientation.all.filter(turn => turns.has(turn))
}

// Whatever can be done by combining allowed moves is allowed too, or else "the same layout"
// wouldn't be transitive. So :rotate_90 allows every rotation, and a turn that swaps the axes
// extends shifts along one axis to both. The seed picks the random values.
pub fn Rules.new(take kinds: Kinds, turns: [Orientation], shifts: Shifts, seed: u64 = 0) -> Rules {
  claim result.kinds == kinds, result.seed == seed, is_least_group(result.turns, turns)
  claim result.shifts == shifts
    or (shifts != :fixed and result.shifts == :both and result.turns.any(turn => turn.swaps_axes))

  allowed = combinations_of(turns)
  extends_shifts = shifts != :fixed and allowed.any(turn => turn.swaps_axes)
  Rules { kinds, turns: allowed, shifts: if extends_shifts { :both } else { shifts }, seed }
}

// Whether these are the earlier rules, apart from any more turns or shifts that they allow, and any
// kinds that were added after theirs.
internal fn Rules.extends(self, earlier: Rules) -> Bool {
  shapes = earlier.kinds.shapes
  earlier.turns.all(turn => @turns.has(turn))
    and (@shifts.along_x or not earlier.shifts.along_x)
    and (@shifts.along_y or not earlier.shifts.along_y)
    and @seed == earlier.seed
    and @kinds.shapes.first_items(shapes.size) == shapes
}

// Rules in two words, with nothing lost, unless there are too many kinds. Then `bits` is 0.
pub type Summary { bits: u64, seed: u64 }

pub fn Summary.new(rules: Rules) -> Summary {
  if rules.kinds.recipe == 0 { return Summary { bits: 0, seed: rules.seed } }

  bits = (rules.kinds.recipe << 10) | (bits_of(rules.turns) << 2) | u64(Int(rules.shifts))
  Summary { bits, seed: rules.seed }
}

internal fn bits_of(turns: [Orientation]) -> u64 {
  claim result < 256
  claim every turn: Orientation { has_bit(result, Int(turn)) == turns.has(turn) }

  var bits: u64 = 0
  for turn in turns { bits |= u64(1) << Int(turn) }
  bits
}

// If this is true the rules are equal, and if it's false they still may be.
pub inline fn Summary.proves_equal(self, other: Summary) -> Bool { self == other and @bits != 0 }

// Rules whose summaries are equal are equal themselves.
pub proof fn summary_decides_rules(a: Rules, b: Rules) {
  claim if Summary(a).proves_equal(Summary(b)) { a == b }

  if Summary(a).proves_equal(Summary(b)) {
    prove a.kinds.recipe == b.kinds.recipe and a.kinds.recipe != 0
    prove bits_of(a.turns) == bits_of(b.turns) and a.shifts == b.shifts
    recipe_decides_kinds(a.kinds, b.kinds)
    filter_same(Orientation.all, turn => a.turns.has(turn), turn => b.turns.has(turn))
  }
}

// Choosing the turns that some rules allow gives just those turns again.
internal proof fn parts_rebuild_rules(rules: Rules, chosen: [Orientation], original: Rules) {
  require is_least_group(rules.turns, chosen)
  require every turn: Orientation { chosen.has(turn) == original.turns.has(turn) }

  claim rules.turns == original.turns

  filter_same(Orientation.all, turn => rules.turns.has(turn), turn => original.turns.has(turn))
}

// Allowed turns can be combined and undone.
pub proof fn allowed_turns_combine(rules: Rules, first: Orientation, second: Orientation) {
  claim rules.turns.has(:identity)
  claim if rules.turns.has(first) { rules.turns.has(first.inverse()) }
  claim if rules.turns.has(first) and rules.turns.has(second) {
    rules.turns.has(first.then(second))
  }
}

// Whether a group has the chosen turns, and only those others that any such group has.
spec fn is_least_group(group: [Orientation], chosen: [Orientation]) -> Bool {
  is_group(group) and has_all(group, chosen) and every other: List<Orientation> {
    if is_group(other) and has_all(other, chosen) { has_all(other, group) }
  }
}

spec fn has_all(turns: [Orientation], part: [Orientation]) -> Bool {
  every turn in part { turns.has(turn) }
}

fn combinations_of(turns: [Orientation]) -> List<Orientation> {
  claim is_least_group(result, turns), is_in_order(result), result.size <= 8

  var reached = [Orientation.identity].list()
  for done, turn in turns {
    invariant reached.has(:identity) and has_all(reached, turns[..done])

    reached.push_unique(turn)
  }

  // Each round reaches one more orientation, until there are no more to reach.
  for _round in 0..Orientation.all.size {
    invariant reached.has(:identity) and has_all(reached, turns)
    invariant count_distinct(reached) > _round
    invariant every other: List<Orientation> {
      if is_group(other) and has_all(other, turns) { has_all(other, reached) }
    }

    turn = missing_combination(reached) else break
    proof new_turn_counts(reached, turn)
    reached.push(turn)
  }

  sorted = Orientation.all.filter(turn => reached.has(turn))
  prove every turn: Orientation { sorted.has(turn) == reached.has(turn) }

  proof filter_same(Orientation.all, turn => reached.has(turn), turn => sorted.has(turn))
  sorted
}

fn missing_combination(turns: [Orientation]) -> Orientation? {
  claim if result is none and turns.has(:identity) { is_group(turns) }
  claim if result is some(turn) {
    not turns.has(turn) and any first in turns {
      any second in turns { turn == first.then(second) }
    }
  }

  for first in turns {
    for second in turns {
      if not turns.has(first.then(second)) { return first.then(second) }
    }
  }

  none
}

spec fn count_distinct(turns: [Orientation]) -> Int {
  opaque

  claim result <= 8, result > 0 or not turns.has(:identity)

  Orientation.all.count(turn => turns.has(turn))
}

proof fn new_turn_counts(turns: [Orientation], added: Orientation) {
  require not turns.has(added)

  claim count_distinct(turns + [added]) == count_distinct(turns) + 1

  count_differs_at(
    Orientation.all,
    Int(added),
    turn => turns.has(turn),
    turn => (turns + [added]).has(turn),
  )
}
