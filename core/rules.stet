// What a caller chooses: the kinds of cell, and which layouts count as the same.

import ./kinds { Kinds }
import ./orientation { Orientation }

// The directions in which the filled cells may slide together. They never wrap around an edge.
pub table Shifts | along_x: Bool | along_y: Bool {
  fixed          | false         | false
  horizontal     | true          | false
  vertical       | false         | true
  both           | true          | true
}

pub type Rules {
  pub readonly kinds: Kinds,
  // Every allowed orientation, in the order of Orientation.all.
  pub readonly turns: List<Orientation>,
  pub readonly shifts: Shifts,
  pub readonly seed: u64,
}

// Whatever can be done by combining allowed moves is allowed too, or else "the same layout"
// wouldn't be transitive. So :rotate_90 allows every rotation, and a turn that swaps the axes
// extends shifts along one axis to both. The seed picks the random values.
pub fn Rules.new(take kinds: Kinds, turns: [Orientation], shifts: Shifts, seed: u64 = 0) -> Rules {
  allowed = combinations_of(turns)
  extends_shifts = shifts != :fixed and allowed.any(turn => turn.swaps_axes)
  Rules { kinds, turns: allowed, shifts: if extends_shifts { :both } else { shifts }, seed }
}

// Rules in two words, with nothing lost, unless there are too many kinds. Then `bits` is 0.
pub type Summary { bits: u64, seed: u64 }

pub fn Summary.new(rules: Rules) -> Summary {
  if rules.kinds.recipe == 0 { return Summary { bits: 0, seed: rules.seed } }

  var turn_bits: u64 = 0
  for turn in rules.turns { turn_bits |= u64(1) << Int(turn) }
  bits = (rules.kinds.recipe << 10) | (turn_bits << 2) | u64(Int(rules.shifts))
  Summary { bits, seed: rules.seed }
}

// If this is true the rules are equal, and if it's false they still may be.
pub inline fn Summary.proves_equal(self, other: Summary) -> Bool { self == other and @bits != 0 }

fn combinations_of(turns: [Orientation]) -> List<Orientation> {
  tested claim result.has(:identity) and turns.all(turn => result.has(turn))
  tested claim result.all(first => result.all(second => result.has(first.then(second))))

  var is_reached = [false; 8]
  is_reached[Int(Orientation.identity)] = true

  // Each round reaches at least one more orientation, until there are no more to reach.
  for _ in 1..Orientation.all.size {
    for start in Orientation.all {
      if not is_reached[Int(start)] { continue }
      for turn in turns { is_reached[Int(start.then(turn))] = true }
    }
  }

  Orientation.all.filter(turn => is_reached[Int(turn)])
}
