// The random values and position weights that make up a fingerprint.
//
// A cell of kind k at (x, y) adds value(k) * A^x * B^y to a sum, where the values, A and B are
// random residues and blank's value is 0. Each allowed orientation has a lane for its own sum.
// Shifting a layout multiplies its sum by a power of A and B, so multiplying by the inverse weight
// of its frame's top left corner, the anchor, cancels the shift. The least of the anchored sums is
// then the same for every layout in a class, since an allowed turn only reorders them.

part proofs/tables

import ./basis { Base, Basis, next_power, weights_multiply }
import ./frame { Frame }
import ./kinds { Kind }
import ./model/hashing { Point, corner_of, hash_of, is_fingerprint, term }
import ./model/layout { Layout }
import ./orientation { Orientation, Side }
import ./proofs/cells { index_of_position }
import ./proofs/sums { term_after_move }
import ./residues {
  Lanes, Residue, minus, multiply, multiply_add, plus, power, products_distribute, progression,
  subtract, times, zeros,
}
import ./rules { Rules }

pub data Fingerprint {
  // Equal for layouts that are the same under the rules. Any of its bits can index a hash table.
  value: u64,
  // Turning layouts that are the same by their own orientations makes them look alike, unless two
  // different views of the layout have hashes that collide. `transform_to` is always right.
  orientation: Orientation,
}

// The least of the anchored sums. A residue leaves three bits for its orientation, so one minimum
// finds both, and the first orientation wins a tie.
pub type Least = distinct u64

pub fn Least.fingerprint(self) -> Fingerprint {
  Fingerprint { value: scramble(u64(self) >> 3), orientation: Orientation.all[Int(u64(self) & 7)] }
}

// These serve any grid that has their rules, and is no wider or taller than they are.
pub type Tables {
  columns: Axis,
  rows: Axis,
  // Each kind's value times each weight of the shorter axis, which leaves an edit one
  // multiplication.
  line_keys: List<Lanes>,
  is_keyed_by_column: Bool,
  pub readonly kind_count: Size,
  // The position of each lane's orientation in Orientation.all. A spare lane has every bit set, so
  // that it's never the least, whatever its sum is.
  orientations: [u64; 8],
  pub readonly rules: ProofOnly<Rules>,
  pub readonly basis: ProofOnly<Basis>,
}
  claim @basis == Basis(@rules) and @kind_count == @rules.kinds.count()
  claim 1 <= @columns.weights.size <= 1 << 24 and 1 <= @rows.weights.size <= 1 << 24
  claim every lane in 0..@rules.turns.size { @has_right_lane(lane) }
  claim every lane in 0..8 {
    @orientations[lane]
      == if lane < @rules.turns.size { Int(@rules.turns[lane]) } else { (1 << 64) - 1 }
  }

type Axis { weights: List<Lanes>, inverse_weights: List<Lanes>, is_reversed: [Bool; 8] }

pub fn Tables.new(rules: Rules, width: Side, height: Side) -> Tables {
  claim result.rules == rules, result.width() == width, result.height() == height

  basis = Basis(rules)
  (across, down, values) = (basis.across, basis.down, basis.values)

  var turns = [Orientation.identity; 8], orientations = [u64.max_value(); 8]
  for lane, turn in rules.turns {
    invariant every done in 0..lane {
      turns[done] == rules.turns[done] and orientations[done] == Int(turns[done])
    }

    invariant every later in lane..8 { orientations[later] == u64.max_value() }

    (turns[lane], orientations[lane]) = (turn, u64(Int(turn)))
  }

  columns = Axis(width, across, down, turns, turn => turn.reverses_x)
  rows = Axis(height, down, across, turns, turn => turn.reverses_y)
  turned_values = List.filled_by(values.size, kind => {
    by_lane(turns, turn => values[Int(rules.kinds.turned(Kind(kind), turn))])
  })

  is_keyed_by_column = width <= height
  line_keys =
    products(turned_values, if is_keyed_by_column { columns.weights } else { rows.weights })
  Tables {
    columns,
    rows,
    line_keys,
    is_keyed_by_column,
    kind_count: values.size,
    orientations,
    rules: proof_only(rules),
    basis: proof_only(basis),
  }
}

pub fn Tables.width(self) -> Size { @columns.weights.size }
pub fn Tables.height(self) -> Size { @rows.weights.size }

// Returns every value times the first weight, then times the second, and so on.
fn products(values: [Lanes], weights: [Lanes]) -> List<Lanes> {
  claim are_products(result, values, weights), result.size == weights.size * values.size

  var out = List<Lanes>()
  for line, weight in weights {
    invariant are_products(out, values, weights) and out.size == line * values.size

    for value in values { out.push(multiply(value, weight)) }
  }

  out
}

fn by_lane(turns: [Orientation; 8], value_of: fn(Orientation) -> Residue) -> Lanes {
  claim every lane in 0..8 { result[lane] == value_of(turns[lane]) }

  var out = zeros
  for lane, turn in turns { out[lane] = value_of(turn) }
  out
}

// These tell grids of different sizes apart, along the axes where no shift is allowed.
pub fn size_terms(rules: Rules, width: Side, height: Side) -> Lanes {
  claim are_size_terms(result, rules, width, height)

  var out = zeros
  for lane, turn in rules.turns { out[lane] = size_term(rules, width, height, turn) }

  out
}

pub fn size_term(rules: Rules, width: Side, height: Side, turn: Orientation) -> Residue {
  fixed_width = if rules.shifts.along_x { 0 } else { width }
  fixed_height = if rules.shifts.along_y { 0 } else { height }
  (across, down) = turn.dimensions(fixed_width, fixed_height)
  u64((across << 32) + down)
}

// A step along the axis multiplies a weight by `base`, or by `swapped_base` after a turn that swaps
// the axes. The weight is 1 at the end that the turn puts first, so a frame that covers all of
// the tables needs no anchor.
fn Axis.new(
  lines: Side,
  base: Base,
  swapped_base: Base,
  turns: [Orientation; 8],
  reverses: fn(Orientation) -> Bool,
) -> Axis {
  claim result.weights.size == lines, result.inverse_weights.size == lines
  claim every lane, turn in turns {
    result.has_powers(lane, if turn.swaps_axes { swapped_base } else { base }, reverses(turn))
  }

  var is_reversed = [false; 8]
  for lane, turn in turns { is_reversed[lane] = reverses(turn) }

  weights = weights_along(lines, base, swapped_base, turns, is_reversed)
  inverses = weights_along(lines, base.inverted(), swapped_base.inverted(), turns, is_reversed)
  Axis { weights, inverse_weights: inverses, is_reversed }
}

fn weights_along(
  lines: Side,
  base: Base,
  swapped_base: Base,
  turns: [Orientation; 8],
  is_reversed: [Bool; 8],
) -> List<Lanes> {
  claim result.size == lines
  claim every lane, turn in turns {
    are_powers(result, lane, if turn.swaps_axes { swapped_base } else { base }, is_reversed[lane])
  }

  straight = (base, power(base.value, u64(lines - 1)))
  swapped = (swapped_base, power(swapped_base.value, u64(lines - 1)))
  var first = zeros, ratio = zeros
  for lane, turn in turns {
    (step, last) = if turn.swaps_axes { swapped } else { straight }
    (first[lane], ratio[lane]) = if is_reversed[lane] {
      (last, step.inverse)
    } else {
      (1, step.value)
    }
  }

  weights = progression(first, ratio, lines)
  prove every lane, turn in turns {
    are_powers(weights, lane, if turn.swaps_axes { swapped_base } else { base }, is_reversed[lane])
  } by {
    progression_has_powers(
      weights,
      lane,
      ratio[lane],
      if turn.swaps_axes { swapped_base } else { base },
      is_reversed[lane],
      lines,
    )
  }

  weights
}

// Returns every sum after a change to one cell.
pub inline fn Tables.updated(self, sums: Lanes, x: Size, y: Size, from: Kind, to: Kind) -> Lanes {
  claim if @has_key(x, y, from) and @has_key(x, y, to) { @is_update(result, sums, x, y, from, to) }

  (line, weight) = if @is_keyed_by_column {
    (x, @rows.weights[y])
  } else {
    (y, @columns.weights[x])
  }

  first_key = line * @kind_count
  change = subtract(@line_keys[first_key + Int(to)], @line_keys[first_key + Int(from)])
  prove every lane in 0..@rules.turns.size {
    if @has_key(x, y, from) and @has_key(x, y, to) {
      times(change[lane], weight[lane]) == minus(@key(lane, x, y, to), @key(lane, x, y, from))
    }
  } by {
    line_key_makes_key(self, lane, x, y, from)
    line_key_makes_key(self, lane, x, y, to)  // The two keys share a weight.
    products_distribute(
      @line_keys[first_key + Int(to)][lane],
      @line_keys[first_key + Int(from)][lane],
      weight[lane],
    )
  }

  multiply_add(change, weight, sums)
}

// Returns the sums after every cell is shifted. No allowed turn may reverse an axis.
pub inline fn Tables.moved(self, sums: Lanes, right: Int, down: Int) -> Lanes {
  claim if never_reverses(@rules) { @is_move(result, sums, right, down) }

  if (right | down) == 0 { return sums }

  prove every lane, turn in @rules.turns {
    if never_reverses(@rules) and right.abs() < @width() and down.abs() < @height() {
      times(@columns.factor(right)[lane], @rows.factor(down)[lane])
        == @basis.weight(turn, right, down)
    }
  } by {
    weights_at(self, lane, right.abs(), down.abs())
    weights_multiply(@basis, turn, right, 0, 0, down)
  }

  multiply_add(sums, multiply_add(@columns.factor(right), @rows.factor(down), zeros), zeros)
}

inline fn Axis.factor(self, lines: Int) -> Lanes {
  if lines >= 0 { @weights[lines] } else { @inverse_weights[-lines] }
}

// Returns the factors that move a frame's top left corner, in each orientation, to (0, 0).
pub inline fn Tables.anchors(self, frame: Frame) -> Lanes {
  claim @are_anchors(result, frame)

  if frame.width == 0 or frame.height == 0 { return zeros }

  (across, down) = (@columns.anchors(frame.x, frame.width), @rows.anchors(frame.y, frame.height))
  prove every lane, turn in @rules.turns {
    times(across[lane], down[lane]) == @anchor(turn, frame)
  } by {
    (corner, origin) = (corner_of(frame, turn), @origin(turn))
    prove @has_right_lane(lane)
    weights_at(self, lane, corner.x, corner.y)
    weights_multiply(@basis, turn, origin.x - corner.x, 0, 0, origin.y - corner.y)
  }

  multiply_add(across, down, zeros)
}

inline fn Axis.anchors(self, start: Size, lines: Size) -> Lanes {
  (first, last) = (@inverse_weights[start], @inverse_weights[start + lines - 1])
  var out = zeros
  for lane in 0..8 {
    out[lane] = if @is_reversed[lane] { last[lane] } else { first[lane] }
  }

  out
}

pub inline fn Tables.least(self, anchored: Lanes) -> Least {
  claim @is_least(result, anchored)

  var least = u64.max_value()
  for lane in 0..8 {
    least = min(least, (anchored[lane] << 3) | @orientations[lane])
  }

  Least(least)
}

// The least of eight numbers tends to be small, so this spreads it over all 64 bits. Each step can
// be reversed, so it adds no collisions.
pub fn scramble(n: u64) -> u64 {
  product = n *% 0x9e37_79b9_7f4a_7c15
  product ^ (product >> 32)
}
