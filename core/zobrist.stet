// The random values and position weights that make up a fingerprint.
//
// A cell of kind k at (x, y) adds value(k) * A^x * B^y to a sum, where the values, A and B are
// random residues and blank's value is 0. Each allowed orientation has a lane for its own sum.
// Shifting a layout multiplies its sum by a power of A and B, so multiplying by the inverse weight
// of its frame's top left corner, the anchor, cancels the shift. The least of the anchored sums is
// then the same for every layout in a class, since an allowed turn only reorders them.

import ./basis { Base, Basis }
import ./kinds { Kind }
import ./orientation { Orientation, Side }
import ./residues { Lanes, Residue, multiply, multiply_add, power, progression, subtract, zeros }
import ./rules { Rules }

pub data Fingerprint {
  // Equal for layouts that are the same under the rules. Any of its bits can index a hash table.
  value: u64,
  // Turning layouts that are the same by their own orientations makes them look alike.
  orientation: Orientation,
}

// The part of a grid that's compared. Along an axis where shifts are allowed, it just covers the
// filled cells, and is empty if there are none. Along any other axis, it covers the whole grid.
pub data Frame { x: Size, y: Size, width: Size, height: Size }

// Each comparison tests both ends, since a negative distance wraps to a huge one.
internal inline fn Frame.has(self, x: Size, y: Size) -> Bool {
  u64.wrap(x - @x) < u64(@width) and u64.wrap(y - @y) < u64(@height)
}

internal fn Frame.has_on_edge(self, x: Size, y: Size) -> Bool {
  x == @x or x == @x + @width - 1 or y == @y or y == @y + @height - 1
}

// Returns the smallest frame that holds this one and a cell.
internal inline fn Frame.covering(self, x: Size, y: Size) -> Frame {
  (left, right) = if @width == 0 { (x, x + 1) } else { (min(@x, x), max(@x + @width, x + 1)) }
  (top, bottom) = if @height == 0 { (y, y + 1) } else { (min(@y, y), max(@y + @height, y + 1)) }
  Frame { x: left, y: top, width: right - left, height: bottom - top }
}

// The least of the anchored sums. A residue leaves three bits for its orientation, so one minimum
// finds both, and the first orientation wins a tie.
pub type Least = distinct u64

pub fn Least.fingerprint(self) -> Fingerprint {
  Fingerprint { value: scramble(u64(self) >> 3), orientation: Orientation.all[Int(u64(self) & 7)] }
}

// Everything here depends only on a grid's rules and size.
pub type Tables {
  columns: Axis,
  rows: Axis,
  // Each kind's value times each weight of the shorter axis, which leaves an edit one
  // multiplication.
  line_keys: List<Lanes>,
  is_keyed_by_column: Bool,
  pub readonly kind_count: Size,
  // Tells grids of different sizes apart, along the axes where no shift is allowed.
  pub readonly size_terms: Lanes,
  // The position of each lane's orientation in Orientation.all. A spare lane has every bit set, so
  // that it's never the least, whatever its sum is.
  orientations: [u64; 8],
}

type Axis { weights: List<Lanes>, inverse_weights: List<Lanes>, is_reversed: [Bool; 8] }

pub fn Tables.new(rules: Rules, width: Side, height: Side) -> Tables {
  basis = Basis(rules)
  (across, down, values) = (basis.across, basis.down, basis.values)

  var turns = [Orientation.identity; 8], orientations = [u64.max_value(); 8]
  for lane, turn in rules.turns { (turns[lane], orientations[lane]) = (turn, u64(Int(turn))) }

  columns = Axis(width, across, down, turns, turn => turn.reverses_x)
  rows = Axis(height, down, across, turns, turn => turn.reverses_y)
  turned_values = List.filled_by(values.size, kind => {
    by_lane(turns, turn => values[Int(rules.kinds.turned(Kind(kind), turn))])
  })

  is_keyed_by_column = width <= height
  var line_keys = List<Lanes>()
  for weight in if is_keyed_by_column { columns.weights } else { rows.weights } {
    for value in turned_values { line_keys.push(multiply(value, weight)) }
  }

  size_terms = by_lane(turns, turn => size_term(rules, width, height, turn))
  kind_count = values.size
  Tables { columns, rows, line_keys, is_keyed_by_column, kind_count, size_terms, orientations }
}

pub fn Tables.dimensions(self) -> (Size, Size) { (@columns.weights.size, @rows.weights.size) }

fn by_lane(turns: [Orientation; 8], value_of: fn(Orientation) -> Residue) -> Lanes {
  var out = zeros
  for lane, turn in turns { out[lane] = value_of(turn) }
  out
}

pub fn size_term(rules: Rules, width: Side, height: Side, turn: Orientation) -> Residue {
  fixed_width = if rules.shifts.along_x { 0 } else { width }
  fixed_height = if rules.shifts.along_y { 0 } else { height }
  (across, down) = turn.dimensions(fixed_width, fixed_height)
  u64((across << 32) + down)
}

// A step along the axis multiplies a weight by `base`, or by `swapped_base` after a turn that swaps
// the axes. The weight is 1 at the end that the turn puts first, so a frame that covers the whole
// grid needs no anchor.
fn Axis.new(
  lines: Side,
  base: Base,
  swapped_base: Base,
  turns: [Orientation; 8],
  reverses: fn(Orientation) -> Bool,
) -> Axis {
  var is_reversed = [false; 8]
  for lane, turn in turns { is_reversed[lane] = reverses(turn) }

  weights = weights_along(lines, base, swapped_base, turns, is_reversed)
  inverses = weights_along(lines, base.inverted(), swapped_base.inverted(), turns, is_reversed)
  Axis { weights, inverse_weights: inverses, is_reversed }
}

fn weights_along(
  lines: Side,
  base: Base,
  swapped_base: Base,
  turns: [Orientation; 8],
  is_reversed: [Bool; 8],
) -> List<Lanes> {
  straight = (base, power(base.value, u64(lines - 1)))
  swapped = (swapped_base, power(swapped_base.value, u64(lines - 1)))
  var first = zeros, ratio = zeros
  for lane, turn in turns {
    (step, last) = if turn.swaps_axes { swapped } else { straight }
    (first[lane], ratio[lane]) = if is_reversed[lane] {
      (last, step.inverse)
    } else {
      (1, step.value)
    }
  }

  progression(first, ratio, lines)
}

// Returns every sum after a change to one cell.
pub inline fn Tables.updated(self, sums: Lanes, x: Size, y: Size, from: Kind, to: Kind) -> Lanes {
  (line, weight) = if @is_keyed_by_column {
    (x, @rows.weights[y])
  } else {
    (y, @columns.weights[x])
  }

  first_key = line * @kind_count
  change = subtract(@line_keys[first_key + Int(to)], @line_keys[first_key + Int(from)])
  multiply_add(change, weight, sums)
}

// Returns the sums after every cell is shifted. No allowed turn may reverse an axis.
pub inline fn Tables.moved(self, sums: Lanes, right: Int, down: Int) -> Lanes {
  if (right | down) == 0 { return sums }

  multiply_add(sums, multiply_add(@columns.factor(right), @rows.factor(down), zeros), zeros)
}

inline fn Axis.factor(self, lines: Int) -> Lanes {
  if lines >= 0 { @weights[lines] } else { @inverse_weights[-lines] }
}

// Returns the factors that move a frame's top left corner, in each orientation, to (0, 0).
pub inline fn Tables.anchors(self, frame: Frame) -> Lanes {
  if frame.width == 0 or frame.height == 0 { return zeros }

  multiply_add(@columns.anchors(frame.x, frame.width), @rows.anchors(frame.y, frame.height), zeros)
}

inline fn Axis.anchors(self, start: Size, lines: Size) -> Lanes {
  (first, last) = (@inverse_weights[start], @inverse_weights[start + lines - 1])
  var out = zeros
  for lane in 0..8 {
    out[lane] = if @is_reversed[lane] { last[lane] } else { first[lane] }
  }

  out
}

pub inline fn Tables.least(self, anchored: Lanes) -> Least {
  var least = u64.max_value()
  for lane in 0..8 {
    least = min(least, (anchored[lane] << 3) | @orientations[lane])
  }

  Least(least)
}

// The least of eight numbers tends to be small, so this spreads it over all 64 bits. Each step can
// be reversed, so it adds no collisions.
pub fn scramble(n: u64) -> u64 {
  product = n *% 0x9e37_79b9_7f4a_7c15
  product ^ (product >> 32)
}
