// What the tables hold, and what their methods' answers mean for a layout.

part of zobrist

// Returns the cell whose weight is 1 after a turn.
pub spec fn Tables.origin(self, turn: Orientation) -> Point {
  Point {
    x: if turn.reverses_x { @width() - 1 } else { 0 },
    y: if turn.reverses_y { @height() - 1 } else { 0 },
  }
}

pub spec fn Tables.serve(self, layout: Layout) -> Bool {
  @rules == layout.rules and layout.width <= @width() and layout.height <= @height()
}

pub spec fn are_size_terms(terms: Lanes, rules: Rules, width: Side, height: Side) -> Bool {
  opaque

  every lane, turn in rules.turns { terms[lane] == size_term(rules, width, height, turn) }
}

pub spec fn Tables.has_key(self, x: Int, y: Int, kind: Kind) -> Bool {
  0 <= x < @width() and 0 <= y < @height() and Int(kind) < @kind_count
}

// Returns what a kind adds to a lane's sum when it's at (x, y).
pub spec fn Tables.key(self, lane: Int, x: Int, y: Int, kind: Kind) -> Residue {
  opaque

  claim if kind == 0 { result == 0 }

  turn = @rules.turns.get(lane) else return 0
  term(@basis, @rules.kinds, turn, kind, x - @origin(turn).x, y - @origin(turn).y)
}

pub spec fn Tables.is_update(
  self,
  after: Lanes,
  before: Lanes,
  x: Int,
  y: Int,
  from: Kind,
  to: Kind,
) -> Bool {
  opaque

  every lane in 0..@rules.turns.size {
    after[lane] == plus(minus(@key(lane, x, y, to), @key(lane, x, y, from)), before[lane])
  }
}

pub spec fn never_reverses(rules: Rules) -> Bool {
  every turn in rules.turns { not turn.reverses_x and not turn.reverses_y }
}

pub spec fn Tables.is_move(self, after: Lanes, before: Lanes, right: Int, down: Int) -> Bool {
  opaque

  every lane, turn in @rules.turns {
    after[lane] == times(before[lane], @basis.weight(turn, right, down))
  }
}

pub spec fn Tables.anchor(self, turn: Orientation, frame: Frame) -> Residue {
  (corner, origin) = (corner_of(frame, turn), @origin(turn))
  @basis.weight(turn, origin.x - corner.x, origin.y - corner.y)
}

pub spec fn Tables.are_anchors(self, anchors: Lanes, frame: Frame) -> Bool {
  opaque

  frame.width == 0
    or frame.height == 0
    or every lane, turn in @rules.turns { anchors[lane] == @anchor(turn, frame) }
}

pub spec fn Tables.rank(self, anchored: Lanes, lane: Int) -> u64 {
  opaque

  require 0 <= lane < 8

  (anchored[lane] << 3) | @orientations[lane]
}

pub spec fn Tables.is_least(self, least: Least, anchored: Lanes) -> Bool {
  opaque

  (any lane in 0..8 { u64(least) == @rank(anchored, lane) })
    and every lane in 0..8 { u64(least) <= @rank(anchored, lane) }
}

spec fn Tables.has_right_lane(self, lane: Int) -> Bool {
  opaque

  require 0 <= lane < @rules.turns.size

  turn = @rules.turns[lane]
  (width, height) = (@columns.weights.size, @rows.weights.size)
  (across, down) = if turn.swaps_axes {
    (@basis.down, @basis.across)
  } else {
    (@basis.across, @basis.down)
  }

  weights = if @is_keyed_by_column { @columns.weights } else { @rows.weights }
  1 <= width <= 1 << 24
    and 1 <= height <= 1 << 24
    and @kind_count == @rules.kinds.count()
    and @columns.has_powers(lane, across, turn.reverses_x)
    and @rows.has_powers(lane, down, turn.reverses_y)
    and @line_keys.size == weights.size * @kind_count
    and every index, key in @line_keys {
      value = @basis.value(@rules.kinds.turned(Kind(index % @kind_count), turn))
      weights.get(index / @kind_count) is some(weight) and key[lane] == times(value, weight[lane])
    }
}

spec fn are_products(keys: [Lanes], values: [Lanes], weights: [Lanes]) -> Bool {
  every index, key in keys {
    values.size > 0 and weights.get(index / values.size) is some(weight) and every lane in 0..8 {
      key[lane] == times(values[index % values.size][lane], weight[lane])
    }
  }
}

spec fn Axis.has_powers(self, lane: Int, base: Base, is_reversed: Bool) -> Bool {
  require 0 <= lane < 8

  @is_reversed[lane] == is_reversed
    and @inverse_weights.size == @weights.size
    and are_powers(@weights, lane, base, is_reversed)
    and are_powers(@inverse_weights, lane, base.inverted(), is_reversed)
}

spec fn are_powers(weights: [Lanes], lane: Int, base: Base, is_reversed: Bool) -> Bool {
  opaque

  require 0 <= lane < 8

  every line, weight in weights {
    weight[lane] == base.power(if is_reversed { weights.size - 1 - line } else { line })
  }
}

spec fn starts_powers(
  first: Residue,
  ratio: Residue,
  base: Base,
  is_reversed: Bool,
  count: Int,
) -> Bool {
  if is_reversed {
    first == base.power(count - 1) and ratio == base.inverse
  } else {
    first == 1 and ratio == base.value
  }
}

proof fn progression_has_powers(
  weights: [Lanes],
  lane: Int,
  ratio: Residue,
  base: Base,
  is_reversed: Bool,
  count: Int,
) {
  require 0 <= lane < 8, 1 <= count <= weights.size
  require starts_powers(weights[0][lane], ratio, base, is_reversed, weights.size)
  require every line in 1..weights.size {
    weights[line][lane] == times(weights[line - 1][lane], ratio)
  }

  decreases count

  claim every line in 0..count {
    weights[line][lane] == base.power(if is_reversed { weights.size - 1 - line } else { line })
  }

  if count > 1 {
    progression_has_powers(weights, lane, ratio, base, is_reversed, count - 1)
    next_power(base, if is_reversed { weights.size - count } else { count - 2 })
  }
}

proof fn weights_at(tables: Tables, lane: Int, x: Int, y: Int) {
  spec turn = tables.rules.turns[lane]
  spec right = x - tables.origin(turn).x
  spec down = y - tables.origin(turn).y

  require 0 <= lane < tables.rules.turns.size, 0 <= x < tables.width(), 0 <= y < tables.height()

  claim x < tables.columns.inverse_weights.size
    and y < tables.rows.inverse_weights.size
    and tables.columns.weights[x][lane] == tables.basis.weight(turn, right, 0)
    and tables.rows.weights[y][lane] == tables.basis.weight(turn, 0, down)
    and tables.columns.inverse_weights[x][lane] == tables.basis.weight(turn, -right, 0)
    and tables.rows.inverse_weights[y][lane] == tables.basis.weight(turn, 0, -down)

  prove tables.has_right_lane(lane)
  unfold tables.has_right_lane(lane)
  weight_along_axis(tables.basis, turn, right)
  weight_along_axis(tables.basis, turn, down)
}

proof fn weight_along_axis(basis: Basis, turn: Orientation, steps: Int) {
  spec across = if turn.swaps_axes { basis.down } else { basis.across }
  spec down = if turn.swaps_axes { basis.across } else { basis.down }

  claim basis.weight(turn, steps, 0) == across.power(if turn.reverses_x { -steps } else { steps })
  claim basis.weight(turn, 0, steps) == down.power(if turn.reverses_y { -steps } else { steps })
  claim basis.weight(turn, -steps, 0)
    == across.inverted().power(if turn.reverses_x { -steps } else { steps })
  claim basis.weight(turn, 0, -steps)
    == down.inverted().power(if turn.reverses_y { -steps } else { steps })
}

proof fn line_key_makes_key(tables: Tables, lane: Int, x: Int, y: Int, kind: Kind) {
  spec index = (if tables.is_keyed_by_column { x } else { y }) * tables.kind_count + Int(kind)
  spec weight = if tables.is_keyed_by_column {
    tables.rows.weights[y]
  } else {
    tables.columns.weights[x]
  }

  require 0 <= lane < tables.rules.turns.size, tables.has_key(x, y, kind)

  claim 0 <= index < tables.line_keys.size
    and times(tables.line_keys[index][lane], weight[lane]) == tables.key(lane, x, y, kind)

  (turn, basis, kinds) = (tables.rules.turns[lane], tables.basis, tables.rules.kinds)
  (right, down) = (x - tables.origin(turn).x, y - tables.origin(turn).y)
  weights_at(tables, lane, x, y)
  prove tables.has_right_lane(lane)
  unfold tables.has_right_lane(lane)
  if tables.is_keyed_by_column {
    index_of_position(Int(kind), x, tables.kind_count, tables.width())
    prove tables.line_keys[index][lane] == term(basis, kinds, turn, kind, right, 0)
    term_after_move(basis, kinds, turn, kind, right, 0, 0, down)
  } else {
    term_after_move(basis, kinds, turn, kind, 0, down, right, 0)
  }
}

pub proof fn least_is_fingerprint(
  tables: Tables,
  least: Least,
  hashes: Lanes,
  layout: Layout,
  frame: Frame,
) {
  require layout.rules == tables.rules, tables.is_least(least, hashes)
  require every lane, turn in tables.rules.turns {
    hashes[lane] == hash_of(tables.basis, layout, frame, turn)
  }

  claim is_fingerprint(least.fingerprint(), tables.basis, layout, frame)

  turns = tables.rules.turns
  prove turns.has(:identity)
  prove every lane in 0..8 {
    tables.rank(hashes, lane)
      == if lane < turns.size { hashes[lane] * 8 + Int(turns[lane]) } else { (1 << 64) - 1 }
  }

  unfold tables.is_least(least, hashes)
}
