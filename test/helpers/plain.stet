// A plain version of the package, which gives the same answers slowly. It works each one out from
// the cells alone, and keeps a whole copy of every layout.

import random

import gridprint {
  Fingerprint, Frame, Grid, Kind, Match, Orientation, Rules, Sighting, Transform, blank,
}

const prime = (1 << 61) - 1

// The cells go row by row.
pub data Layout { width: Int, height: Int, cells: List<Kind> }

pub fn Layout.of(grid: Grid) -> Layout {
  Layout { width: grid.width, height: grid.height, cells: grid.cells }
}

data Mark { x: Int, y: Int, kind: Kind }

fn Layout.marks(self) -> List<Mark> {
  var marks = List<Mark>()
  for index, kind in @cells {
    if kind != blank {
      marks.push(Mark { x: index % @width, y: index / @width, kind })
    }
  }

  marks
}

pub fn Layout.turned(self, rules: Rules, turn: Orientation) -> Layout {
  (width, height) = turn.dimensions(@width, @height)
  var cells = List.filled(@cells.size, blank)
  for mark in @marks() {
    (x, y) = turn.position(mark.x, mark.y, @width, @height)
    cells[y * width + x] = rules.kinds.turned(mark.kind, turn)
  }

  Layout { width, height, cells }
}

// Returns the first line that's compared along an axis, and how many are.
fn span(filled_lines: [Int], lines: Int, can_shift: Bool) -> (Int, Int) {
  if not can_shift { return (0, lines) }
  first = filled_lines.min() else 0
  (first, (filled_lines.max() else -1) + 1 - first)
}

pub fn Layout.frame(self, rules: Rules) -> Frame {
  marks = @marks()
  (x, width) = span(marks.map(mark => mark.x), @width, rules.shifts.along_x)
  (y, height) = span(marks.map(mark => mark.y), @height, rules.shifts.along_y)
  Frame { x, y, width, height }
}

// Returns the cells in the frame.
fn Layout.cropped(self, rules: Rules) -> Layout {
  Frame { x, y, width, height } = @frame(rules)
  var cells = List<Kind>()
  for row in y..y + height { cells.extend(@cells[row * @width + x..][..width]) }
  Layout { width, height, cells }
}

fn times(a: Int, b: Int) -> Int { Int(i128(a) * i128(b) % i128(prime)) }

fn powers(base: Int, count: Int) -> List<Int> {
  var out: List<Int> = [1]
  for exponent in 1..count { out.push(times(out[exponent - 1], base)) }
  out
}

pub fn Layout.fingerprint(self, rules: Rules) -> Fingerprint {
  var rng = random.new(rules.seed)
  across = powers(1 + rng.below(prime - 1), max(@width, @height))
  down = powers(1 + rng.below(prime - 1), max(@width, @height))
  values = List.filled_by(rules.kinds.count(), kind => {
    if kind == 0 { 0 } else { 1 + rng.below(prime - 1) }
  })

  inside = @cropped(rules)
  marks = inside.marks()
  fixed_width = if rules.shifts.along_x { 0 } else { @width }
  fixed_height = if rules.shifts.along_y { 0 } else { @height }
  var least = prime, orientation = Orientation.identity
  for turn in rules.turns {
    size = turn.dimensions(fixed_width, fixed_height)
    var sum = (size.0 << 32) + size.1
    for mark in marks {
      (x, y) = turn.position(mark.x, mark.y, inside.width, inside.height)
      value = values[Int(rules.kinds.turned(mark.kind, turn))]
      sum = (sum + times(value, times(across[x], down[y]))) % prime
    }

    if sum < least { (least, orientation) = (sum, turn) }
  }

  product = u64(least) *% 0x9e37_79b9_7f4a_7c15
  Fingerprint { value: product ^ (product >> 32), orientation }
}

// The turn that the two orientations suggest comes first, if several would do.
pub fn Layout.transform_to(
  self,
  orientation: Orientation,
  other: Layout,
  rules: Rules,
) -> Transform? {
  likely = orientation.then(other.fingerprint(rules).orientation.inverse())
  (ours, theirs) = (@cropped(rules), other.cropped(rules))
  for turn in [likely].list() + rules.turns {
    if ours.turned(rules, turn) != theirs { continue }
    (from, to) = (@turned(rules, turn).frame(rules), other.frame(rules))
    return Transform { turn, right: to.x - from.x, down: to.y - from.y }
  }

  none
}

pub data PlainSeen { rules: Rules, layouts: List<(u64, Layout)> = [] }

pub fn PlainSeen.add(edit self, layout: Layout) -> Sighting {
  Fingerprint { value, orientation } = layout.fingerprint(@rules)
  for id, (earlier_value, earlier) in @layouts {
    if earlier_value != value { continue }
    if layout.transform_to(orientation, earlier, @rules) is some(transform) {
      return :duplicate(Match { id, transform })
    }
  }

  @layouts.push((value, layout))
  :new(@layouts.size - 1)
}
