// A slow, plain model of when two layouts are the same, written from the spec. It turns pictures
// made of characters, and shares no geometry or arithmetic with the package.

import random

import gridprint { Grid, Kind, Kinds, Orientation, Rules, Shape, Shifts, Transform, blank }

// Blank, and every form of all eight shapes. A capital is the mirror image of a bent arrow or a
// zigzag, brackets are swirls, and digits are diagonal arrows, as on a keypad. The next two lines
// have what each one becomes.
pub const symbols = `.#>v<^abcdABCD-|/\()3179znZN`
const rotated_symbols = `.#v<^>bcdaBCDA|-\/()1793nzNZ`
const mirrored_symbols = `.#<v>^ADCBadcb-|\/)(1397ZNzn`

// A shape's figure in each of its rotations, and then the same for a mirror image that's not among
// those.
table forms_of(shape: Shape) -> (Str, Str) {
  :plain          => ("#", "")
  :arrow          => (">v<^", "")
  :bent_arrow     => ("abcd", "ABCD")
  :bar            => ("-|", "")
  :slash          => (`/\`, "")
  :swirl          => ("(", ")")
  :diagonal_arrow => ("3179", "")
  :zigzag         => ("zn", "ZN")
}

pub type Picture = List<List<u8>>

pub fn picture(rows: Str) -> Picture { rows.words().map(row => copy row.bytes) }

fn number_of(symbol: u8) -> Size { symbols.bytes.find(symbol) else panic("an unknown symbol") }

fn translated(symbol: u8, replacements: Str) -> u8 { replacements[number_of(symbol)] }

fn rotated(rows: Picture) -> Picture {
  List.filled_by(rows[0].size, x => rows.reversed().map(row => translated(row[x], rotated_symbols)))
}

fn mirrored(rows: Picture) -> Picture {
  rows.map(row => row.reversed().map(symbol => translated(symbol, mirrored_symbols)))
}

pub fn turned(rows: Picture, turn: Orientation) -> Picture {
  match turn {
    :identity => rows
    :rotate_90 => rotated(rows)
    :rotate_180 => rotated(rotated(rows))
    :rotate_270 => rotated(rotated(rotated(rows)))
    :flip_left_right => mirrored(rows)
    :flip_up_down => mirrored(rotated(rotated(rows)))
    :transpose => mirrored(rotated(rows))
    :anti_transpose => rotated(mirrored(rows))
  }
}

// Returns none if a filled cell would fall off the edge.
pub fn shifted(rows: Picture, right: Int, down: Int) -> Picture? {
  var out = rows.map(row => List.filled(row.size, u8('.')))
  for (x, y, symbol) in marks(rows) {
    if not (0 <= x + right < rows[0].size and 0 <= y + down < rows.size) { return none }
    out[y + down][x + right] = symbol
  }

  out
}

// Lists the filled cells, row by row.
pub fn marks(rows: Picture) -> List<(Int, Int, u8)> {
  var out = List<(Int, Int, u8)>()
  for y, row in rows {
    for x, symbol in row {
      if symbol != '.' { out.push((x, y, symbol)) }
    }
  }

  out
}

pub fn is_shift_of(a: Picture, b: Picture, shifts: Shifts) -> Bool {
  (may_go_across, may_go_down) = (shifts is :horizontal | :both, shifts is :vertical | :both)
  if a[0].size != b[0].size and not may_go_across { return false }
  if a.size != b.size and not may_go_down { return false }

  (from, to) = (marks(a), marks(b))
  if from.is_empty() or to.is_empty() { return from == to }
  right = if may_go_across { to[0].0 - from[0].0 } else { 0 }
  down = if may_go_down { to[0].1 - from[0].1 } else { 0 }
  from.map(((x, y, symbol)) => (x + right, y + down, symbol)) == to
}

pub fn is_same(a: Picture, b: Picture, rules: Rules) -> Bool {
  rules.turns.any(turn => is_shift_of(turned(a, turn), b, rules.shifts))
}

// Whether a transform is allowed, and puts the filled cells of one picture on those of another.
pub fn carries(transform: Transform, from: Picture, to: Picture, rules: Rules) -> Bool {
  Transform { turn, right, down } = transform
  rules.turns.has(turn)
    and (right == 0 or rules.shifts is :horizontal | :both)
    and (down == 0 or rules.shifts is :vertical | :both)
    and marks(turned(from, turn)).map(((x, y, symbol)) => (x + right, y + down, symbol))
      == marks(to)
}

// The rest of this file makes inputs, and carries them between the model and the package.

data Alphabet { kinds: Kinds, by_symbol: List<Kind> }

const alphabet = make_alphabet()

fn make_alphabet() -> Alphabet {
  var kinds = Kinds(), by_symbol = List.filled(symbols.size, blank)

  // The saved fingerprints in answers.tests need the first three to stay in this order.
  for shape in [Shape.plain, :arrow, :bent_arrow, :bar, :slash, :swirl, :diagonal_arrow, :zigzag] {
    figure = kinds.add(shape) catch _ { panic("there's room for 28 kinds") }
    (upright, mirror_images) = forms_of(shape)
    flipped = kinds.turned(figure, :flip_left_right)
    for (kind, forms) in [(figure, upright), (flipped, mirror_images)] {
      for quarters, symbol in forms.bytes {
        by_symbol[number_of(symbol)] = kinds.turned(kind, Orientation.all[quarters])
      }
    }
  }

  Alphabet { kinds, by_symbol }
}

test "the symbols name every kind once" {
  expect alphabet.by_symbol.sorted() == List.filled_by(alphabet.kinds.count(), kind => Kind(kind))
}

pub fn kind_of(symbol: u8) -> Kind { alphabet.by_symbol[number_of(symbol)] }

pub fn rules_of(turns: [Orientation], shifts: Shifts, seed: u64 = 0) -> Rules {
  Rules(alphabet.kinds, turns, shifts, seed)
}

pub fn grid_of(rules: Rules, rows: Picture) -> Grid {
  Grid.of(rules, rows[0].size, rows.size, rows.flatten().map(kind_of))
}

// Two turns are enough to give any symmetry group of a square.
pub data Choices { first: Orientation, second: Orientation, shifts: Shifts, seed: u64 }

pub fn Choices.rules(self) -> Rules { rules_of([@first, @second], @shifts, @seed) }

// Returns a picture of up to 6 by 6, which is often sparse enough to be shifted.
pub fn random_picture(edit rng: random.Rng) -> Picture {
  (width, height) = (1 + rng.below(6), 1 + rng.below(6))
  var rows = List.filled(height, List.filled(width, u8('.')))
  for _ in 0..rng.below(if rng.chance(0.25) { 40 } else { 5 }) {
    rows[rng.below(height)][rng.below(width)] = symbols[rng.below(symbols.size)]
  }

  rows
}

// Turns and shifts a picture whether or not that's allowed, and sometimes changes one cell too.
pub fn random_relative(edit rng: random.Rng, rows: Picture) -> Picture {
  upright = turned(rows, Orientation.all[rng.below(8)])
  var out = shifted(upright, rng.below(5) - 2, rng.below(5) - 2) else upright
  if rng.chance(0.3) {
    out[rng.below(out.size)][rng.below(out[0].size)] = symbols[rng.below(symbols.size)]
  }

  out
}
