// The kinds of cell that a grid can hold, and what each becomes when the grid is turned.

import ./orientation { Orientation }

// Kinds are numbered in the order that they were added, after blank.
pub type Kind = distinct u8

// An empty cell. A shift moves all the other cells over a background of these.
pub const blank: Kind = 0

// A cell takes one byte.
const max_kinds = 256

// How a cell responds to being turned. Every figure in a square behaves like one of these.
pub type Shape =
  | plain           // ■ has 1 form.
  | bar             // ─ has 2 forms.
  | slash           // / has 2 forms.
  | swirl           // ↻ has 2 forms.
  | arrow           // → has 4 forms.
  | diagonal_arrow  // ↘ has 4 forms.
  | zigzag          // Z has 4 forms.
  | bent_arrow      // ↴ has 8 forms, as does any figure with no symmetry.

// Whether a turn leaves a shape's figure, as it's drawn above, looking the same.
table is_unchanged(shape: Shape, turn: Orientation) -> Bool {
  _               | :identity                                => true
  :plain          | _                                        => true
  :bar            | :rotate_180 or :flip_left_right or :flip_up_down => true
  :slash          | :rotate_180 or :transpose or :anti_transpose => true
  :swirl          | :rotate_90 or :rotate_180 or :rotate_270 => true
  :arrow          | :flip_up_down                            => true
  :diagonal_arrow | :transpose                               => true
  :zigzag         | :rotate_180                              => true
  _               | _                                        => false
}

pub type Kinds {
  // There's a row for each kind, which says what it becomes in each orientation.
  rows: List<[Kind; 8]>,
  // A 1, and then three bits for each shape that was added. It's 0 once they no longer fit.
  internal readonly recipe: Recipe = 1,
}

type Recipe = u64 where it < 1 << 54

pub data TooManyKinds {}

TooManyKinds is Shown {
  fn text(self) -> Text {
    "a grid can have at most {max_kinds} kinds of cell, including blank"
  }
}

// Returns a set of kinds that has only blank.
pub fn Kinds.new() -> Kinds { Kinds { rows: [[blank; 8]] } }

// Counts the kinds, including blank and each form of a directional cell.
pub fn Kinds.count(self) -> Size { @rows.size }

pub fn Kinds.has(self, kind: Kind) -> Bool { Int(kind) < @rows.size }

// Adds a kind for each form of a shape, and returns the one that's drawn beside it in Shape.
// `turned` gives the others. Since callers never write the rows, the rows can't disagree.
pub fn Kinds.add(edit self, shape: Shape) -> Kind fails TooManyKinds {
  claim if fails { identical(self, old self) }

  forms = Orientation.all.filter(turn => form_after(shape, turn) == turn)
  first = @rows.size
  if first + forms.size > max_kinds { fail TooManyKinds {} }

  for form in forms {
    var row = [blank; 8]
    for turn in Orientation.all {
      index = forms.find(form_after(shape, form.then(turn))) else panic("every form is listed")
      row[Int(turn)] = Kind(first + index)
    }

    @rows.push(row)
  }

  @recipe = if 0 < @recipe < 1 << 51 { @recipe * 8 + u64(Int(shape)) } else { 0 }
  Kind(first)
}

// Returns what a cell of this kind becomes when its grid is turned.
pub fn Kinds.turned(self, kind: Kind, turn: Orientation) -> Kind {
  require @has(kind)

  @rows[Int(kind)][Int(turn)]
}

// Returns the form that a turn gives a shape. A form is named by the first turn that gives it.
fn form_after(shape: Shape, turn: Orientation) -> Orientation {
  Orientation.all.first_where(form => is_unchanged(shape, turn.then(form.inverse())))
    else panic("a turn and its inverse change nothing")
}
