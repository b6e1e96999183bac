// The kinds of cell that a grid can hold, and what each becomes when the grid is turned.

part proofs/kinds

import ./orientation { Orientation }

// Kinds are numbered in the order that they were added, after blank.
pub type Kind = distinct u8

// An empty cell. A shift moves all the other cells over a background of these.
pub const blank: Kind = 0

// A cell takes one byte.
const max_kinds = 256

// How a cell responds to being turned. Every figure in a square behaves like one of these.
pub type Shape =
  | plain           // ■ has 1 form.
  | bar             // ─ has 2 forms.
  | slash           // / has 2 forms.
  | swirl           // ↻ has 2 forms.
  | arrow           // → has 4 forms.
  | diagonal_arrow  // ↘ has 4 forms.
  | zigzag          // Z has 4 forms.
  | bent_arrow      // ↴ has 8 forms, as does any figure with no symmetry.

// Whether a turn leaves a shape's figure, as it's drawn above, looking the same.
table is_unchanged(shape: Shape, turn: Orientation) -> Bool {
  _               | :identity                                => true
  :plain          | _                                        => true
  :bar            | :rotate_180 or :flip_left_right or :flip_up_down => true
  :slash          | :rotate_180 or :transpose or :anti_transpose => true
  :swirl          | :rotate_90 or :rotate_180 or :rotate_270 => true
  :arrow          | :flip_up_down                            => true
  :diagonal_arrow | :transpose                               => true
  :zigzag         | :rotate_180                              => true
  _               | _                                        => false
}

// A shape's forms are numbered from 0, and `turned` says what each becomes in each orientation.
type Forms { count: Size, turned: [[Form; 8]; 8] }
  where 1 <= count <= 8, every form in 0..count { turns_consistently(turned, count, Form(form)) }

type Form = Int where 0 <= it < 8

fn turns_consistently(turned: [[Form; 8]; 8], count: Size, form: Form) -> Bool {
  turned[form][0] == form and every first in 0..8 {
    turned[form][first] < count and every second in 0..8 {
      both = Orientation.all[first].then(Orientation.all[second])
      turned[turned[form][first]][second] == turned[form][Int(both)]
    }
  }
}

// The build works these out, and so it's the build that tests their `where`.
const shape_forms: List<Forms> = Shape.all.map(forms_of)

fn forms_of(shape: Shape) -> Forms {
  forms = Orientation.all.filter(turn => form_after(shape, turn) == turn)
  var turned = [[Form(0); 8]; 8]
  for number, form in forms {
    for turn in Orientation.all {
      turned[number][Int(turn)] =
        forms.find(form_after(shape, form.then(turn))) else panic("every form is listed")
    }
  }

  Forms { count: forms.size, turned }
}

pub type Kinds {
  // There's a row for each kind, which says what it becomes in each orientation.
  rows: List<[Kind; 8]>,
  // In the order that they were added.
  internal readonly shapes: List<Shape> = [],
  // A 1, and then three bits for each shape that was added. It's 0 once they no longer fit.
  internal readonly recipe: Recipe = 1,
}
  claim 1 <= @rows.size <= max_kinds
  claim every kind in 0..@rows.size { is_good_row(@rows, kind) }
  // The shapes leave nothing out, and nor does a recipe.
  claim follows_shapes(@rows, @shapes), @shapes.size < @rows.size
  claim @recipe == recipe_of(@shapes), @recipe == 0 or @shapes == shapes_in(@recipe)

type Recipe = u64 where it < 1 << 54

pub data TooManyKinds {}

TooManyKinds is Shown {
  fn text(self) -> Text {
    "a grid can have at most {max_kinds} kinds of cell, including blank"
  }
}

// Returns a set of kinds that has only blank.
pub fn Kinds.new() -> Kinds { Kinds { rows: [[blank; 8]] } }

// Counts the kinds, including blank and each form of a directional cell.
pub fn Kinds.count(self) -> Size { @rows.size }

pub fn Kinds.has(self, kind: Kind) -> Bool { Int(kind) < @rows.size }

internal spec fn Kinds.has_room_for(self, shape: Shape) -> Bool {
  @rows.size + shape_forms[Int(shape)].count <= max_kinds
}

// Adds a kind for each form of a shape, and returns the one that's drawn beside it in Shape.
// `turned` gives the others. Since callers never write the rows, the rows can't disagree.
pub fn Kinds.add(edit self, shape: Shape) -> Kind fails TooManyKinds {
  claim fails == (old @rows.size + shape_forms[Int(shape)].count > max_kinds)
  claim if fails { identical(self, old self) } else { @shapes == old @shapes + [shape] }

  // The earlier kinds turn as they did, and none of the new forms is one of them.
  claim (old @rows).is_prefix_of(@rows)
  claim if succeeds {
    @has(result) and every turn: Orientation { not (old self).has(@turned(result, turn)) }
  }

  // A turn gives another kind exactly when it changes the figure.
  claim if succeeds {
    @has(result) and every turn: Orientation {
      (@turned(result, turn) == result) == is_unchanged(shape, turn)
    }
  }

  forms = shape_forms[Int(shape)]
  first = @rows.size
  if first + forms.count > max_kinds { fail TooManyKinds {} }

  spec before = @rows
  for form in 0..forms.count {
    invariant has_added(@rows, before, forms, form)

    var row = [blank; 8]
    for turn in 0..8 { row[turn] = Kind(first + forms.turned[form][turn]) }
    @rows.push(row)
  }

  proof added_rows_are_good(@rows, before, forms)
  proof added_rows_follow_shapes(@rows, before, @shapes, shape)
  @shapes.push(shape)
  @recipe = if 0 < @recipe < 1 << 51 { @recipe * 8 + u64(Int(shape)) } else { 0 }
  Kind(first)
}

// Returns what a cell of this kind becomes when its grid is turned.
pub fn Kinds.turned(self, kind: Kind, turn: Orientation) -> Kind {
  require @has(kind)

  claim @has(result), (result == blank) == (kind == blank)
  claim if turn == :identity { result == kind }

  @rows[Int(kind)][Int(turn)]
}

// Returns the form that a turn gives a shape. A form is named by the first turn that gives it.
fn form_after(shape: Shape, turn: Orientation) -> Orientation {
  Orientation.all.first_where(form => is_unchanged(shape, turn.then(form.inverse())))
    else panic("a turn and its inverse change nothing")
}

// Turning a cell twice gives the kind that the combined orientation does.
internal proof fn kinds_combine(kinds: Kinds, kind: Kind, first: Orientation, second: Orientation) {
  require kinds.has(kind)

  claim kinds.turned(kinds.turned(kind, first), second) == kinds.turned(kind, first.then(second))
}

internal proof fn recipe_decides_kinds(a: Kinds, b: Kinds) {
  require a.recipe == b.recipe, a.recipe != 0

  claim a == b
}

// Adding a set's shapes again, in order, never runs out of room, and gives the same set.
internal proof fn shapes_rebuild_kinds(kinds: Kinds, original: Kinds) {
  claim if kinds.shapes == original.shapes { kinds == original }
  claim if kinds.shapes.is_prefix_of(original.shapes)
      and original.shapes.get(kinds.shapes.size) is some(next) {
    kinds.has_room_for(next)
  }

  if kinds.shapes.size < original.shapes.size {
    first_shapes_count_less(original.shapes, kinds.shapes.size + 1)
  }
}
