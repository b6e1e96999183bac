// Why adding a shape keeps the claims on Kinds.

part of kinds

// A kind turns into others in the table, never into blank or out of it, and its turns combine.
spec fn is_good_row(rows: [[Kind; 8]], kind: Int) -> Bool {
  0 <= kind < rows.size and Int(rows[kind][0]) == kind and every first in 0..8 {
    turned = Int(rows[kind][first])
    turned < rows.size and (turned == 0) == (kind == 0) and every second in 0..8 {
      rows[turned][second] == rows[kind][Int(Orientation.all[first].then(Orientation.all[second]))]
    }
  }
}

spec fn shapes_in(recipe: Int) -> List<Shape> {
  if recipe < 8 { [] } else { shapes_in(recipe / 8) + [Shape.all[recipe % 8]] }
}

spec fn recipe_of(shapes: [Shape]) -> Int {
  last = shapes.last() else return 1
  earlier = recipe_of(shapes[..shapes.size - 1])
  if 0 < earlier < 1 << 51 { earlier * 8 + Int(last) } else { 0 }
}

spec fn count_by_shapes(shapes: [Shape]) -> Int {
  last = shapes.last() else return 1
  count_by_shapes(shapes[..shapes.size - 1]) + shape_forms[Int(last)].count
}

spec fn turned_by_shapes(shapes: [Shape], kind: Int, turn: Int) -> Int {
  require 0 <= turn < 8

  last = shapes.last() else return 0
  earlier = shapes[..shapes.size - 1]
  first = count_by_shapes(earlier)
  if first <= kind < first + 8 {
    first + shape_forms[Int(last)].turned[kind - first][turn]
  } else {
    turned_by_shapes(earlier, kind, turn)
  }
}

spec fn follows_shapes(rows: [[Kind; 8]], shapes: [Shape]) -> Bool {
  rows.size == count_by_shapes(shapes) and every kind in 0..rows.size {
    every turn in 0..8 {
      Int(rows[kind][turn]) == turned_by_shapes(shapes, kind, turn)
    }
  }
}

// Whether these are the earlier rows, and then the rows of a shape's first few forms.
spec fn has_added(rows: [[Kind; 8]], before: [[Kind; 8]], forms: Forms, count: Int) -> Bool {
  0 <= count <= 8
    and rows.size == before.size + count
    and (every kind in 0..before.size { rows[kind] == before[kind] })
    and every kind in before.size..rows.size {
      every turn in 0..8 {
        Int(rows[kind][turn]) == before.size + forms.turned[kind - before.size][turn]
      }
    }
}

proof fn added_rows_are_good(rows: [[Kind; 8]], before: [[Kind; 8]], forms: Forms) {
  require has_added(rows, before, forms, forms.count), before.size > 0
  require every kind in 0..before.size { is_good_row(before, kind) }

  claim every kind in 0..rows.size { is_good_row(rows, kind) } by {
    if kind < before.size {
      prove is_good_row(before, kind)
    } else {
      prove turns_consistently(forms.turned, forms.count, Form(kind - before.size))
    }
  }
}

proof fn added_rows_follow_shapes(
  rows: [[Kind; 8]],
  before: [[Kind; 8]],
  shapes: [Shape],
  shape: Shape,
) {
  spec forms = shape_forms[Int(shape)]

  require follows_shapes(before, shapes), has_added(rows, before, forms, forms.count)

  claim follows_shapes(rows, shapes + [shape])
}

proof fn first_shapes_count_less(shapes: [Shape], count: Int) {
  require 0 <= count <= shapes.size
  decreases shapes.size

  claim count_by_shapes(shapes[..count]) <= count_by_shapes(shapes)

  if count < shapes.size { first_shapes_count_less(shapes[..shapes.size - 1], count) }
}
