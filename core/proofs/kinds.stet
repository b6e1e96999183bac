// Why adding a shape keeps the claims on Kinds.

part of kinds

// A kind turns into others in the table, never into blank or out of it, and its turns combine.
spec fn is_good_row(rows: [[Kind; 8]], kind: Int) -> Bool {
  0 <= kind < rows.size and Int(rows[kind][0]) == kind and every first in 0..8 {
    turned = Int(rows[kind][first])
    turned < rows.size and (turned == 0) == (kind == 0) and every second in 0..8 {
      rows[turned][second] == rows[kind][Int(Orientation.all[first].then(Orientation.all[second]))]
    }
  }
}

spec fn count_by_recipe(recipe: Int) -> Int {
  if recipe < 8 { 1 } else { count_by_recipe(recipe / 8) + shape_forms[recipe % 8].count }
}

spec fn turned_by_recipe(recipe: Int, kind: Int, turn: Int) -> Int {
  require 0 <= turn < 8

  if recipe < 8 { return 0 }
  first = count_by_recipe(recipe / 8)
  if first <= kind < first + 8 {
    first + shape_forms[recipe % 8].turned[kind - first][turn]
  } else {
    turned_by_recipe(recipe / 8, kind, turn)
  }
}

spec fn follows_recipe(rows: [[Kind; 8]], recipe: Int) -> Bool {
  rows.size == count_by_recipe(recipe) and every kind in 0..rows.size {
    every turn in 0..8 {
      Int(rows[kind][turn]) == turned_by_recipe(recipe, kind, turn)
    }
  }
}

// Whether these are the earlier rows, and then the rows of a shape's first few forms.
spec fn has_added(rows: [[Kind; 8]], before: [[Kind; 8]], forms: Forms, count: Int) -> Bool {
  0 <= count <= 8
    and rows.size == before.size + count
    and (every kind in 0..before.size { rows[kind] == before[kind] })
    and every kind in before.size..rows.size {
      every turn in 0..8 {
        Int(rows[kind][turn]) == before.size + forms.turned[kind - before.size][turn]
      }
    }
}

proof fn added_rows_are_good(rows: [[Kind; 8]], before: [[Kind; 8]], forms: Forms) {
  require has_added(rows, before, forms, forms.count), before.size > 0
  require every kind in 0..before.size { is_good_row(before, kind) }

  claim every kind in 0..rows.size { is_good_row(rows, kind) } by {
    if kind < before.size {
      prove is_good_row(before, kind)
    } else {
      prove turns_consistently(forms.turned, forms.count, Form(kind - before.size))
    }
  }
}

proof fn added_rows_follow_recipe(
  rows: [[Kind; 8]],
  before: [[Kind; 8]],
  recipe: Int,
  shape: Shape,
) {
  spec forms = shape_forms[Int(shape)]

  require recipe > 0, follows_recipe(before, recipe), has_added(rows, before, forms, forms.count)

  claim follows_recipe(rows, recipe * 8 + Int(shape))
}
