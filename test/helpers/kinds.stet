// The kinds of cell that the tests and the benchmarks share.

import gridprint { Kind, Kinds, Orientation, Rules, Shape, Shifts }

pub fn kinds_of(shapes: [Shape]) -> Kinds {
  var kinds = Kinds()
  for shape in shapes {
    _ = kinds.add(shape) catch _ { panic("there's room for the shapes") }
  }

  kinds
}

// This is a picture in any kinds whose first shape is plain, as the magazine's is.
pub const picture_kind: Kind = 1

// The magazine has a picture, an arrow and a bent arrow, which make 14 kinds with blank. Any more
// are plain.
pub fn magazine_kinds(count: Int = 14) -> Kinds {
  kinds_of([Shape.plain, :arrow, :bent_arrow] + List.filled(count - 14, Shape.plain))
}

pub fn magazine_rules(
  turns: [Orientation] = Orientation.all,
  shifts: Shifts = :both,
  kind_count: Int = 14,
) -> Rules {
  Rules(magazine_kinds(kind_count), turns, shifts)
}
