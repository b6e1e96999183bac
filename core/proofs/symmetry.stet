// Why layouts that are the same have the same fingerprint.
//
// Each hash of one layout is another turn's hash of the other, so they have the same least one.

import ../basis { Basis }
import ../kinds { Kind, Kinds, blank, kinds_combine }
import ../model/hashing { Point, corner_of, hash_of, is_fingerprint, sum_of, term }
import ../model/layout { Layout }
import ../model/moves { carries_cell, landing, moves_onto }
import ../orientation { Orientation }
import ../rules { allowed_turns_combine }
import ../transform { Transform }
import ../zobrist { Fingerprint, size_term }
import ./cells { edit_changes_one_cell, edit_reverses }
import ./frames { empty_frame_is_blank }
import ./matches { Framed, cell_is_carried, move_is_match }
import ./sums { blank_sum, sum_after_edit }

pub proof fn move_keeps_value(
  basis: Basis,
  from: Framed,
  to: Framed,
  transform: Transform,
  ours: Fingerprint,
  theirs: Fingerprint,
) {
  require moves_onto(transform, from.layout, to.layout)
  require is_fingerprint(ours, basis, from.layout, from.frame),
    is_fingerprint(theirs, basis, to.layout, to.frame)

  claim ours.value == theirs.value

  (rules, back) = (from.layout.rules, transform.turn.inverse())
  allowed_turns_combine(rules, transform.turn, theirs.orientation)
  allowed_turns_combine(rules, back, ours.orientation)
  move_keeps_hash(basis, from, to, transform, theirs.orientation)
  move_keeps_hash(basis, from, to, transform, back.then(ours.orientation))
}

proof fn move_keeps_hash(
  basis: Basis,
  from: Framed,
  to: Framed,
  transform: Transform,
  turn: Orientation,
) {
  spec both = transform.turn.then(turn)

  require moves_onto(transform, from.layout, to.layout)

  claim hash_of(basis, to.layout, to.frame, turn) == hash_of(basis, from.layout, from.frame, both)

  (rules, corner) = (from.layout.rules, corner_of(from.frame, both))
  move_is_match(from, to, transform)

  // The size terms agree, which leaves the sums.
  prove size_term(rules, to.layout.width, to.layout.height, turn)
    == size_term(rules, from.layout.width, from.layout.height, both)
  if from.is_empty() {
    // Both layouts are blank, so both sums are 0.
    empty_frame_is_blank(from.layout, from.frame)
    empty_frame_is_blank(to.layout, to.frame)
    blank_sum(basis, from.layout, both, corner)
    blank_sum(basis, to.layout, turn, corner_of(to.frame, turn))
  } else {
    move_keeps_sum(basis, from.layout, to.layout, transform, turn, corner, from.layout.cells.size)
  }
}

// This clears the first layout's cells one by one, from `end` backward, along with the cells that
// they land on. Each pair adds the same term to the two sums.
proof fn move_keeps_sum(
  basis: Basis,
  from: Layout,
  to: Layout,
  transform: Transform,
  turn: Orientation,
  origin: Point,
  end: Int,
) {
  spec both = transform.turn.then(turn)
  spec to_origin = landing(transform, from, origin)

  require moves_onto(transform, from, to), 0 <= end <= from.cells.size
  require every cell in end..from.cells.size { from.cells[cell] == blank }
  decreases end

  claim sum_of(basis, to, turn, to_origin) == sum_of(basis, from, both, origin)

  if end == 0 {
    blank_moves_to_blank(from, to, transform)
    blank_sum(basis, from, both, origin)
  } else if from.cells[end - 1] == blank {
    move_keeps_sum(basis, from, to, transform, turn, origin, end - 1)
  } else {
    cell = Point { x: (end - 1) % from.width, y: (end - 1) / from.width }
    target = landing(transform, from, cell)
    (kind, turned) = (from.at(cell.x, cell.y), to.at(target.x, target.y))
    cell_is_carried(transform, from, to, cell)
    (from_rest, to_rest) =
      (from.with_cell(cell.x, cell.y, blank), to.with_cell(target.x, target.y, blank))
    move_survives_clearing(from, to, transform, cell)
    move_keeps_sum(basis, from_rest, to_rest, transform, turn, origin, end - 1)

    edit_reverses(from, from_rest, cell.x, cell.y, kind, blank)
    edit_reverses(to, to_rest, target.x, target.y, turned, blank)
    sum_after_edit(basis, from_rest, both, origin, cell.x, cell.y, kind)
    sum_after_edit(basis, to_rest, turn, to_origin, target.x, target.y, turned)
    terms_combine(
      basis,
      from.rules.kinds,
      transform.turn,
      turn,
      kind,
      cell.x - origin.x,
      cell.y - origin.y,
    )
  }
}

proof fn terms_combine(
  basis: Basis,
  kinds: Kinds,
  first: Orientation,
  second: Orientation,
  kind: Kind,
  right: Int,
  down: Int,
) {
  spec step = first.step(right, down)

  require kinds.has(kind)

  claim term(basis, kinds, second, kinds.turned(kind, first), step.0, step.1)
    == term(basis, kinds, first.then(second), kind, right, down)

  kinds_combine(kinds, kind, first, second)
}

proof fn move_survives_clearing(from: Layout, to: Layout, transform: Transform, cell: Point) {
  spec target = landing(transform, from, cell)

  require moves_onto(transform, from, to),
    from.has_cell(cell.x, cell.y),
    to.has_cell(target.x, target.y)

  claim moves_onto(
    transform,
    from.with_cell(cell.x, cell.y, blank),
    to.with_cell(target.x, target.y, blank),
  )

  (from_rest, to_rest) =
    (from.with_cell(cell.x, cell.y, blank), to.with_cell(target.x, target.y, blank))
  prove every other: Point { carries_cell(transform, from_rest, to_rest, other) } by {
    cell_is_carried(transform, from, to, other)
    edit_changes_one_cell(from, cell.x, cell.y, blank, other.x, other.y)
  }
}

proof fn blank_moves_to_blank(from: Layout, to: Layout, transform: Transform) {
  require moves_onto(transform, from, to), from.is_blank()

  claim to.is_blank()

  corner = landing(transform, from, Point { x: 0, y: 0 })
  prove every cell in 0..to.cells.size { to.cells[cell] == blank } by {
    (x, y) = transform.turn.inverse().step(cell % to.width - corner.x, cell / to.width - corner.y)
    cell_is_carried(transform, from, to, Point { x, y })
  }
}
