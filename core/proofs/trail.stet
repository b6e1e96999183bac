// Why each state in a trail has its layout's fingerprint.

part of trail

spec fn State.is_of(
  self,
  layout: Layout,
  framing: Framing,
  tables: Tables,
  method: Method,
) -> Bool {
  opaque

  layout.has_frame(framing.frame)
    and framing.suits(tables, method)
    and are_sums(tables, method, @sums, layout, framing.frame)
    and is_fingerprint(@least.fingerprint(), tables.basis, layout, framing.frame)
}

spec fn Framing.suits(self, tables: Tables, method: Method) -> Bool {
  method != :anchored or tables.are_anchors(@anchors, @frame)
}

spec fn Trail.has_size_of(self, layout: Layout) -> Bool {
  are_size_terms(@size_terms, layout.rules, layout.width, layout.height)
}

spec fn Trail.can_save(self, sums: Lanes, framed_at: Depth, layout: Layout) -> Bool {
  framing = @framings[framed_at]
  layout.has_frame(framing.frame)
    and framing.suits(@tables, @method)
    and are_sums(@tables, @method, sums, layout, framing.frame)
    and @has_size_of(layout)
}

// Returns the cell that's weighted as if it were at the top left.
spec fn offset_of(method: Method, frame: Frame) -> Point {
  if method == :follows_frame { Point { x: frame.x, y: frame.y } } else { Point { x: 0, y: 0 } }
}

spec fn origin_of(tables: Tables, method: Method, frame: Frame, turn: Orientation) -> Point {
  (origin, offset) = (tables.origin(turn), offset_of(method, frame))
  Point { x: origin.x + offset.x, y: origin.y + offset.y }
}

// Whether these are the sums that a method keeps for a layout. The frame needn't be the layout's.
spec fn are_sums(
  tables: Tables,
  method: Method,
  sums: Lanes,
  layout: Layout,
  frame: Frame,
) -> Bool {
  opaque

  claim if result { are_for(tables, method, layout) }

  are_for(tables, method, layout) and every lane, turn in tables.rules.turns {
    sum = sum_of(tables.basis, layout, turn, origin_of(tables, method, frame, turn))
    sums[lane] == if method == :fixed { plus(sum, size_term_of(layout, turn)) } else { sum }
  }
}

spec fn size_term_of(layout: Layout, turn: Orientation) -> Residue {
  size_term(layout.rules, layout.width, layout.height, turn)
}

spec fn are_for(tables: Tables, method: Method, layout: Layout) -> Bool {
  tables.serve(layout) and match method {
    :fixed => layout.rules.shifts == :fixed
      and layout.width == tables.width()
      and layout.height == tables.height()
    :follows_frame => layout.rules.shifts == :both and never_reverses(layout.rules)
    :anchored => true
  }
}

proof fn state_can_be_saved(trail: Trail, depth: Depth, layout: Layout) {
  spec state = trail.states[depth]

  require trail.holds(depth, layout)

  claim state.framed_at <= depth, trail.can_save(state.sums, state.framed_at, layout)
}

proof fn blank_sums(
  tables: Tables,
  method: Method,
  size_terms: Lanes,
  sums: Lanes,
  layout: Layout,
  frame: Frame,
) {
  require are_for(tables, method, layout), layout.is_blank()
  require are_size_terms(size_terms, layout.rules, layout.width, layout.height)
  require sums == if method == :fixed { size_terms } else { zeros }

  claim are_sums(tables, method, sums, layout, frame)

  prove every turn in tables.rules.turns {
    sum_of(tables.basis, layout, turn, origin_of(tables, method, frame, turn)) == 0
  } by {
    blank_sum(tables.basis, layout, turn, origin_of(tables, method, frame, turn))
  }
}

proof fn sums_after_edit(
  tables: Tables,
  method: Method,
  before: Lanes,
  after: Lanes,
  layout: Layout,
  frame: Frame,
  x: Int,
  y: Int,
  kind: Kind,
) {
  spec offset = offset_of(method, frame)

  require are_sums(tables, method, before, layout, frame),
    layout.has_cell(x, y),
    layout.rules.kinds.has(kind)
  require tables.is_update(after, before, x - offset.x, y - offset.y, layout.at(x, y), kind)

  claim are_sums(tables, method, after, layout.with_cell(x, y, kind), frame)

  (across, down) = (x - offset.x, y - offset.y)
  prove every lane, turn in tables.rules.turns {
    sum = sum_of(
      tables.basis,
      layout.with_cell(x, y, kind),
      turn,
      origin_of(tables, method, frame, turn),
    )
    after[lane] == if method == :fixed { plus(sum, size_term_of(layout, turn)) } else { sum }
  } by {
    origin = origin_of(tables, method, frame, turn)
    change =
      minus(tables.key(lane, across, down, kind), tables.key(lane, across, down, layout.at(x, y)))
    sum_after_edit(tables.basis, layout, turn, origin, x, y, kind)
    sums_regroup(change, sum_of(tables.basis, layout, turn, origin), size_term_of(layout, turn))
  }
}

proof fn sums_regroup(a: Residue, b: Residue, c: Residue) {
  claim plus(a, b) == plus(b, a), plus(plus(a, b), c) == plus(a, plus(b, c))
}

proof fn sums_after_move(
  tables: Tables,
  before: Lanes,
  after: Lanes,
  layout: Layout,
  from: Frame,
  to: Frame,
) {
  require are_sums(tables, :follows_frame, before, layout, from)
  require tables.is_move(after, before, from.x - to.x, from.y - to.y)

  claim are_sums(tables, :follows_frame, after, layout, to)

  prove every lane, turn in tables.rules.turns {
    after[lane] == sum_of(tables.basis, layout, turn, origin_of(tables, :follows_frame, to, turn))
  } by {
    sum_after_move(
      tables.basis,
      layout,
      turn,
      origin_of(tables, :follows_frame, from, turn),
      origin_of(tables, :follows_frame, to, turn),
    )
  }
}

proof fn larger_frame_has_cell(layout: Layout, change: CellChange, first: Frame, last: Frame) {
  require change.suits(layout), layout.has_frame(first), change.made_to(layout).has_frame(last)

  claim if change.from == change.to {
    change.made_to(layout) == layout and first == last
  } else {
    is_inside(if change.to == blank { first } else { last }, change.x, change.y)
  }

  edit_reverses(layout, change.made_to(layout), change.x, change.y, change.from, change.to)
  blank_outside_frame(layout, first, change.x, change.y)
}

proof fn anchored_sums_are_hashes(
  trail: Trail,
  sums: Lanes,
  framed_at: Depth,
  anchored: Lanes,
  layout: Layout,
) {
  spec tables = trail.tables
  spec framing = trail.framings[framed_at]

  require trail.can_save(sums, framed_at, layout)
  require every lane in 0..8 {
    anchored[lane]
      == if trail.method == :anchored {
        plus(times(sums[lane], framing.anchors[lane]), trail.size_terms[lane])
      } else {
        sums[lane]
      }
  }

  claim every lane, turn in tables.rules.turns {
    anchored[lane] == hash_of(tables.basis, layout, framing.frame, turn)
  } by {
    (origin, corner) =
      (origin_of(tables, trail.method, framing.frame, turn), corner_of(framing.frame, turn))
    if trail.method != :anchored {
      prove origin == corner  // So these sums need no anchors.
    } else if framing.frame.width == 0 or framing.frame.height == 0 {
      empty_frame_is_blank(layout, framing.frame)
      blank_sum(tables.basis, layout, turn, origin)
    } else {
      sum_after_move(tables.basis, layout, turn, origin, corner)
      unfold tables.are_anchors(framing.anchors, framing.frame)
    }
  }
}
