// Why a template and some changes stand for a whole layout.

part of template

proof fn change_is_listed(
  groups: [Group],
  before: [Group],
  count: Int,
  page: [Kind],
  layout: Layout,
  end: Int,
  change: Change,
) {
  spec cell = change.cell(layout)

  require lists_changes(before, count, page, layout, end), groups.size == before.size
  require count < groups.size * group_size, numbered_change(groups, count) == change
  require every number in 0..count {
    numbered_change(groups, number) == numbered_change(before, number)
  }

  require every group in groups {
    every other in group { other.is_in(layout) }
  }

  require end <= cell, differ_at(page, layout.cells, cell)
  require every skipped in end..cell { not differ_at(page, layout.cells, skipped) }

  claim lists_changes(groups, count + 1, page, layout, cell + 1)
}

spec fn TurnedPage.cell_for(self, x: Int, y: Int) -> Int { strided(@origin, @across, @down, x, y) }

spec fn strided(origin: Int, across: Int, down: Int, x: Int, y: Int) -> Int {
  opaque

  origin + x * across + y * down
}

spec fn TurnedPage.has_shape(self, page: Layout, turn: Orientation) -> Bool {
  @cells.size == page.cells.size
    and @width == turn.dimensions(page.width, page.height).0
    and are_strides(@origin, @across, @down, page, turn)
}

spec fn are_strides(origin: Int, across: Int, down: Int, page: Layout, turn: Orientation) -> Bool {
  opaque

  (width, _) = turn.dimensions(page.width, page.height)
  (left, top) = turn.position(0, 0, page.width, page.height)
  origin == top * width + left
    and across == turn.step(1, 0).1 * width + turn.step(1, 0).0
    and down == turn.step(0, 1).1 * width + turn.step(0, 1).0
}

spec fn TurnedPage.has_cells_before(
  self,
  end_x: Int,
  end_y: Int,
  page: Layout,
  turn: Orientation,
) -> Bool {
  every y in 0..page.height {
    every x in 0..page.width {
      if y < end_y or (y == end_y and x < end_x) {
        @cells.get(@cell_for(x, y)) == page.rules.kinds.turned(page.at(x, y), turn)
      }
    }
  }
}

spec fn TurnedPage.is_turned(self, page: Layout, turn: Orientation) -> Bool {
  opaque

  claim if result { @has_shape(page, turn) }

  @has_shape(page, turn) and @has_cells_before(0, page.height, page, turn)
}

proof fn cell_for_position(turned: TurnedPage, page: Layout, turn: Orientation, x: Int, y: Int) {
  spec target = turn.position(x, y, page.width, page.height)
  spec cell = turned.cell_for(x, y)

  require turned.has_shape(page, turn), page.has_cell(x, y)

  claim cell == target.1 * turned.width + target.0, 0 <= cell < turned.cells.size
  claim (cell % turned.width, cell / turned.width) == target

  prove cell == target.1 * turned.width + target.0
}

proof fn cell_is_turned(
  turned: TurnedPage,
  before: TurnedPage,
  page: Layout,
  turn: Orientation,
  x: Int,
  y: Int,
) {
  require before.has_shape(page, turn),
    before.has_cells_before(x, y, page, turn),
    page.has_cell(x, y)
  require (turned.origin, turned.across, turned.down) == (before.origin, before.across, before.down)
  require 0 <= before.cell_for(x, y) < before.cells.size
  require turned.cells == before.cells.with_item_at(
    before.cell_for(x, y),
    page.rules.kinds.turned(page.at(x, y), turn),
  )

  claim turned.has_cells_before(x + 1, y, page, turn)

  cell_for_position(before, page, turn, x, y)
  prove every row in 0..page.height {
    every column in 0..page.width {
      before.cell_for(column, row) != before.cell_for(x, y) or (column, row) == (x, y)
    }
  } by {
    cell_for_position(before, page, turn, column, row)
  }
}

proof fn identity_keeps_page(template: Template) {
  claim template.turned_pages[0].width == template.page.width,
    template.turned_pages[0].cells == template.page.cells

  (turned, page) = (template.turned_pages[Int(Orientation.identity)], template.page)
  prove page.rules.turns.has(:identity)
  prove turned.is_turned(page, :identity)
  prove every cell in 0..page.cells.size { turned.cells[cell] == page.cells[cell] } by {
    position_of_cell(page, cell)
    cell_for_position(turned, page, :identity, cell % page.width, cell / page.width)
  }
}

// Whether each cell has a kind that one of the first few changes gives it, or else the page's.
spec fn has_changes(cells: [Kind], page: Layout, groups: [Group], count: Int) -> Bool {
  cells.size == page.cells.size
    and count <= groups.size * group_size
    and every cell, kind in cells {
      (any number in 0..count {
        numbered_change(groups, number).cell(page) == cell
          and numbered_change(groups, number).kind() == kind
      })
        or (kind == page.cells[cell]
          and every number in 0..count { numbered_change(groups, number).cell(page) != cell })
    }
}

proof fn changes_rebuild_layout(
  template: Template,
  cells: [Kind],
  groups: [Group],
  count: Int,
  layout: Layout,
) {
  require template.describes(layout, groups, count),
    has_changes(cells, template.page, groups, groups.size * group_size)

  claim cells == layout.cells

  unfold are_changes(groups, count, template.page.cells, layout)
  prove every number in 0..groups.size * group_size {
    change = numbered_change(groups, number)
    change.cell(template.page) == change.cell(layout)
      and layout.cells.get(change.cell(layout)) == change.kind()
  } by {
    cell_at_position(
      layout,
      numbered_change(groups, number).x(),
      numbered_change(groups, number).y(),
    )
  }
}

spec fn TurnedPage.finds(
  self,
  change: Change,
  cells: [Kind],
  slide: Int,
  unturned: Unturned,
) -> Bool {
  opaque

  cells.get(@cell_for(change.x(), change.y()) + slide) == unturned[Int(change.kind())]
}

// Returns the cells that still overlap another page's, once that has slid along by this many.
spec fn overlap_of(cells: [Kind], slide: Int) -> [Kind] {
  require -cells.size <= slide <= cells.size

  cells[max(slide, 0)..cells.size + min(slide, 0)]
}

// What `confirms` tests.
spec fn TurnedPage.is_slid_with_changes(
  self,
  cells: [Kind],
  slide: Int,
  groups: [Group],
  count: Int,
  unturned: Unturned,
) -> Bool {
  opaque

  claim if result {
    cells.size == @cells.size and -cells.size <= slide <= cells.size
  }

  cells.size == @cells.size
    and -cells.size <= slide <= cells.size
    and (every group in groups {
      every change in group { @finds(change, cells, slide, unturned) }
    })
    and other_differences(
      overlap_of(cells, slide),
      overlap_of(@cells, -slide),
      overlap_of(cells, slide).size,
      [],
    ) == count
}

// The changes account for all of the differences, so every cell in the overlap is the layout's.
proof fn slid_page_has_cell(
  turned: TurnedPage,
  page: Layout,
  turn: Orientation,
  cells: [Kind],
  slide: Int,
  groups: [Group],
  count: Int,
  unturned: Unturned,
  layout: Layout,
  x: Int,
  y: Int,
) {
  require turned.is_turned(page, turn.inverse()), is_unturned(unturned, page.rules.kinds, turn)
  require layout.is_on_page(page.rules, page.width, page.height),
    are_changes(groups, count, page.cells, layout)
  require turned.is_slid_with_changes(cells, slide, groups, count, unturned)
  require page.has_cell(x, y), 0 <= turned.cell_for(x, y) + slide < cells.size

  claim cells[turned.cell_for(x, y) + slide]
    == page.rules.kinds.turned(layout.at(x, y), turn.inverse())

  (kinds, back, skipped) = (page.rules.kinds, turn.inverse(), max(-slide, 0))
  (ours, theirs) = (overlap_of(cells, slide), overlap_of(turned.cells, -slide))
  known = changed_cells(turned, groups, count, skipped)
  prove every number in 0..count {
    change = numbered_change(groups, number)
    differ_at(ours, theirs, known[number])
      and ours[known[number]] == kinds.turned(layout.at(change.x(), change.y()), back)
  } by {
    change = numbered_change(groups, number)
    counted_change_differs(groups, count, page, layout, number)
    prove turned.finds(change, cells, slide, unturned)
    kinds_combine(kinds, change.kind(), back, turn)
    kinds_combine(kinds, page.at(change.x(), change.y()), back, turn)
  }

  prove every number in 0..count {
    every earlier in 0..number { known[earlier] != known[number] }
  } by {
    (first, second) = (numbered_change(groups, earlier), numbered_change(groups, number))
    counted_change_differs(groups, count, page, layout, earlier)
    counted_change_differs(groups, count, page, layout, number)
    cell_for_position(turned, page, back, first.x(), first.y())
    cell_for_position(turned, page, back, second.x(), second.y())
  }

  cell_for_position(turned, page, back, x, y)
  prove every number in 0..count {
    change = numbered_change(groups, number)
    (known[number] == turned.cell_for(x, y) - skipped) == (change.x() == x and change.y() == y)
  } by {
    cell_for_position(
      turned,
      page,
      back,
      numbered_change(groups, number).x(),
      numbered_change(groups, number).y(),
    )
  }

  differences_are_all_known(ours, theirs, known, turned.cell_for(x, y) - skipped)
  if not known.has(turned.cell_for(x, y) - skipped) {
    unlisted_cell_is_unchanged(groups, count, page, layout, x, y)
  }
}

spec fn changed_cells(turned: TurnedPage, groups: [Group], count: Int, skipped: Int) -> List<Int> {
  opaque

  require 0 <= count <= groups.size * group_size

  claim result.size == count
  claim every number in 0..count {
    change = numbered_change(groups, number)
    result[number] == turned.cell_for(change.x(), change.y()) - skipped
  }

  if count == 0 { return [] }
  last = numbered_change(groups, count - 1)
  changed_cells(turned, groups, count - 1, skipped)
    + [turned.cell_for(last.x(), last.y()) - skipped]
}

proof fn counted_change_differs(
  groups: [Group],
  count: Int,
  page: Layout,
  layout: Layout,
  number: Int,
) {
  spec change = numbered_change(groups, number)

  require layout.is_on_page(page.rules, page.width, page.height),
    are_changes(groups, count, page.cells, layout)
  require 0 <= number < count <= groups.size * group_size

  claim page.has_cell(change.x(), change.y())
  claim layout.at(change.x(), change.y()) == change.kind(),
    page.at(change.x(), change.y()) != change.kind()
}

proof fn unlisted_cell_is_unchanged(
  groups: [Group],
  count: Int,
  page: Layout,
  layout: Layout,
  x: Int,
  y: Int,
) {
  require layout.is_on_page(page.rules, page.width, page.height),
    are_changes(groups, count, page.cells, layout)
  require count <= groups.size * group_size, page.has_cell(x, y)
  require every number in 0..count {
    numbered_change(groups, number).x() != x or numbered_change(groups, number).y() != y
  }

  claim layout.at(x, y) == page.at(x, y)

  prove every number in 0..count {
    numbered_change(groups, number).cell(layout) != y * layout.width + x
  }
}

proof fn slid_page_is_move(
  template: Template,
  grid: Framed,
  transform: Transform,
  groups: [Group],
  count: Int,
  unturned: Unturned,
  stored: Framed,
) {
  spec turn = transform.turn
  spec turned = template.turned_pages[Int(turn)]
  spec slide = -(transform.right * turned.across + transform.down * turned.down)

  require grid.layout.rules == template.page.rules, template.describes(stored.layout, groups, count)
  require is_unturned(unturned, template.page.rules.kinds, turn), turned.width == grid.layout.width
  require grid.fits(stored, turn), grid.is_shifted_to(stored.frame, transform)
  require turned.is_slid_with_changes(grid.layout.cells, slide, groups, count, unturned)

  claim moves_onto(transform, grid.layout, stored.layout)

  (page, back, layout) = (template.page, turn.inverse(), grid.layout)
  prove every y in 0..grid.frame.height {
    every x in 0..grid.frame.width { grid.matches_at(stored, turn, x, y) }
  } by {
    cell = Point { x: grid.frame.x + x, y: grid.frame.y + y }
    target = landing(transform, layout, cell)
    slide_undoes_shift(turned, page, layout, transform, cell)
    cell_at_position(layout, cell.x, cell.y)
    slid_page_has_cell(
      turned, page, turn, layout.cells, slide, groups, count, unturned, stored.layout, target.x,
      target.y,
    )
    kinds_combine(page.rules.kinds, stored.layout.at(target.x, target.y), back, turn)
  }

  match_is_move(grid, stored, transform)
}

proof fn slide_undoes_shift(
  turned: TurnedPage,
  page: Layout,
  layout: Layout,
  transform: Transform,
  cell: Point,
) {
  spec target = landing(transform, layout, cell)

  require turned.has_shape(page, transform.turn.inverse())
  require transform.turn.inverse().dimensions(page.width, page.height)
    == (layout.width, layout.height)

  claim turned.cell_for(target.x, target.y)
      - (transform.right * turned.across + transform.down * turned.down)
    == cell.y * layout.width + cell.x
}
