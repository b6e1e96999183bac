// What a store's entries stand for, and why adding one leaves the others alone.

part of store

spec fn are_runs(runs: [Run], count: Int) -> Bool {
  runs.size == count.ceil_div(run_size)
    and every number, run in runs { run.entries.size == min(run_size, count - number * run_size) }
}

spec fn Store.has_rules(self, rules: Rules) -> Bool {
  (every template in @templates { template.page.rules == rules })
    and every number, turn in Orientation.all { is_unturned(@unturned[number], rules.kinds, turn) }
}

spec fn position_in(group: Group) -> Int {
  Int(group[0]) + (Int(group[1]) << 16) + (Int(group[2]) << 32) + (Int(group[3]) << 48)
}

spec fn Store.keeps(self, grid: Grid, entry: Entry, first_template: Int) -> Bool {
  if entry.count() == kept_whole { return is_whole(grid, entry, @wholes, @whole_cells) }

  template = @templates.get(first_template + entry.template) else return false
  is_changed(grid.framed(), entry, template, @spilled)
}

spec fn is_whole(grid: Grid, entry: Entry, wholes: [Whole], cells: [Kind]) -> Bool {
  opaque

  claim if result { entry.count() == kept_whole }

  whole = wholes.get(position_in(entry.group[0])) else return false
  entry.count() == kept_whole
    and whole.is_of(grid.framed(), cells)
    and whole.fingerprint(entry) == grid.fingerprint()
}

spec fn Whole.is_of(self, framed: Framed, cells: [Kind]) -> Bool {
  @frame == framed.frame
    and @page_width == framed.layout.width
    and @page_height == framed.layout.height
    and @first_cell <= cells.size
    and has_rows(cells, @first_cell, @frame.width, framed, @frame.height)
}

spec fn is_changed(framed: Framed, entry: Entry, template: Template, spilled: [Group]) -> Bool {
  opaque

  if entry.frame() != framed.frame { return false }
  if entry.count() <= group_size {
    return template.describes(framed.layout, entry.group, entry.count())
  }

  first = position_in(entry.group[0])
  end = first + entry.count().ceil_div(group_size)
  end <= spilled.size and template.describes(framed.layout, spilled[first..end], entry.count())
}

spec fn Store.latest_describes(self, grid: Grid, changes: Changes) -> Bool {
  @templates.last() is some(latest) and latest.describes(grid.layout, changes.groups, changes.count)
}

spec fn Store.has_grown_from(self, earlier: Store) -> Bool {
  earlier.templates.is_prefix_of(@templates)
    and earlier.spilled.is_prefix_of(@spilled)
    and earlier.wholes.is_prefix_of(@wholes)
    and earlier.whole_cells.is_prefix_of(@whole_cells)
}

proof fn growing_keeps_layout(
  store: Store,
  earlier: Store,
  grid: Grid,
  entry: Entry,
  first_template: Int,
) {
  require store.has_grown_from(earlier), earlier.keeps(grid, entry, first_template)

  claim store.keeps(grid, entry, first_template)

  first = position_in(entry.group[0])
  if entry.count() == kept_whole {
    growing_keeps_rows(
      store.whole_cells,
      earlier.whole_cells,
      earlier.wholes[first].first_cell,
      grid.framed(),
      grid.frame().height,
    )
  }
}

proof fn growing_keeps_rows(
  cells: [Kind],
  earlier: [Kind],
  start: Int,
  framed: Framed,
  count: Int,
) {
  require earlier.is_prefix_of(cells), has_rows(earlier, start, framed.frame.width, framed, count)

  claim has_rows(cells, start, framed.frame.width, framed, count)
}

proof fn row_is_added(
  cells: [Kind],
  start: Int,
  pattern: Pattern,
  framed: Framed,
  y: Int,
  row: [Kind],
) {
  require pattern.shows(framed), 0 <= y < pattern.height, cells.size == start + y * pattern.width
  require has_rows(cells, start, pattern.width, framed, y), row.size == pattern.width
  require every x, kind in row { pattern.cells.get(y * pattern.stride + x) == kind }

  claim has_rows(cells + row, start, pattern.width, framed, y + 1)

  growing_keeps_rows(cells + row, cells, start, framed, y)
}

proof fn entry_is_kept(store: Store, rules: Rules, id: Size) {
  require store.is_valid(rules),
    id / run_size < store.runs.size,
    id % run_size < store.runs[id / run_size].entries.size

  claim id < store.count, store.has_rules(rules), store.grids[id].rules == rules
  claim store.keeps(store.grids[id], store.entry(id), store.runs[id / run_size].first_template)
}

proof fn whole_is_shown(grid: Grid, entry: Entry, wholes: [Whole], cells: [Kind]) {
  spec framed = grid.framed()

  require is_whole(grid, entry, wholes, cells)

  claim wholes.get(position_in(entry.group[0])) is some(whole)
    and whole.frame == framed.frame
    and whole.first_cell <= cells.size
    and has_rows(cells[whole.first_cell..], 0, framed.frame.width, framed, framed.frame.height)

  unfold is_whole(grid, entry, wholes, cells)
}

// Whether these are a layout's cells in the rows above `end`, and are blank in the rest.
spec fn has_rows_above(cells: [Kind], stored: Framed, end: Int) -> Bool {
  opaque

  layout = stored.layout
  cells.size == layout.cells.size and every cell, kind in cells {
    kind == if cell / layout.width < end { layout.cells[cell] } else { blank }
  }
}

proof fn blank_above_frame(stored: Framed) {
  spec layout = stored.layout

  claim has_rows_above(List.filled(layout.width * layout.height, blank), stored, stored.frame.y)

  prove every cell, kind in layout.cells {
    if cell / layout.width < stored.frame.y { kind == blank }
  } by {
    blank_outside_frame(layout, stored.frame, cell % layout.width, cell / layout.width)
  }
}

proof fn row_is_put_back(cells: [Kind], before: [Kind], stored: Framed, y: Int, row: [Kind]) {
  spec layout = stored.layout
  spec start = (stored.frame.y + y) * layout.width + stored.frame.x

  require 0 <= y < stored.frame.height, has_rows_above(before, stored, stored.frame.y + y)
  require row.size == stored.frame.width, every x in 0..row.size { row[x] == stored.at(x, y) }
  require cells.size == before.size,
    every cell, kind in cells {
      kind == if start <= cell < start + row.size { row[cell - start] } else { before[cell] }
    }

  claim has_rows_above(cells, stored, stored.frame.y + y + 1)

  prove every cell, kind in cells {
    kind == if cell / layout.width <= stored.frame.y + y { layout.cells[cell] } else { blank }
  } by {
    position_of_cell(layout, cell)
  }
}

proof fn blank_below_frame(cells: [Kind], stored: Framed) {
  spec layout = stored.layout

  require has_rows_above(cells, stored, stored.frame.y + stored.frame.height)

  claim cells == layout.cells

  prove every cell, kind in cells { kind == layout.cells[cell] } by {
    position_of_cell(layout, cell)
  }
}
