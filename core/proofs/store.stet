// What a store's entries stand for, and why adding one leaves the others alone.

part of store

spec fn are_runs(runs: [Run], count: Int) -> Bool {
  runs.size == count.ceil_div(run_size)
    and every number, run in runs { run.entries.size == min(run_size, count - number * run_size) }
}

spec fn Store.has_rules(self, rules: Rules) -> Bool {
  @maker.has_rules(rules)
    and every number, turn in Orientation.all { is_unturned(@unturned[number], rules.kinds, turn) }
}

spec fn position_in(group: Group) -> Int {
  Int(group[0]) + (Int(group[1]) << 16) + (Int(group[2]) << 32) + (Int(group[3]) << 48)
}

spec fn Store.keeps(self, grid: Grid, entry: Entry, first_template: Int) -> Bool {
  if entry.count() == kept_whole { return is_whole(grid, entry, @wholes) }

  template = @maker.templates.get(first_template + entry.template) else return false
  is_changed(grid.framed(), entry, template, @spilled)
}

spec fn is_whole(grid: Grid, entry: Entry, wholes: Wholes) -> Bool {
  position = position_in(entry.group[0])
  entry.count() == kept_whole
    and entry.orientation() == grid.fingerprint().orientation
    and wholes.keeps(position, grid.framed())
    and wholes.has_value(position, grid.fingerprint().value)
}

spec fn is_changed(framed: Framed, entry: Entry, template: Template, spilled: [Group]) -> Bool {
  opaque

  if entry.frame() != framed.frame { return false }
  if entry.count() <= group_size {
    return template.describes(framed.layout, entry.group, entry.count())
  }

  first = position_in(entry.group[0])
  end = first + entry.count().ceil_div(group_size)
  end <= spilled.size and template.describes(framed.layout, spilled[first..end], entry.count())
}

spec fn Store.latest_describes(self, grid: Grid, changes: Changes) -> Bool {
  @maker.templates.last() is some(latest)
    and latest.describes(grid.layout, changes.groups, changes.count)
}

spec fn Store.has_grown_from(self, earlier: Store) -> Bool {
  earlier.maker.templates.is_prefix_of(@maker.templates)
    and earlier.spilled.is_prefix_of(@spilled)
    and @wholes.has_grown_from(earlier.wholes)
}

proof fn growing_keeps_layout(
  store: Store,
  earlier: Store,
  grid: Grid,
  entry: Entry,
  first_template: Int,
) {
  require store.has_grown_from(earlier), earlier.keeps(grid, entry, first_template)

  claim store.keeps(grid, entry, first_template)

  first = position_in(entry.group[0])
  if entry.count() == kept_whole {
    growing_keeps_whole(store.wholes, earlier.wholes, first, grid.framed())
  }
}

proof fn entry_is_kept(store: Store, rules: Rules, id: Size) {
  require store.is_valid(rules),
    id / run_size < store.runs.size,
    id % run_size < store.runs[id / run_size].entries.size

  claim id < store.count, store.has_rules(rules), store.grids[id].rules == rules
  claim store.keeps(store.grids[id], store.entry(id), store.runs[id / run_size].first_template)
}
