// What a store's entries stand for, and why adding one leaves the others alone.

part of store

// Whether each entry stands for the layout of its grid, and all of those have these rules.
pub spec fn Store.is_valid(self, rules: Rules) -> Bool {
  opaque

  claim if result { @grids.size == @entries.count and @entries.is_valid() }

  @grids.size == @entries.count
    and @entries.is_valid()
    and @has_rules(rules)
    and every id, grid in @grids { grid.rules == rules and @keeps(id, grid) }
}

spec fn Store.has_rules(self, rules: Rules) -> Bool {
  @maker.has_rules(rules)
    and every number, turn in Orientation.all { is_unturned(@unturned[number], rules.kinds, turn) }
}

spec fn Store.keeps(self, id: Int, grid: Grid) -> Bool {
  entry = @entries.unpacked(id) else return false
  fingerprint = grid.fingerprint()
  entry.check == check_of(fingerprint)
    and entry.orientation == fingerprint.orientation
    and match entry.kept {
      :whole(position) =>
        @wholes.keeps(position, grid.framed()) and @wholes.has_value(position, fingerprint.value)
      :changed(changed) => @has_changed(changed, grid.framed())
    }
}

// Whether a layout is one of the templates with these changes.
spec fn Store.has_changed(self, changed: Changed, framed: Framed) -> Bool {
  template = @maker.templates.get(changed.template) else return false
  changed.frame == framed.frame and template.describes(framed.layout, changed.groups, changed.count)
}

proof fn growing_keeps_layout(store: Store, earlier: Store, id: Int, grid: Grid) {
  require earlier.maker.templates.is_prefix_of(store.maker.templates)
  require store.wholes.has_grown_from(earlier.wholes)
  require store.entries.unpacked(id) == earlier.entries.unpacked(id), earlier.keeps(id, grid)

  claim store.keeps(id, grid)

  if earlier.entries.unpacked(id) is some(entry) and entry.kept is :whole(position) {
    growing_keeps_whole(store.wholes, earlier.wholes, position, grid.framed())
  }
}

proof fn entry_is_kept(store: Store, rules: Rules, id: Size) {
  require store.is_valid(rules), id < store.entries.count

  claim store.has_rules(rules), store.grids[id].rules == rules, store.keeps(id, store.grids[id])
}
