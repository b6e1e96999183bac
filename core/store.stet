// Keeps layouts by id, and compares grids with them cell by cell.
//
// A search's layouts mostly differ from its start in a few cells. So the store has a template of
// that start, and keeps just those cells. A layout that's near no template is kept whole.

part proofs/store

import ./cutout { Cutout }
import ./entries { Changed, Entries, Entry, Kept }
import ./grid { Grid, same_layouts_have_equal_fingerprints }
import ./model/moves { is_same_layout, moves_onto }
import ./orientation { Orientation }
import ./page { Page }
import ./pattern { Pattern, page_shows_frame }
import ./proofs/cells { built_from_blank }
import ./proofs/matches { Framed }
import ./rules { Rules }
import ./template {
  Unturned, first_groups_suffice, groups_for, is_small_page, is_unturned, unturned_kinds,
}
import ./template_maker { TemplateMaker }
import ./transform { Transform }
import ./view { View }
import ./wholes { Wholes, growing_keeps_whole }
import ./zobrist { Fingerprint }

pub type Store {
  entries: Entries = Entries(),
  maker: TemplateMaker = TemplateMaker(),
  wholes: Wholes = Wholes(),
  unturned: [Unturned; 8],
  // Each id's grid, as it was when it was added.
  pub readonly grids: ProofOnly<List<Grid>> = proof_only([]),
}

pub fn Store.new(rules: Rules) -> Store {
  claim result.is_valid(rules), result.count() == 0

  Store { unturned: unturned_kinds(rules.kinds) }
}

pub inline fn Store.count(self) -> Size { @entries.count }

// The part of a fingerprint that's kept for every layout, to turn most other layouts away.
pub fn check_of(fingerprint: Fingerprint) -> u32 { u32.wrap(fingerprint.value) }

pub fn Store.check(self, id: Size) -> u32 { @entries.check(id) }

// Keeps a layout under the next id.
internal fn Store.add(edit self, view: View) {
  proved require @is_valid(view.source.rules)

  claim @is_valid(view.source.rules), identical(@grids, old @grids + [view.source])

  spec before = self
  (check, orientation) = (check_of(view.fingerprint), view.fingerprint.orientation)
  if view.grid is some(grid) and @maker.adapt_to(grid, @count()) is some(changes) {
    template = @maker.latest()
    groups = changes.groups[..groups_for(changes.count)]
    proof first_groups_suffice(
      changes.groups,
      changes.count,
      @maker.templates[template].page.cells,
      grid.layout,
      groups.size,
    )
    changed = Changed { template, groups, count: changes.count, frame: view.cutout.frame }
    @entries.push(Entry { check, orientation, kept: :changed(changed) }, template)
  } else {
    position = @wholes.add(view.cutout, view.fingerprint.value)
    @entries.push(Entry { check, orientation, kept: :whole(position) }, @maker.latest())
  }

  prove every id, grid in before.grids { @keeps(id, grid) } by {
    growing_keeps_layout(self, before, id, grid)
  }

  @grids = proof_only(@grids + [view.source])
}

// Returns a layout as it was added.
internal fn Store.page(self, id: Size) -> Page {
  proved require id < @grids.size, @is_valid(@grids[id].rules)

  claim result.shows(@grids[id].layout)

  spec stored = @grids[id].framed()
  match @entries.get(id).kept {
    :whole(position) => @wholes.page(position, proof_only(stored))
    :changed(changed) => @page_with(changed, proof_only(stored))
  }
}

inline fn Store.page_with(self, changed: Changed, stored: ProofOnly<Framed>) -> Page {
  proved require @has_changed(changed, stored)

  claim result.shows(stored.layout)

  template = @maker.templates[changed.template]
  cells = template.changed(changed.groups)
  proof built_from_blank(stored.layout)
  Page { width: template.width(), height: cells.size / template.width(), cells }
}

// Returns a layout as it's kept, if its page is too large for any set to give it a template.
internal fn Store.view_if_large(self, id: Size, rules: Rules) -> View? {
  proved require @is_valid(rules), id < @count()

  claim if result is some(view) {
    identical(view.source, @grids[id]) and view.source.rules == rules
  }

  Entry { orientation, kept, .. } = @entries.get(id)
  :whole(position) = kept else return none
  cutout = @wholes.cutout(position, rules, proof_only(@grids[id].framed()))
  if is_small_page(cutout.page_width, cutout.page_height) { return none }

  fingerprint = Fingerprint { value: @wholes.value(position), orientation }
  View.without_grid(cutout, fingerprint, proof_only(@grids[id]))
}

// Returns an allowed way to move a layout onto a stored one, if there is one. It must have the
// store's rules.
internal simd fn Store.transform_to(self, id: Size, view: View) -> Transform? {
  proved require @is_valid(view.source.rules)

  claim id < @count()
  claim if result is some(found) {
    moves_onto(found, view.source.layout, @grids[id].layout)
  } else {
    not is_same_layout(view.source.layout, @grids[id].layout)
  }

  check = @entries.check(id)
  proof entry_is_kept(self, view.source.rules, id)
  proof same_layouts_have_equal_fingerprints(view.source, @grids[id])
  if check != check_of(view.fingerprint) { return none }

  entry = @entries.get(id)
  likely = view.fingerprint.orientation.then_undo(entry.orientation)
  if entry.kept is :changed(changed)
      and @transform_by_template(changed, view, likely) is some(found) {
    return found
  }

  @transform_by_cells(id, view, likely)
}

// This confirms nearly every duplicate in a search, without rebuilding the stored page. It only
// tries the likely turn, so none doesn't mean that the layouts differ.
inline fn Store.transform_by_template(
  self,
  changed: Changed,
  view: View,
  likely: Orientation,
) -> Transform? {
  Changed { template, groups, count, frame } = changed
  grid = try view.grid
  if not is_small_page(grid.width, grid.height) { return none }

  ours = view.cutout.frame
  if likely.dimensions(ours.width, ours.height) != (frame.width, frame.height) { return none }

  transform = view.cutout.transform_onto(frame, likely)
  is_confirmed =
    @maker.templates[template].confirms(grid, transform, groups, count, @unturned[Int(likely)])
  if is_confirmed { transform } else { none }
}

// This tries every allowed turn, however the layout is kept.
fn Store.transform_by_cells(self, id: Size, view: View, likely: Orientation) -> Transform? {
  proved require @is_valid(view.source.rules), id < @count()

  claim if result is some(found) {
    moves_onto(found, view.source.layout, @grids[id].layout)
  } else {
    not is_same_layout(view.source.layout, @grids[id].layout)
  }

  ours = view.cutout
  spec stored = @grids[id].framed()
  proof entry_is_kept(self, view.source.rules, id)
  match @entries.get(id).kept {
    :whole(position) =>
      ours.transform_to(@wholes.cutout(position, ours.rules, proof_only(stored)), likely)
    :changed(changed) => {
      Page { width, height, cells } = @page_with(changed, proof_only(stored))
      pattern = Pattern.within(cells, width, changed.frame)
      proof page_shows_frame(cells, stored)
      ours.transform_to(
        Cutout(ours.rules, width, height, changed.frame, pattern, proof_only(stored)),
        likely,
      )
    }
  }
}
