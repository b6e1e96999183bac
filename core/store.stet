// Keeps layouts by id, and compares grids with them cell by cell.
//
// A search's layouts mostly differ from its start in a few cells. So the store makes a template of
// that start, and keeps just those cells. Which templates it makes affects only time and space.

part proofs/store

import ./cutout { Cutout }
import ./frame { Frame }
import ./grid { Grid }
import ./model/moves { is_same_layout, moves_onto }
import ./orientation { Orientation }
import ./page { Page }
import ./pattern { Pattern, page_shows_frame }
import ./proofs/cells { built_from_blank }
import ./proofs/matches { Framed }
import ./rules { Rules }
import ./template {
  Change, Changes, Group, Template, Unturned, first_groups_suffice, group_size, is_small_page,
  is_unturned, unturned_kinds,
}
import ./template_maker { TemplateMaker }
import ./transform { Transform }
import ./view { View }
import ./wholes { Wholes, growing_keeps_whole }
import ./zobrist { Fingerprint }

// Entries are kept in runs of this many, so that growing never copies them all or leaves much spare
// room. So few templates are made during a run that a byte can tell them apart.
const run_size = 4096

pub type Store {
  runs: List<Run> = [],
  pub readonly count: Size = 0,
  maker: TemplateMaker = TemplateMaker(),
  // The changes of each layout that has more than one group of them.
  spilled: List<Group> = [],
  // The layouts that were near no template.
  wholes: Wholes = Wholes(),
  unturned: [Unturned; 8],
  // Each id's grid, as it was when it was added.
  pub readonly grids: ProofOnly<List<Grid>> = proof_only([]),
}

// Whether each entry stands for the layout of its grid, and all of those have these rules.
pub spec fn Store.is_valid(self, rules: Rules) -> Bool {
  opaque

  claim if result { @grids.size == @count }

  @grids.size == @count
    and are_runs(@runs, @count)
    and @has_rules(rules)
    and every id, grid in @grids {
      grid.rules == rules and @keeps(grid, @entry(id), @runs[id / run_size].first_template)
    }
}

// An entry's `template` counts from its run's first.
type Run { entries: List<Entry> = [], first_template: Size }

// This takes 20 bytes. If the changes don't fit here, `group` has their position in `spilled`, and
// for a whole layout it has a position in `wholes`.
type Entry {
  group: [Group; 1],
  // The fingerprint's last bits.
  check: u32,
  // The number of changes, or `kept_whole`, above three bits for the fingerprint's orientation.
  count_and_orientation: u8,
  template: u8 = 0,
  x: u8 = 0,
  y: u8 = 0,
  width: u8 = 0,
  height: u8 = 0,
}

const kept_whole = 31

fn Entry.new(group: Group, count: Size, fingerprint: Fingerprint) -> Entry {
  count_and_orientation = u8(count * 8 + Int(fingerprint.orientation))
  Entry { group: [group], check: check_of(fingerprint), count_and_orientation }
}

pub fn check_of(fingerprint: Fingerprint) -> u32 { u32.wrap(fingerprint.value) }

inline fn Entry.count(self) -> Size { @count_and_orientation >> 3 }
inline fn Entry.orientation(self) -> Orientation { Orientation.all[@count_and_orientation & 7] }
inline fn Entry.frame(self) -> Frame { Frame { x: @x, y: @y, width: @width, height: @height } }

inline fn Entry.position(self) -> Size {
  claim result == position_in(@group[0])

  var position = 0
  for part in 0..4 { position += Int(@group[0][part]) << (16 * part) }
  position
}

fn holding(position: Size) -> Group {
  claim position_in(result) == position

  var group = [Change(0); group_size]
  for part in 0..4 { group[part] = Change(u16.wrap(position >> (16 * part))) }
  group
}

pub fn Store.new(rules: Rules) -> Store {
  claim result.is_valid(rules), result.count == 0

  Store { unturned: unturned_kinds(rules.kinds) }
}

inline fn Store.entry(self, id: Size) -> read Entry { @runs[id / run_size].entries[id % run_size] }

pub fn Store.check(self, id: Size) -> u32 { @entry(id).check }

// Keeps a layout under the next id.
internal fn Store.add(edit self, view: View) {
  proved require @is_valid(view.source.rules)

  claim @is_valid(view.source.rules), identical(@grids, old @grids + [view.source])
  claim every id in 0..@count {
    @check(id) == if id == old @count { check_of(view.fingerprint) } else { (old self).check(id) }
  }

  spec before = self
  proof unfold @is_valid(view.source.rules)
  if @count % run_size == 0 {
    @runs.push(Run { first_template: max(@maker.templates.size - 1, 0) })
    if @count > 0 { @runs[@count / run_size].entries.reserve_exact(run_size) }
  }

  entry = if view.grid is some(grid) and @maker.adapt_to(grid, @count) is some(changes) {
    @keep_changes(grid, view.fingerprint, changes)
  } else {
    @keep_whole(view)
  }

  @runs[@count / run_size].entries.push(entry)
  @count += 1
  prove every id in 0..before.count { @entry(id) == before.entry(id) }
  prove every id in 0..before.count {
    @keeps(before.grids[id], before.entry(id), before.runs[id / run_size].first_template)
  } by {
    growing_keeps_layout(
      self,
      before,
      before.grids[id],
      before.entry(id),
      before.runs[id / run_size].first_template,
    )
  }

  @grids = proof_only(@grids + [view.source])
}

inline fn Store.keep_changes(
  edit self,
  grid: Grid,
  fingerprint: Fingerprint,
  changes: Changes,
) -> Entry {
  proved require @latest_describes(grid, changes)

  claim @has_grown_from(old self), result.check == check_of(fingerprint)
  claim @keeps(grid, result, @runs[@count / run_size].first_template)

  spec page = @maker.templates[@maker.templates.size - 1].page
  proof first_groups_suffice(
    changes.groups,
    changes.count,
    page.cells,
    grid.layout,
    max(changes.count.ceil_div(group_size), 1),
  )
  var group = changes.groups[0]
  if changes.count > group_size {
    group = holding(@spilled.size)
    @spilled.extend(changes.groups[..changes.count.ceil_div(group_size)])
  }

  Frame { x, y, width, height } = grid.frame()
  Entry {
    ..Entry(group, changes.count, fingerprint),
    template: u8(@maker.templates.size - 1 - @runs[@count / run_size].first_template),
    x: u8(x),
    y: u8(y),
    width: u8(width),
    height: u8(height),
  }
}

fn Store.keep_whole(edit self, view: View) -> Entry {
  claim @has_grown_from(old self), is_whole(view.source, result, @wholes)
  claim result.check == check_of(view.fingerprint)

  Entry(holding(@wholes.add(view.cutout, view.fingerprint.value)), kept_whole, view.fingerprint)
}

// Returns a layout as it was added.
internal fn Store.page(self, id: Size) -> Page {
  proved require id < @grids.size, @is_valid(@grids[id].rules)

  claim result.shows(@grids[id].layout)

  entry = @entry(id)
  spec stored = @grids[id].framed()
  proof entry_is_kept(self, @grids[id].rules, id)
  if entry.count() == kept_whole { return @wholes.page(entry.position(), proof_only(stored)) }

  template = @template(id)
  cells = template.changed(@groups(id))
  prove template.describes(stored.layout, @groups(id), entry.count())
  proof built_from_blank(stored.layout)
  Page { width: template.width(), height: cells.size / template.width(), cells }
}

// Returns a layout as it's kept, if its page is too large for any set to give it a template.
internal fn Store.view_if_large(self, id: Size, rules: Rules) -> View? {
  proved require @is_valid(rules), id < @count

  claim if result is some(view) {
    identical(view.source, @grids[id]) and view.source.rules == rules
  }

  entry = @entry(id)
  proof entry_is_kept(self, rules, id)
  if entry.count() != kept_whole { return none }

  cutout = @wholes.cutout(entry.position(), rules, proof_only(@grids[id].framed()))
  if is_small_page(cutout.page_width, cutout.page_height) { return none }

  fingerprint = Fingerprint {
    value: @wholes.value(entry.position()),
    orientation: entry.orientation(),
  }

  View.without_grid(cutout, fingerprint, proof_only(@grids[id]))
}

// Returns an allowed way to move a layout onto a stored one, if there is one. It must have the
// store's rules.
internal simd fn Store.transform_to(self, id: Size, view: View) -> Transform? {
  proved require @is_valid(view.source.rules)

  claim id < @count
  claim if result is some(found) { moves_onto(found, view.source.layout, @grids[id].layout) }
  claim if result is none and @check(id) == check_of(view.fingerprint) {
    not is_same_layout(view.source.layout, @grids[id].layout)
  }

  entry = @entry(id)
  proof entry_is_kept(self, view.source.rules, id)
  if entry.check != check_of(view.fingerprint) { return none }

  (likely, frame) = (view.fingerprint.orientation.then_undo(entry.orientation()), view.cutout.frame)
  if entry.count() != kept_whole
      and view.grid is some(grid)
      and is_small_page(grid.width, grid.height)
      and likely.dimensions(frame.width, frame.height) == (Int(entry.width), Int(entry.height)) {
    transform = view.cutout.transform_onto(entry.frame(), likely)
    unturned = @unturned[Int(likely)]
    if @template(id).confirms(grid, transform, @groups(id), entry.count(), unturned) {
      return transform
    }
  }

  @transform_by_any_turn(id, view, likely)
}

inline fn Store.template(self, id: Size) -> read Template {
  @maker.templates[@runs[id / run_size].first_template + @entry(id).template]
}

inline fn Store.groups(self, id: Size) -> [Group] {
  count = @entry(id).count()
  if count <= group_size { return @entry(id).group[..] }
  @spilled[@entry(id).position()..][..count.ceil_div(group_size)]
}

fn Store.transform_by_any_turn(self, id: Size, view: View, likely: Orientation) -> Transform? {
  proved require @is_valid(view.source.rules), id < @count

  claim if result is some(found) {
    moves_onto(found, view.source.layout, @grids[id].layout)
  } else {
    not is_same_layout(view.source.layout, @grids[id].layout)
  }

  entry = @entry(id)
  spec stored = @grids[id].framed()
  proof entry_is_kept(self, view.source.rules, id)
  if entry.count() == kept_whole {
    cutout = @wholes.cutout(entry.position(), view.cutout.rules, proof_only(stored))
    return view.cutout.transform_to(cutout, likely)
  }

  cells = @template(id).changed(@groups(id))
  prove @template(id).describes(stored.layout, @groups(id), entry.count())
    and entry.frame() == stored.frame
  pattern = Pattern.within(cells, @template(id).width(), entry.frame())
  proof page_shows_frame(cells, stored)
  (width, height) = (@template(id).width(), cells.size / @template(id).width())
  cutout = Cutout(view.cutout.rules, width, height, entry.frame(), pattern, proof_only(stored))
  view.cutout.transform_to(cutout, likely)
}
