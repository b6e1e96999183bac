// Remembers the layouts that a search has tried.
//
// A lookup tries the id that `neighbors` guesses, and then those that the index has under the
// layout's fingerprint, or under its digest if that fingerprint is crowded. The store compares each
// candidate cell by cell. If none is the same, `add` keeps the layout.
//
// The steps are `inline`, so that they cost no calls and use the vector instructions of `find` and
// `add`. Only the rare search by digest isn't. Marking `merge` as `simd` too has the compiler
// inline that search, which slows every lookup.

part saving

import cursor

import ./archive { Malformed }
import ./digest { digest, digest_of, move_keeps_digest }
import ./grid { Grid, same_layouts_have_equal_fingerprints }
import ./index { Index }
import ./kinds { Kinds }
import ./model/format {
  has_checksum, header_bytes, is_archive, page_before, page_bytes, pages_bytes,
}
import ./model/layout { Layout, all_under }
import ./model/merging { is_merge, merge_goes_on }
import ./model/moves { has_no_repeats, is_same_layout, moves_onto }
import ./neighbors { Neighbors }
import ./orientation { Orientation }
import ./page { Page, page_of }
import ./proofs/matches { Framed }
import ./replay { Replay }
import ./rules { Rules, Summary, summary_decides_rules }
import ./store { Store, check_of }
import ./transform { Transform }
import ./view { View }

// A set that holds one layout from each class. A fingerprint only finds the candidates, and each is
// then compared cell by cell, so a collision costs time but never changes an answer.
pub type Seen {
  pub readonly rules: Rules,
  summary: Summary,
  index: Index = Index(),
  // The fingerprints that overflowed the index twice, as in a forged archive. Their later layouts
  // are filed by their digests, so that each isn't compared with all the others.
  crowded: Set<u64> = Set(),
  neighbors: Neighbors = Neighbors(),
  store: Store,
}
  claim @summary == Summary(@rules), @store.is_valid(@rules)
  claim @index.is_valid(), @index.count == @store.count()
  claim every id, grid in @store.grids { is_filed(grid, id, @index, @crowded) }
  claim has_no_repeats(@layouts())

spec fn is_filed(grid: Grid, id: Size, index: Index, crowded: Set<u64>) -> Bool {
  value = grid.fingerprint().value
  index.has(value, id)
    or (crowded.has(value) and index.has(digest_of(grid.framed(), :identity), id))
}

// Returns each id's layout, as it was when it was added.
internal spec fn Seen.layouts(self) -> List<Layout> { @store.grids.map(grid => grid.layout) }

internal spec fn Seen.framed(self, id: Int) -> Framed {
  require 0 <= id < @layouts().size

  @store.grids[id].framed()
}

// Ids count from 0, in the order that layouts were added. The transform moves the grid that was
// looked up onto the layout with this id, as it was when it was added.
pub data Match { id: Size, transform: Transform }

// A new layout comes with its id.
pub type Sighting = new(Size) | duplicate(Match)

// Why a set wasn't loaded or merged.
pub type Refusal = damaged | other_rules

Refusal is Shown {
  fn text(self) -> Text {
    match self {
      :damaged => "the bytes aren't a saved set of layouts, or have been damaged"
      :other_rules => "the layouts were kept under other rules"
    }
  }
}

pub fn Seen.new(take rules: Rules) -> Seen {
  claim result.rules == rules, result.layouts().is_empty()

  Seen { summary: Summary(rules), store: Store(rules), rules }
}

pub fn Seen.count(self) -> Size {
  claim result == @layouts().size

  @store.count()
}

// Returns the layout that was added under an id, on its own size of page and with nothing to undo.
pub fn Seen.get(self, id: Int) -> Grid? {
  claim (result is none) == (id < 0 or id >= @count())
  claim if result is some(grid) {
    grid.layout == @layouts()[id] and grid.rules == @rules and grid.edit_count() == 0
  }

  if not (0 <= id < @count()) { return none }

  page = @page(id)
  Grid.of(@rules, page.width, page.height, page.cells)
}

fn Seen.page(self, id: Size) -> Page {
  require id < @count()

  claim result.shows(@layouts()[id]), @layouts()[id].rules == @rules

  @store.page(id)
}

// Looks for a layout that's the same as the grid's.
pub simd fn Seen.find(self, grid: Grid) -> Match? {
  require @has_rules_of(grid)

  claim terminates
  claim @is_answer(grid, result)

  view = View.of(grid)
  @find_by_guess(view) else @find_in_index(view)
}

// Remembers the grid's layout, unless it's the same as one that's already here.
pub simd fn Seen.add(edit self, grid: Grid) -> ignorable Sighting {
  require @has_rules_of(grid)

  claim terminates
  claim if result is :duplicate(found) {
    @is_confirmed(grid, found) and @layouts() == (old self).layouts()
  }

  claim if result is :new(id) {
    id == (old self).count() and @layouts() == (old self).layouts() + [grid.layout]
  }

  claim if result is :new(_) { not (old self).has_tried(grid) }

  @add_view(View.of(grid))
}

// Adds each of the other set's layouts in the order of their ids, and returns what `add` answered.
pub fn Seen.merge(edit self, other: Seen) -> ignorable List<Sighting> fails Refusal {
  claim terminates
  claim fails == (other.rules != old @rules)
  claim if fails {
    identical(self, old self)
  } else {
    result.size == other.count()
      and is_merge(result, (old self).layouts(), other.layouts(), @layouts())
  }

  if other.rules != @rules { fail :other_rules }

  var replay = Replay(@rules), answers = List<Sighting>()
  answers.reserve(other.count())
  for id in 0..other.count() {
    // The layouts so far have been merged.
    invariant answers.size == id
      and is_merge(answers, (old self).layouts(), other.layouts(), @layouts())

    spec before = @layouts()

    // A large page may be nearly all blank, so it's never filled in. A small one is replayed, so
    // that this set can give it a template.
    answer = if other.store.view_if_large(id, other.rules) is some(view) {
      @add_view(view)
    } else {
      replay.show(other.page(id))
      @add(replay.grid())
    }

    proof merge_goes_on(answers, answer, (old self).layouts(), other.layouts(), before, @layouts())
    answers.push(answer)
  }

  answers
}

// This is `grid.rules == @rules`, but usually without comparing any lists.
inline fn Seen.has_rules_of(self, grid: Grid) -> Bool {
  claim result == (grid.rules == @rules)

  proof summary_decides_rules(@rules, grid.rules)
  @summary.proves_equal(grid.summary) or grid.rules == @rules
}

// This is the work of `add`, which `merge` also needs for layouts that have no grid.
inline fn Seen.add_view(edit self, view: View) -> Sighting {
  proved require view.source.rules == @rules

  if @find_by_guess(view) is some(found) { return :duplicate(found) }
  if @find_in_index(view) is some(found) {
    @neighbors.note_found(found.id, @store)
    return :duplicate(found)
  }

  :new(@keep(view))
}

// Files and stores a layout that's new, and returns its id.
inline fn Seen.keep(edit self, view: View) -> Size {
  proved require view.source.rules == @rules, not @has_tried(view.source)

  claim result == (old self).count(), @layouts() == (old self).layouts() + [view.source.layout]

  id = @count()
  value = view.fingerprint.value
  if not @index.overflow_of(value).is_empty() { @crowded.add(value) }
  @index.add(if @crowded.has(value) { digest(view.cutout, :identity) } else { value })
  @neighbors.note_added(id, check_of(view.fingerprint))
  @store.add(view)
  id
}

// This is only for speed. It finds most of a search's duplicates without the index's cache miss.
inline fn Seen.find_by_guess(self, view: View) -> Match? {
  proved require view.source.rules == @rules

  claim if result is some(found) { @is_confirmed(view.source, found) }

  @match_with(try @neighbors.guess(check_of(view.fingerprint), @store), view)
}

// Unlike a guess, this never misses a layout that was added.
inline fn Seen.find_in_index(self, view: View) -> Match? {
  proved require view.source.rules == @rules

  claim @is_answer(view.source, result)

  prove every earlier in @store.grids {
    if is_same_layout(view.source.layout, earlier.layout) {
      earlier.fingerprint().value == view.fingerprint.value
    }
  } by {
    same_layouts_have_equal_fingerprints(view.source, earlier)
  }

  if @find_filed(view.fingerprint.value, view) is some(found) { return found }
  if @crowded.has(view.fingerprint.value) { @find_by_digest(view) } else { none }
}

// A digest depends on the turn, so each allowed one has to be tried.
fn Seen.find_by_digest(self, view: View) -> Match? {
  proved require view.source.rules == @rules

  claim if result is some(found) { @is_confirmed(view.source, found) }
  claim if result is none {
    every id, earlier in @store.grids {
      not (is_same_layout(view.source.layout, earlier.layout)
        and @index.has(digest_of(earlier.framed(), :identity), id))
    }
  }

  for count, turn in @rules.turns {
    invariant every tried in @rules.turns[..count] {
      @has_none_under(digest_of(view.source.framed(), tried), view.source)
    }

    if @find_filed(digest(view.cutout, turn), view) is some(found) { return found }
  }

  prove every id, earlier in @store.grids {
    every transform: Transform {
      if moves_onto(transform, view.source.layout, earlier.layout) {
        not @index.has(digest_of(earlier.framed(), :identity), id)
      }
    }
  } by {
    move_keeps_digest(view.source.framed(), earlier.framed(), transform)
  }

  none
}

// Looks among the layouts that the index has under this key.
inline fn Seen.find_filed(self, key: u64, view: View) -> Match? {
  proved require view.source.rules == @rules

  claim if result is some(found) {
    @is_confirmed(view.source, found)
  } else {
    @has_none_under(key, view.source)
  }

  var candidates = @index.candidates(key)
  loop {
    invariant every id, earlier in @store.grids {
      if is_same_layout(view.source.layout, earlier.layout) and @index.has(key, id) {
        candidates.has(id) or @index.overflow_of(key).has(id)
      }
    }

    decreases candidates.slots

    id = candidates.next() else break
    if @match_with(id, view) is some(found) { return found }
  }

  overflow = @index.overflow_of(key)
  for count, id in overflow {
    invariant every done in 0..count {
      @store.grids.get(overflow[done]) is some(earlier)
        and not is_same_layout(view.source.layout, earlier.layout)
    }

    if @match_with(id, view) is some(found) { return found }
  }

  none
}

inline fn Seen.match_with(self, id: Size, view: View) -> Match? {
  proved require view.source.rules == @rules

  Match { id, transform: try @store.transform_to(id, view) }
}

// Whether the match's transform moves the grid's layout onto the one that was added under its id.
spec fn Seen.is_confirmed(self, grid: Grid, found: Match) -> Bool {
  @layouts().get(found.id) is some(layout) and moves_onto(found.transform, grid.layout, layout)
}

// Whether any allowed transform moves the grid's layout onto one that was added.
spec fn Seen.has_tried(self, grid: Grid) -> Bool {
  any layout in @layouts() { is_same_layout(grid.layout, layout) }
}

// Whether none of the layouts that the index has under a key is the same as the grid's.
spec fn Seen.has_none_under(self, key: u64, grid: Grid) -> Bool {
  every id, earlier in @store.grids {
    not (@index.has(key, id) and is_same_layout(grid.layout, earlier.layout))
  }
}

spec fn Seen.is_answer(self, grid: Grid, answer: Match?) -> Bool {
  if answer is some(found) { @is_confirmed(grid, found) } else { not @has_tried(grid) }
}
