import random

import ./kinds { Kind, Kinds, Shape }
import ./template { group_size }
import ./view { view_with_fingerprint }
import ../test/helpers/model { Choices, rules_of }
import ../test/helpers/plain { Layout }
import ../test/helpers/searches { moved_at_random, random_edit, random_start, search_step }

// Real fingerprints would turn every near miss away before its cells were compared.
fn colliding(grid: Grid) -> View {
  view_with_fingerprint(grid, Fingerprint { ..grid.fingerprint(), value: 7 })
}

test "cells alone tell a stored layout from one that's nearly the same" (choices: Choices) {
  rules = choices.rules()
  var rng = random.new(choices.seed), store = Store(rules), stored = List<Layout>()
  var grid = random_start(edit rng, rules)
  store.maker = TemplateMaker(first_id: 0)
  for _ in 0..40 {
    search_step(edit rng, edit grid)
    store.add(colliding(grid))
    stored.push(Layout.of(grid))
  }

  for _ in 0..12 {
    id = rng.below(stored.size)
    var moved = moved_at_random(edit rng, stored[id], rules)

    // This suggests the turn that would have been right before the edits.
    fingerprint = colliding(moved).fingerprint
    for _ in 0..rng.below(3) { random_edit(edit rng, edit moved) }
    expected = Layout.of(moved).transform_to(fingerprint.orientation, stored[id], rules)
    expect store.transform_to(id, view_with_fingerprint(moved, fingerprint)) == expected
  }
}

fn store_of(rules: Rules, grids: [Grid]) -> Store {
  var store = Store(rules)
  store.maker = TemplateMaker(first_id: 0)
  for grid in grids { store.add(colliding(grid)) }
  store
}

test "no cell of a page goes unchecked" {
  rules = rules_of([], :fixed)
  (width, height) = each((7, 9), (8, 8), (13, 5), (16, 8), (13, 11))
  var grid = Grid(rules, width, height)
  store = store_of(rules, [grid, grid])
  expect store.maker.templates.size == 1 and store.transform_to(1, colliding(grid)) is not none
  for cell in 0..width * height {
    grid.set(cell % width, cell / width, 1)
    expect store.transform_to(1, colliding(grid)) is none
    grid.undo()
  }
}

test "a cell that a shift would push off the page still counts" {
  rules = rules_of([], :both)
  (stored, part) = (Grid.of(rules, 1, 3, [1, 0, 1]), Grid.of(rules, 1, 3, [0, 1, 0]))
  expect store_of(rules, [stored, stored]).transform_to(1, colliding(part)) is none
  expect store_of(rules, [part, part]).transform_to(1, colliding(stored)) is none
}

test "a layout is kept whole just past the limits on changes and kinds" {
  (kind_count, changes) = each((64, 30), (64, 31), (65, 1))
  var kinds = Kinds()
  for _ in 1..kind_count { _ = kinds.add(:plain) }
  rules = Rules(kinds, [], :fixed)
  var grid = Grid(rules, 32, 32)
  var store = store_of(rules, [grid, grid])
  for x in 0..changes { grid.set(31 - x, 31, Kind(kind_count - 1)) }
  store.add(colliding(grid))
  expect (store.entries.get(2).kept is :whole(_)) == (kind_count > 64 or changes > 30)
  expect store.transform_to(2, colliding(grid)) is not none
}

test "a later kind is kept, whether it's in a template, in a change or in the first cell" {
  var kinds = Kinds()
  for _ in 1..60 { _ = kinds.add(:plain) }
  bent = kinds.add(:bent_arrow)
  rules = Rules(kinds, Orientation.all, :both)
  var grid = Grid(rules, 3, 3)
  grid.set(each(0, 1), 0, Kind(each(1, 63, 64, 67)))
  var store = store_of(rules, [grid, grid])
  grid.set(each(0, 1, 2), 0, kinds.turned(bent, each(Orientation.all)))
  store.add(colliding(grid))
  expect store.page(2).cells == grid.cells
  for turn in Orientation.all {
    turned = grid.turned(turn)
    expect store.transform_to(2, colliding(turned)) == turned.transform_to(grid)
  }
}

test "a template that was made deep in a search gives way to the search's start" {
  rules = rules_of([], :fixed)
  var rng = random.new(1), grid = Grid(rules, 9, 9), store = Store(rules)
  for _ in 0..120 {
    for _ in 0..group_size { random_edit(edit rng, edit grid) }
    store.add(colliding(grid))
    grid.undo_to(0)
  }

  for id in 100..store.count() {
    expect store.entries.get(id).kept is :changed(changed) and changed.count <= group_size
  }
}

test "kinds that no layout uses don't change how any is kept" (choices: Choices, added: u8) {
  rules = choices.rules()
  var kinds = copy rules.kinds, rng = random.new(choices.seed)
  for _ in 0..added {
    _ = kinds.add(Shape.all[rng.below(8)]) catch _ { break }
  }

  more_rules = Rules(kinds, rules.turns, rules.shifts, rules.seed)
  var grid = random_start(edit rng, rules), grids = List<Grid>()
  for _ in 0..40 {
    search_step(edit rng, edit grid)
    grids.push(Grid.of(rules, grid.width, grid.height, grid.cells))
  }

  store = store_of(rules, grids)
  other = store_of(more_rules, grids.map(g => Grid.of(more_rules, g.width, g.height, g.cells)))
  expect other.entries == store.entries and other.maker.templates.size == store.maker.templates.size
}
