import random
import tasks

import gridprint { Grid, Kind, Refusal, Rules, Seen, Sighting }

import ./helpers/kinds { kinds_of, magazine_rules, picture_kind }
import ./helpers/model { Choices, rules_of }
import ./helpers/plain { Layout, PlainSeen }
import ./helpers/samples {
  Sample, b_repeats_a, grids_of_every_size, layouts_of, random_set, set_of, usual_rules,
}
import ./helpers/searches { moved_at_random }

fn id_of(answer: Sighting) -> Int {
  match answer {
    :new(id) => id
    :duplicate(found) => found.id
  }
}

test "a merge answers for each of the other set's ids, and keeps the old ones" {
  var seen = set_of([:a, :b, :c, :d])
  other = set_of([:e, :b])
  expect seen.merge(other) == [:new(3), b_repeats_a()]
  expect layouts_of(seen) == [Sample.a, :c, :d, :e].map(sample => Layout.of(sample.grid()))
  expect layouts_of(other) == [Sample.e, :b].map(sample => Layout.of(sample.grid()))

  again = seen.merge(other)
  expect again.all(answer => answer is :duplicate(_)) and again.map(id_of) == [3, 0]
  expect seen.count() == 4
}

test "a set with other rules is refused, even if it's empty" {
  kinds = usual_rules().kinds
  rules = each(
    usual_rules(seed: 1),
    Rules(kinds, [:rotate_180], :both),
    Rules(kinds, [:rotate_90], :fixed),
    Rules(kinds_of([:plain]), [:rotate_90], :both),
    Rules(kinds_of([:plain, :arrow, :plain]), [:rotate_90], :both),
  )
  var seen = set_of([:a, :c]), other = Seen(rules)
  if each(false, true) { other.add(Sample.e.grid(rules)) }
  expect seen.merge(other) fails Refusal.other_rules
  expect layouts_of(seen) == layouts_of(set_of([:a, :c]))
}

test "a set can take in itself, and pages of any size" {
  grids = grids_of_every_size()
  var other = Seen(grids[0].rules), seen = Seen(grids[0].rules)
  for grid in grids { other.add(grid) }
  expect seen.merge(other) == [:new(0), :new(1), :new(2)]
  expect seen.merge(seen).map(id_of) == [0, 1, 2]
  expect layouts_of(seen) == grids.map(grid => Layout.of(grid))
}

test "a large page's layouts keep their page, and their place on it" {
  (rules, right) = (magazine_rules(), Kind(2))
  var corner = Grid(rules, 4096, 4096), pair = Grid(rules, 4096, 4096)
  corner.set(4095, 4095, picture_kind)
  pair.set(0, 0, picture_kind)
  pair.set(1, 0, right)
  var other = Seen(rules), seen = Seen(rules)
  other.add(corner)
  other.add(pair)
  seen.add(Grid.of(rules, 1, 1, [picture_kind]))

  repeat = seen.add(corner)
  expect repeat is :duplicate(found) and found.id == 0
  expect seen.merge(other) == [repeat, :new(1)]
  kept = seen.get(1) else panic("an id is missing")
  expect (kept.width, kept.height) == (4096, 4096) and kept.cells == pair.cells
}

test "a merge gives the plain version's answers" (choices: Choices) {
  rules = choices.rules()
  var rng = random.new(choices.seed), expected = PlainSeen { rules }
  var (seen, ours) = random_set(edit rng, rules)
  var (other, theirs) = random_set(edit rng, rules)
  for layout in ours.last_items(10) {
    moved = moved_at_random(edit rng, layout, rules)
    if other.add(moved) is :new(_) { theirs.push(Layout.of(moved)) }
  }

  for layout in ours { _ = expected.add(layout) }
  expect seen.merge(other) == theirs.map(layout => expected.add(layout))
  expect layouts_of(seen) == expected.layouts.map(((_, layout)) => layout)
}

type LargeSide = Int where 200 <= it <= 300

// Nothing can work through a whole page, or a grid's tables for it, without the memory for one.
test "a merge of large pages only needs memory for their frames" (
  choices: Choices,
  width: LargeSide,
  height: LargeSide,
) {
  rules = choices.rules()
  var rng = random.new(choices.seed), other = Seen(rules), frame_cells = 0
  for (across, down) in [(width, height), (height + 1, width), (width, height)] {
    var grid = Grid(rules, across, down)
    (left, top) = (rng.below(across - 2), rng.below(down - 2))
    for _ in 0..rng.below(4) {
      grid.set(left + rng.below(3), top + rng.below(3), Kind(rng.below(6)))
    }

    other.add(grid)
    frame_cells += grid.frame().width * grid.frame().height
  }

  tasks.isolated(limits: tasks.Limits { memory: 30_000 + 4 * frame_cells }, () => {
    var seen = Seen(rules)
    ids = List.filled_by(other.count(), id => id)
    expect seen.merge(other) == ids.map(id => Sighting.new(id))
    expect seen.merge(other).map(id_of) == ids
  })
}

// A merge changes its guess at the search's start every 128 layouts, or after a large jump.
test "a long search that wanders and jumps is merged whole" {
  rules = rules_of([], :fixed)
  side = each(9, 33)
  var rng = random.new(side), grid = Grid(rules, side, side), other = Seen(rules)
  for step in 0..600 {
    for _ in 0..if step % 250 == 0 { 60 } else { 1 + rng.below(3) } {
      grid.set(rng.below(side), rng.below(side), Kind(rng.below(rules.kinds.count())))
    }

    other.add(grid)
    if rng.chance(0.1) { grid.forget_history() } else { grid.undo_to(grid.forgotten_edits) }
  }

  var seen = Seen(rules)
  seen.merge(other)
  expect layouts_of(seen) == layouts_of(other)
}
