import random

import ./rules { Shifts }
import ./view { view_with_fingerprint }
import ./zobrist { Fingerprint }
import ../test/helpers/model {
  Choices, Picture, carries, grid_of, is_same, kind_of, picture, random_picture, random_relative,
  rules_of,
}

// Offers a set some related layouts, and compares each answer with a search through a plain list.
fn compare_with_a_list(choices: Choices, add: fn(edit Seen, Grid) -> Sighting) {
  rules = choices.rules()
  var rng = random.new(choices.seed), seen = Seen(rules), tried = List<Picture>()
  var layout = random_picture(edit rng)

  // A table this small is soon in use, and often guesses wrongly.
  if rng.chance(0.5) { seen.neighbors = Neighbors(2) }
  for _ in 0..10 {
    expected = tried.find_where(other => is_same(layout, other, rules))
    match add(edit seen, grid_of(rules, layout)) {
      :new(id) => {
        expect expected is none and id == tried.size
        tried.push(layout)
      }
      :duplicate(found) => {
        expect expected == found.id
        expect carries(found.transform, layout, tried[found.id], rules)
      }
    }

    layout = random_relative(edit rng, tried[rng.below(tried.size)])
  }

  expect seen.count() == tried.size
}

test "a layout is a duplicate exactly when it's the same as an earlier one" (choices: Choices) {
  compare_with_a_list(choices, (edit seen, grid) => seen.add(grid))
}

test "the answers are the same if every fingerprint collides" (choices: Choices) {
  collision = Fingerprint { value: 7, orientation: :identity }
  compare_with_a_list(
    choices,
    (edit seen, grid) => seen.add_view(view_with_fingerprint(grid, collision)),
  )
}

test "they're also the same once so many collide that digests take over" (choices: Choices) {
  rules = choices.rules()
  collision = Fingerprint { value: 7, orientation: :identity }
  var rng = random.new(choices.seed), seen = Seen(rules), expected = Seen(rules)
  var tried = List<Picture>()
  while tried.size < 40 { tried.push(random_picture(edit rng)) }
  relatives = tried.map(layout => random_relative(edit rng, layout))
  for layout in tried + relatives {
    grid = grid_of(rules, layout)
    match (seen.add_view(view_with_fingerprint(grid, collision)), expected.add(grid)) {
      (:duplicate(found), :duplicate(wanted)) => expect found.id == wanted.id
      (answer, wanted) => expect answer == wanted
    }
  }

  expect seen.crowded.has(7) == (seen.count() > 17) and seen.index.overflow_of(7).size <= 1
}

test "a merge of large pages finds its duplicates by their digests too" {
  rules = rules_of(Orientation.all, :both)
  collision = Fingerprint { value: 7, orientation: :identity }
  var seen = Seen(rules), other = Seen(rules)
  for length in 1..40 {
    var grid = Grid(rules, 40, 3)
    grid.set(0, 1, kind_of('>'))
    grid.set(length, 2, kind_of('#'))
    _ = other.add_view(view_with_fingerprint(grid, collision))
    if length <= 30 {
      _ = seen.add_view(view_with_fingerprint(grid.turned(:rotate_90), collision))
    }
  }

  transform = Transform { turn: :rotate_90, right: 0, down: 0 }
  expect seen.crowded.has(7)
  for id, answer in seen.merge(other) {
    expect answer == if id < 30 { :duplicate(Match { id, transform }) } else { :new(id) }
  }
}

test "a layout is remembered after its grid has changed, and looking adds nothing" {
  rules = rules_of([:flip_left_right], :both)
  var seen = Seen(rules), grid = grid_of(rules, picture("#>. ..."))
  expect seen.find(grid) is none
  expect seen.add(grid) == :new(0)
  grid.set(2, 1, kind_of('#'))
  expect seen.find(grid) is none
  expect seen.find(grid_of(rules, picture("... <#.")))
    == Match { id: 0, transform: Transform { turn: :flip_left_right, right: -1, down: -1 } }
}

// Counts the classes among the 512 ways to fill some cells of a 3 by 3 grid.
fn count_classes(turns: [Orientation], shifts: Shifts) -> Int {
  rules = rules_of(turns, shifts)
  var seen = Seen(rules), grid = Grid(rules, 3, 3), values = Set<u64>()
  for mask in 0..512 {
    for cell in 0..9 {
      if ((mask >> cell) & 1) == 1 { grid.set(cell % 3, cell / 3, kind_of('#')) }
    }

    seen.add(grid)
    values.add(grid.fingerprint().value)
    grid.undo_to(0)
  }

  expect values.size == seen.count()
  seen.count()
}

test "the numbers of classes agree with counting arguments" {
  // These come from Burnside's lemma.
  expect count_classes([:rotate_90], :fixed) == (512 + 8 + 32 + 8) / 4
  expect count_classes(Orientation.all, :fixed) == (512 + 8 + 32 + 8 + 4 * 64) / 8

  // These are the blank layout, and those that touch both the top row and the left column.
  expect count_classes([], :both) == 1 + (512 - 64 - 64 + 16)
}
