// Compares the package's answers with those of the plain version, bit for bit.

import random

import gridprint { Grid, Kind, Kinds, Orientation, Rules, Seen, Shape, Shifts, blank }

import ./helpers/model { Choices, grid_of, picture, random_picture, random_relative, rules_of }
import ./helpers/plain { Layout, PlainSeen }
import ./helpers/searches { moved_at_random, random_start, search_step }

fn stored_value(shifts: Shifts, seed: u64) -> u64 {
  grid_of(rules_of(Orientation.all, shifts, seed), picture("#>. ..a ...")).fingerprint().value
}

// A caller may have saved these, so they must never change.
test stored_value {
  :both, 0  => 4784099710612643091
  :fixed, 7 => 16155854330389528587
}

const sizes = [(1, 1), (1, 7), (3, 2), (5, 5), (9, 8), (32, 3), (2, 33), (70, 2)]

test "edits and undos give the plain fingerprint and frame" (choices: Choices) {
  var rng = random.new(choices.seed)
  (rules, (width, height)) = (choices.rules(), sizes[rng.below(sizes.size)])
  var grid = Grid(rules, width, height), edits = List<(Int, Int, Kind)>()
  for _ in 0..8 {
    for _ in 0..rng.below(if rng.chance(0.2) { 40 } else { 4 }) {
      // Going back to an earlier cell often blanks one that's on the frame's edge.
      (x, y, _) = if rng.chance(0.4) and rng.choice(edits) is some(earlier) {
        earlier
      } else {
        (rng.below(width), rng.below(height), blank)
      }

      edits.push((x, y, grid.at(x, y)))
      grid.set(x, y, if rng.chance(0.4) { blank } else { Kind(rng.below(rules.kinds.count())) })
    }

    for _ in 0..rng.below(if rng.chance(0.2) { 40 } else { 3 }) {
      (x, y, previous) = edits.pop() else break
      expect grid.undo() and grid.at(x, y) == previous
    }

    expect grid.fingerprint() == Layout.of(grid).fingerprint(rules)
    expect grid.frame() == Layout.of(grid).frame(rules) and grid.edit_count() == edits.size
  }
}

test "related layouts get the plain ids and transforms" (choices: Choices) {
  rules = choices.rules()
  var rng = random.new(choices.seed), seen = Seen(rules), expected = PlainSeen { rules }
  var rows = random_picture(edit rng)
  for _ in 0..8 {
    grid = grid_of(rules, rows)
    expect seen.add(grid) == expected.add(Layout.of(grid))
    rows = random_relative(edit rng, rows)
  }
}

test "a search and its moved copies get the plain ids and transforms" (choices: Choices) {
  compare_a_search(choices.rules())
}

// Past 17 shapes the rules have no summary, and a change has no room for a kind past the 64th.
test "so does a search with any shapes, up to as many as there's room for" (choices: Choices) {
  var rng = random.new(choices.seed), kinds = Kinds()
  for _ in 0..[1, 3, 17, 18, 200][rng.below(5)] {
    _ = kinds.add(Shape.all[rng.below(Shape.all.size)]) catch _ { continue }
  }

  compare_a_search(Rules(kinds, [choices.first, choices.second], choices.shifts, choices.seed))
}

fn compare_a_search(rules: Rules) {
  var rng = random.new(rules.seed), seen = Seen(rules), expected = PlainSeen { rules }
  var grid = random_start(edit rng, rules), tried = List<Layout>()
  for _ in 0..70 {
    search_step(edit rng, edit grid)
    expect seen.add(grid) == expected.add(Layout.of(grid))
    tried.push(Layout.of(grid))
  }

  for layout in tried.last_items(12) {
    moved = moved_at_random(edit rng, layout, rules)
    expect seen.add(moved) == expected.add(Layout.of(moved))
  }
}
