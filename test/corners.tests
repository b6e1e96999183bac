// Small sets whose answers are worked out in full, for the less usual paths of loading and merging.

import gridprint { Grid, Match, Orientation, Refusal, Rules, Seen, Shifts, Sighting, blank }

import ./helpers/kinds { kinds_of, picture_kind }
import ./helpers/model { grid_of, picture }
import ./helpers/plain { Layout }
import ./helpers/samples { layouts_of, match_of }

fn picture_rules(turns: [Orientation], shifts: Shifts) -> Rules {
  Rules(kinds_of([:plain]), turns, shifts)
}

fn set_of_one(grid: Grid) -> Seen {
  var seen = Seen(grid.rules)
  expect seen.add(grid) == :new(0)
  seen
}

test "sizes that come back keep their ids through a load and a merge" {
  rules = picture_rules([], :fixed)
  grids = ["... ...", ".. .. ..", "... ..#", ".. .. .#", ".... ...."].map(
    rows => grid_of(rules, picture(rows))
  )
  var seen = Seen(rules), pool = Seen(rules)
  for id, grid in grids { expect seen.add(grid) == :new(id) }
  expect seen.save().size == 111

  pool.merge(seen)
  for remade in [Seen.load(rules, seen.save()), pool] {
    for id, grid in grids { expect remade.find(grid) == match_of(id, :identity) }
  }

  expect Seen.load(picture_rules([:transpose], :fixed), seen.save()) fails Refusal.other_rules
}

test "two starts may take turns on one size of page" {
  rules = picture_rules([], :fixed)
  var seen = Seen(rules), pool = Seen(rules)
  for cell in 0..64 {
    for number, (there, elsewhere) in [(picture_kind, blank), (blank, picture_kind)] {
      cells = List.filled_by(64, other => if other == cell { there } else { elsewhere })
      expect seen.add(Grid.of(rules, 8, 8, cells)) == :new(2 * cell + number)
    }
  }

  bytes = seen.save()
  expect bytes.size == 16_240
  expect pool.merge(seen) == List.filled_by(128, id => Sighting.new(id))
  expect pool.save() == bytes and Seen.load(rules, bytes).save() == bytes
}

test "a merge finds a duplicate on the other side of 32 cells" {
  rules = picture_rules([], :both)
  var small = Grid(rules, 32, 1), large = Grid(rules, 33, 1)
  small.set(0, 0, picture_kind)
  large.set(32, 0, picture_kind)
  (ours, theirs, right) = each((small, large, -32), (large, small, 32))
  var seen = set_of_one(ours)
  expect seen.merge(set_of_one(theirs)) == [:duplicate(match_of(0, :identity, right))]
}

test "a large blank page can be merged, and so can an empty set" {
  rules = picture_rules(Orientation.all, :both)
  page = Grid(rules, 40, 40)
  var large = set_of_one(page), pool = Seen(rules), small = set_of_one(Grid(rules, 1, 1))
  expect pool.merge(large) == [:new(0)] and layouts_of(pool) == [Layout.of(page)]
  expect small.merge(large) == [:duplicate(match_of(0, :identity))]

  var sets = [large, pool, small]
  for edit seen in sets {
    bytes = seen.save()
    expect seen.merge(Seen(rules)).is_empty() and seen.save() == bytes
  }
}

test "a set with no kinds but blank can be saved, and gain one" {
  rules = Rules(kinds_of([]), [:rotate_90], :fixed)
  var seen = set_of_one(Grid(rules, 2, 3))
  expect seen.add(Grid(rules, 3, 2)) is :duplicate(Match { id: 0, .. })
  expect seen.save().size == 48

  later_rules = picture_rules([:rotate_90], :fixed)
  var loaded = Seen.load(later_rules, seen.save())
  expect loaded.add(grid_of(later_rules, picture("#. .. .."))) == :new(1)
}
