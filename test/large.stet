// Checks the built package on inputs that are too large for ordinary tests.

import random
import tasks

import gridprint { Grid, Kind, Orientation, Seen, Shifts, Side, Sighting, blank }

import ./helpers/checked_set { CheckedSet }
import ./helpers/kinds { magazine_rules, picture_kind }

// Burnside's lemma gives 8,548 classes among the 65,536 ways to fill cells of a 4 by 4 grid.
fn check_every_small_layout() {
  rules = magazine_rules(Orientation.all, :fixed)
  var grid = Grid(rules, 4, 4), seen = Seen(rules), values = Set<u64>()
  for mask in 0..1 << 16 {
    for cell in 0..16 {
      if ((mask >> cell) & 1) == 1 { grid.set(cell % 4, cell / 4, picture_kind) }
    }

    seen.add(grid)
    values.add(grid.fingerprint().value)
    grid.undo_to(0)
  }

  if seen.count() != 8548 { panic("the set has the wrong number of layouts") }
  if values.size != 8548 { panic("there's the wrong number of fingerprints") }
}

fn check_long_search(width: Side, height: Side) {
  rules = magazine_rules(Orientation.all, :both)
  var rng = random.new(width), grid = Grid(rules, width, height)
  empty = grid.fingerprint()
  for _ in 0..500_000 {
    kind = if rng.chance(0.9) { blank } else { Kind(rng.below(rules.kinds.count())) }
    grid.set(rng.below(width), rng.below(height), kind)
    while rng.chance(0.3) { grid.undo() }
  }

  if Grid.of(rules, width, height, grid.cells).fingerprint() != grid.fingerprint() {
    panic("starting fresh gave another fingerprint")
  }

  var seen = Seen(rules)
  for turn in Orientation.all { seen.add(grid.turned(turn)) }
  if seen.count() != 1 { panic("a turned layout wasn't recognized") }

  grid.undo_to(0)
  if grid.fingerprint() != empty { panic("undoing every edit left something behind") }
}

// Offers 200,000 layouts near a few starts, and then offers each again, turned and moved.
fn check_repeated_searches(width: Side, height: Side, turns: [Orientation], shifts: Shifts) {
  rules = magazine_rules(turns, shifts)
  margin = Int(shifts == :both)
  var checked = CheckedSet(rules)
  for round in 0..2 {
    for page in 0..20 {
      turn = rules.turns[round * page % rules.turns.size]
      shift = round * margin
      var rng = random.new(page), grid = Grid(rules, width, height)
      for step in 0..10_050 {
        (x, y) = (rng.below(width - margin), rng.below(height - margin))
        (to_x, to_y) = turn.position(x, y, width - margin, height - margin)
        grid.set(to_x + shift, to_y, rules.kinds.turned(Kind(rng.below(14)), turn))
        if step < 50 { continue }

        answer = checked.add(grid)
        if round > 0 and answer is :new(_) { panic("a turned and moved layout wasn't recognized") }
        while grid.edit_count() > 50 and rng.chance(0.55) { grid.undo() }
      }
    }
  }
}

fn check_long_shift() {
  rules = magazine_rules(Orientation.all, :both)
  small = Grid.of(rules, 2, 1, [picture_kind, 6])
  var long = Grid(rules, 300_000, 3)
  long.set(0, 0, picture_kind)
  for x in 0..2 { long.set(299_998 + x, 2, small.at(x, 0)) }
  long.set(0, 0, blank)
  if long.fingerprint() != small.fingerprint() { panic("a long shift changed the fingerprint") }
}

// With sums that wrapped at 2^64, these two tilings would collide under every seed.
fn check_thue_morse_tilings() {
  values = [0, 1].map(parity => {
    cells = List.filled_by(256 * 256, cell => Kind((cell.count_ones() + parity) % 2))
    Grid.of(magazine_rules([], :fixed), 256, 256, cells).fingerprint().value
  })

  if values[0] == values[1] { panic("a Thue-Morse tiling collides with its negative") }
}

// The layouts go from a lone cell in the far corner to a page that's nearly full.
fn check_large_archive(width: Side, height: Side) {
  rules = magazine_rules(Orientation.all, :both)
  var rng = random.new(width), grid = Grid(rules, width, height), seen = Seen(rules)
  var pages = List<List<Kind>>()
  grid.set(width - 1, height - 1, picture_kind)
  for edits in [0, 3, 2 * width * height, 1] {
    for _ in 0..edits {
      grid.set(rng.below(width), rng.below(height), Kind(1 + rng.below(13)))
    }

    grid.forget_history()
    if seen.add(grid) is :new(_) { pages.push(grid.cells) }
  }

  var merged = Seen(rules)
  merged.merge(Seen.load(rules, seen.save()))
  for id, cells in pages {
    if merged.get(id)?.cells != cells { panic("a large page didn't come back as it was added") }
  }
}

// Each layout has up to four cells within an 8 by 8 square.
fn check_small_layouts_merge_quickly() {
  rules = magazine_rules(Orientation.all, :both)
  var rng = random.new(0), grid = Grid(rules, 4096, 4096), other = Seen(rules)
  while other.count() < 20_000 {
    (left, top) = (rng.below(4089), rng.below(4089))
    for _ in 0..4 {
      grid.set(left + rng.below(8), top + rng.below(8), Kind(rng.below(14)))
    }

    other.add(grid)
    grid.undo_to(0)
  }

  answers = tasks.isolated(limits: tasks.Limits { cpu: :total(1s) }, () => {
    var seen = Seen(rules)
    seen.merge(other)
  })

  if answers != List.filled_by(20_000, id => Sighting.new(id)) { panic("a merge changed an id") }
}

fn main() {
  check_every_small_layout()
  for (width, height) in [(15, 15), (1000, 700), (3, 70_000)] { check_long_search(width, height) }
  check_repeated_searches(15, 15, Orientation.all, :both)
  check_repeated_searches(21, 21, [:transpose], :both)
  check_repeated_searches(17, 25, [:flip_left_right, :flip_up_down], :fixed)
  for (width, height) in [(2000, 1500), (1, 300_000)] { check_large_archive(width, height) }
  check_small_layouts_merge_quickly()
  check_long_shift()
  check_thue_morse_tilings()
}
