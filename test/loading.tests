import random

import gridprint { Grid, Kind, Orientation, Refusal, Rules, Seen, Sighting }

import ./helpers/format { first_version }
import ./helpers/four_edits { four_edit_set }
import ./helpers/kinds { kinds_of, magazine_kinds, magazine_rules }
import ./helpers/model { Choices }
import ./helpers/plain { Layout }
import ./helpers/samples {
  Sample, b_repeats_a, grids_of_every_size, layouts_of, random_set, set_of, usual_rules,
}
import ./helpers/searches { moved_at_random }

fn saved() -> List<u8> { set_of([:a, :b, :c, :d]).save() }

test "next week's search goes on from the saved one" {
  var seen = Seen.load(usual_rules(), saved())
  expect seen.count() == 3 and seen.save() == saved()
  expect seen.add(Sample.b.grid()) == b_repeats_a()
  expect seen.add(Sample.e.grid()) == :new(3)
}

expect Seen.load(usual_rules(), set_of([]).save()).count() == 0

test "what the first version saved still loads" {
  seen = Seen.load(usual_rules(), first_version())
  expect layouts_of(seen) == [Sample.a, :e, :c, :d].map(sample => Layout.of(sample.grid()))
}

test "bytes that were cut short, added to or changed are damaged, whatever the rules" {
  (rules, bytes) = (usual_rules(seed: each(0, 1)), saved())
  expect Seen.load(rules, "hello") fails Refusal.damaged
  expect Seen.load(rules, bytes + [0]) fails Refusal.damaged
  for at, byte in bytes {
    expect Seen.load(rules, bytes[..at]) fails Refusal.damaged
    var changed = copy bytes
    for flipped in 1..256 {
      changed[at] = byte ^ u8(flipped)
      expect Seen.load(rules, changed) fails Refusal.damaged
    }
  }
}

test "it doesn't matter how the turns and shifts were listed" {
  rules = Rules(usual_rules().kinds, [:rotate_270], each(:both, :vertical))
  expect Seen.load(rules, saved()).save() == saved()
}

test "the rules may have gained kinds" {
  var kinds = kinds_of([:plain, :arrow])
  bent = kinds.add(:bent_arrow)
  for _ in 0..each(0, 200) { _ = kinds.add(:plain) }
  rules = Rules(kinds, [:rotate_90], :both)
  var seen = Seen.load(rules, saved())
  expect seen.rules == rules and layouts_of(seen) == layouts_of(set_of([:a, :c, :d]))
  expect seen.add(Sample.b.grid(rules)) == b_repeats_a()
  expect seen.add(Grid.of(rules, 1, 1, [bent])) == :new(3)
  expect Seen.load(rules, seen.save()).count() == 4
  expect Seen.load(usual_rules(), seen.save()) fails Refusal.other_rules
}

test "any other rules are refused" {
  kinds = usual_rules().kinds
  rules = each(
    Rules(kinds, [:rotate_180], :both),
    Rules(kinds, [:flip_left_right, :flip_up_down], :both),
    Rules(kinds, [:rotate_90], :fixed),
    usual_rules(seed: 1),
    Rules(kinds_of([:arrow, :plain]), [:rotate_90], :both),
    Rules(kinds_of([:plain, :diagonal_arrow]), [:rotate_90], :both),
    Rules(kinds_of([:plain]), [:rotate_90], :both),
  )
  expect Seen.load(rules, each(saved(), set_of([]).save())) fails Refusal.other_rules
}

test "a person can read each reason" {
  expect "{Refusal.damaged}" == "the bytes aren't a saved set of layouts, or have been damaged"
  expect "{Refusal.other_rules}" == "the layouts were kept under other rules"
}

test "two searches pool their work" {
  rules = Rules(kinds_of([:plain, :arrow]), Orientation.all, :fixed)
  pages = List.filled_by(512, mask => {
    Grid.of(rules, 3, 3, List.filled_by(9, cell => Kind((mask >> cell) & 1)))
  })

  var sparse = Seen(rules), dense = Seen(rules)
  for mask, page in pages {
    if mask.count_ones() <= 5 { sparse.add(page) }
    if mask.count_ones() >= 4 { dense.add(page) }
  }

  expect sparse.count() == 74 and dense.count() == 74
  var pool = Seen.load(rules, sparse.save())
  answers = pool.merge(Seen.load(rules, dense.save()))
  expect answers.filter(answer => answer is :new(_))
    == List.filled_by(28, n => Sighting.new(74 + n))
  expect answers.count(answer => answer is :duplicate(_)) == 46
  expect pages.all(page => pool.find(page) is not none)
}

test "a page of any size is loaded" {
  grids = grids_of_every_size()
  var seen = Seen(grids[0].rules)
  for grid in grids { seen.add(grid) }
  expect layouts_of(Seen.load(seen.rules, seen.save())) == grids.map(grid => Layout.of(grid))
}

test "a loaded search has the same layouts, and gives the same answers" (choices: Choices) {
  rules = choices.rules()
  var rng = random.new(choices.seed)
  var (seen, kept) = random_set(edit rng, rules)
  var loaded = Seen.load(rules, seen.save())
  expect layouts_of(loaded) == kept and loaded.save() == seen.save()

  (_, others) = random_set(edit rng, rules)
  for layout in kept.last_items(10) + others.last_items(10) {
    moved = moved_at_random(edit rng, layout, rules)
    expect loaded.add(moved) == seen.add(moved)
  }
}

test "a shape may have forms on both sides of the 64th kind" {
  original = four_edit_set(magazine_rules(), 21, 100)
  var kinds = magazine_kinds(60)
  bent = kinds.add(:bent_arrow)
  rules = Rules(kinds, Orientation.all, :both)
  var seen = Seen.load(rules, original.save())
  expect layouts_of(seen) == layouts_of(original)

  first = try seen.get(0)
  var changed = copy first
  changed.set(10, 10, bent)
  expect seen.add(changed) == :new(100)
  if each(false, true) { seen = Seen.load(rules, seen.save()) }
  for turn in Orientation.all {
    expect seen.add(changed.turned(turn)) is :duplicate(found) and found.id == 100
  }

  expect seen.add(first) is :duplicate(again) and again.id == 0
  expect seen.get(100)?.cells == changed.cells
}
