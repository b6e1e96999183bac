// Loading under rules that allow more turns or shifts than the saved ones.

import random

import gridprint { Grid, Match, Orientation, Refusal, Rules, Seen, Shifts }

import ./helpers/format { plain_archive, sealed }
import ./helpers/kinds { kinds_of, magazine_rules }
import ./helpers/model {
  Choices, Picture, grid_of, is_same, picture, random_picture, random_relative, rules_of, turned,
}
import ./helpers/plain { Layout }
import ./helpers/samples { Sample, layouts_of, match_of, sample_rules, sample_shapes, set_of }
import ./helpers/searches { moved_at_random }

// Under the old rules, all of the samples differ.
fn old_rules() -> Rules { sample_rules([:transpose], :fixed) }
fn with_mirrors() -> Rules { sample_rules([:transpose, :flip_left_right], :fixed) }
fn with_shifts() -> Rules { sample_rules([:transpose], :both) }
fn with_everything() -> Rules { magazine_rules(Orientation.all, :both) }

const archived = [Sample.a, :f, :g]

fn saved() -> List<u8> { set_of(archived, old_rules()).save() }

test "mirrors can become repeats" {
  rules = with_mirrors()
  var seen = Seen.load(rules, saved())
  expect seen.rules == rules and seen.count() == 3
  for id, sample in archived {
    (grid, fresh) = (seen.get(id) else panic("an id is missing"), sample.grid(rules))
    expect grid.rules == rules and Layout.of(grid) == Layout.of(fresh)
    expect grid.fingerprint() == fresh.fingerprint()
  }

  expect seen.add(Sample.m.grid(rules)) == :duplicate(match_of(0, :flip_left_right))
  expect seen.find(Sample.b.grid(rules)) is none
}

test "the old rules still find neither the mirrored layout nor the moved one" {
  expect Seen.load(old_rules(), saved()).find(each(Sample.m, :b).grid(old_rules())) is none
}

test "moved layouts can become repeats" {
  rules = with_shifts()
  var seen = Seen.load(rules, saved())
  expect seen.add(Sample.b.grid(rules)) == :duplicate(match_of(0, :transpose, -1, -3))
  expect seen.add(grid_of(rules, picture("#"))) is :duplicate(Match { id: 2, .. })
  expect seen.add(Sample.m.grid(rules)) == :new(3)
}

test "the rules can gain turns, shifts and kinds at once" {
  rules = with_everything()
  var seen = Seen.load(rules, saved())
  expect seen.add(Sample.m.grid(rules)) is :duplicate(Match { id: 0, .. })
  expect seen.add(Sample.b.grid(rules)) is :duplicate(Match { id: 0, .. })
  expect seen.add(grid_of(rules, picture("a"))) == :new(3)
}

test "a set saves the wider rules that it was loaded under" {
  bytes = Seen.load(with_mirrors(), saved()).save()
  expect bytes == set_of(archived, with_mirrors()).save()
  expect Seen.load(each(with_mirrors(), with_everything()), bytes).count() == 3
  expect Seen.load(old_rules(), bytes) fails Refusal.other_rules
}

test "rules that give anything up are refused, whatever they gain" {
  rules = each(
    sample_rules([], :both),
    sample_rules([:rotate_90], :both),
    sample_rules(Orientation.all, :fixed, seed: 1),
    Rules(kinds_of([:plain]), Orientation.all, :fixed),
  )
  expect Seen.load(rules, saved()) fails Refusal.other_rules
}

test "each saved axis has to be kept, if only by a combination" {
  bytes = set_of([:a], sample_rules([], :horizontal)).save()
  expect Seen.load(sample_rules([], :both), bytes).count() == 1
  expect Seen.load(sample_rules([:transpose], :vertical), bytes).count() == 1
  expect Seen.load(sample_rules([], :vertical), bytes) fails Refusal.other_rules
  expect Seen.load(sample_rules(Orientation.all, :fixed), bytes) fails Refusal.other_rules
}

test "a changed byte is damage under wider rules too" {
  (rules, bytes) = (with_mirrors(), saved())
  for at, byte in bytes {
    var changed = copy bytes
    for flipped in 1..256 {
      changed[at] = byte ^ u8(flipped)
      expect Seen.load(rules, changed) fails Refusal.damaged
    }
  }
}

test "merging still needs equal rules" {
  var seen = Seen.load(with_mirrors(), saved())
  expect seen.merge(set_of(archived, old_rules())) fails Refusal.other_rules
  expect seen.merge(Seen.load(with_mirrors(), saved())) == [
    :duplicate(match_of(0, :identity)),
    :duplicate(match_of(1, :identity)),
    :duplicate(match_of(2, :identity)),
  ]
}

test "wider rules are refused if they make two saved layouts the same" {
  (repeat, merging, harmless) =
    each((Sample.m, with_mirrors(), with_shifts()), (Sample.b, with_shifts(), with_mirrors()))
  original = set_of(each([Sample.a, repeat, :f], [Sample.a, :f, repeat]), old_rules())
  expect Seen.load(merging, original.save()) fails Refusal.other_rules
  for rules in [old_rules(), harmless] {
    expect layouts_of(Seen.load(rules, original.save())) == layouts_of(original)
  }
}

test "damage is reported even if it comes after two layouts that would be the same" {
  layouts = [Sample.a, :m, :f, :f].map(sample => Layout.of(sample.grid(old_rules())))
  sound = plain_archive(old_rules(), sample_shapes, layouts[..3])
  expect Seen.load(with_mirrors(), sound) fails Refusal.other_rules

  body = sound[..sound.size - 4]
  forged = each(
    plain_archive(old_rules(), sample_shapes, layouts),
    sealed(body + [0]),
    sealed(body[..body.size - 1]),
  )
  expect Seen.load(with_mirrors(), forged) fails Refusal.damaged
}

// Returns each different choice of turns and shifts.
fn every_choice_of_moves() -> List<Rules> {
  var all = List<Rules>()
  for first in Orientation.all {
    for second in Orientation.all {
      for shifts in Shifts.all { all.push_unique(sample_rules([first, second], shifts)) }
    }
  }

  all
}

test "an archive loads just when every move that was a repeat still is one" {
  // A bent arrow has no symmetry, so no two moves give the same picture.
  start = picture("a. ..")
  moved =
    [picture(".a .."), picture(".. a.")].list() + Orientation.all.map(turn => turned(start, turn))

  // Five groups of turns have four choices of shifts, and the five that swap the axes have two.
  all = every_choice_of_moves()
  expect all.size == 5 * 4 + 5 * 2
  for before in all {
    bytes = set_of(archived, before).save()
    for after in all {
      if moved.all(rows => is_same(start, rows, after) or not is_same(start, rows, before)) {
        expect Seen.load(after, bytes).save() == set_of(archived, after).save()
      } else {
        expect Seen.load(after, bytes) fails Refusal.other_rules
      }
    }
  }
}

test "wider rules give a set like a fresh one, unless the model finds a repeat" (
  choices: Choices,
  extra_turn: Orientation,
  gains_shifts: Bool,
) {
  narrow = choices.rules()
  shifts = if gains_shifts { Shifts.both } else { narrow.shifts }
  wide = rules_of(narrow.turns + [extra_turn], shifts, narrow.seed)
  var rng = random.new(choices.seed), original = Seen(narrow), kept = List<Picture>()
  for _ in 0..rng.below(8) {
    rows = match rng.choice(kept) {
      some(earlier) if rng.chance(0.4) => random_relative(edit rng, earlier)
      else => random_picture(edit rng)
    }

    if original.add(grid_of(narrow, rows)) is :new(_) { kept.push(rows) }
  }

  var fresh = Seen(wide)
  for id, rows in kept {
    if kept[..id].any(earlier => is_same(rows, earlier, wide)) {
      expect Seen.load(wide, original.save()) fails Refusal.other_rules
      return
    }

    fresh.add(grid_of(wide, rows))
  }

  var loaded = Seen.load(wide, original.save())
  expect layouts_of(loaded) == layouts_of(original) and loaded.save() == fresh.save()
  for id, layout in layouts_of(original) {
    expect loaded.find(moved_at_random(edit rng, layout, wide))?.id == id
    relative = grid_of(wide, random_relative(edit rng, kept[id]))
    expect loaded.add(relative) == fresh.add(relative)
  }
}
