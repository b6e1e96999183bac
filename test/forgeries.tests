// Bytes whose checksum is right, but which no set saved.

import random

import gridprint { Orientation, Refusal, Rules, Seen, Shape, Shifts }

import ./helpers/format { first_version, from_hex, plain_archive, plain_header, sealed }
import ./helpers/kinds { magazine_rules }
import ./helpers/plain { Layout, PlainSeen }
import ./helpers/samples { Sample, layouts_of, sample_shapes, usual_rules }

// Damage comes first, whether the rules are the saved ones, have more kinds, are wider or don't
// fit.
fn expect_damaged(bytes: [u8]) {
  more_kinds = magazine_rules([:rotate_90], :both)
  wider = Rules(usual_rules().kinds, Orientation.all, :both)
  for rules in [usual_rules(), more_kinds, wider, usual_rules(seed: 1)] {
    expect Seen.load(rules, bytes) fails Refusal.damaged
  }
}

fn forged(count: u64, layouts: Str) -> List<u8> {
  sealed(plain_header(usual_rules(), sample_shapes, count) + from_hex(layouts))
}

// The forgeries below are made from these two layouts.
expect Seen.load(usual_rules(), forged(2, "00 02000000 01000000 0100  01 0105")).count() == 2

test "a layout can't be there twice, turned or not" {
  samples = [Sample.a, :c, each(Sample.a, :b, :c)]
  expect_damaged(
    plain_archive(usual_rules(), sample_shapes, samples.map(one => Layout.of(one.grid())))
  )
}

test "a layout has to be written as a set would write it" {
  (count, layouts) = each(
    (1, "01 0105"),  // There's nothing to change.
    (1, "02 02000000 01000000 0100"),
    (1, "00 02000000 01000000 0106"),  // The saved rules have no kind 6.
    (2, "00 02000000 01000000 0100  01 0106"),
    (2, "00 02000000 01000000 0100  01 0205"),       // This skips the last cell.
    (2, "00 02000000 01000000 0100  01 0001 0005"),  // This could have skipped a cell.
    (2, "00 02000000 01000000 0100  01 0002"),
    (2, "00 02000000 01000000 0100  00 02000000 01000000 0105"),
    (1, "00 02000000 01000000 0100  01 0105"),
    (3, "00 02000000 01000000 0100  01 0105"),
  )
  expect_damaged(forged(u64(count), layouts))
}

test "a few bytes can't ask for a huge page or a huge set" {
  side = each("00000000", "00000100", "00000001", "01000001", "ffffffff")
  expect_damaged(forged(1, "00 {side} {side} 01"))
  expect_damaged(forged(each(u64(1) << 40, u64.max_value()), "00 01000000 01000000 01"))
}

test "the signature and the rules have to be ones that a set could have" {
  (at, byte) =
    each<(Int, u8)>((0, 'G'), (9, 2), (10, 0), (10, 3), (10, 14), (11, 1), (11, 4), (22, 8))
  var body = plain_header(usual_rules(), sample_shapes, 0)
  body[at] = byte
  expect_damaged(sealed(body))
}

test "there can't be more kinds than there's room for" {
  expect_damaged(sealed(plain_header(usual_rules(), List.filled(32, Shape.bent_arrow), 0)))
}

// A forgery that takes away turns or shifts can be a sound archive of narrower rules.
fn rules_named_by(header: [u8]) -> Rules {
  turns = usual_rules().turns.filter(turn => (header[10] >> Int(turn)) & 1 == 1)
  Rules(usual_rules().kinds, turns, Shifts.all[header[11]])
}

test "a forgery only loads if a set could have saved it" (seed: u64) {
  var rng = random.new(seed)
  for _ in 0..50 {
    var body = first_version()
    body.truncate(body.size - 4)
    for _ in 0..1 + rng.below(3) {
      (at, byte) = (rng.below(body.size), u8(rng.below(if rng.chance(0.8) { 7 } else { 256 })))
      match rng.below(8) {
        0 => body.insert(at, byte)
        1 => _ = body.remove(at)
        else => body[at] = byte
      }
    }

    seen = Seen.load(usual_rules(), sealed(body)) catch _ { continue }
    expect sealed(body) == plain_archive(rules_named_by(body), sample_shapes, layouts_of(seen))
    expect seen.save() == plain_archive(usual_rules(), sample_shapes, layouts_of(seen))
    var plain = PlainSeen { rules: seen.rules }
    for id, layout in layouts_of(seen) { expect plain.add(layout) == :new(id) }
  }
}
