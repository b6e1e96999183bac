// Turns a set into bytes, and back.

part of seen

// Returns bytes for `Seen.load`. They depend only on the rules and on each id's layout.
pub fn Seen.save(self) -> List<u8> {
  claim is_archive(result, @rules, @layouts()), result.size >= @count()

  var out = archive.header(@rules, @count()), previous: Page? = none
  for id in 0..@count() {
    invariant previous == page_before(@layouts(), id) and out.size >= id
    invariant out + pages_bytes(@layouts(), id)
      == header_bytes(@rules, @count()) + pages_bytes(@layouts(), 0)

    page = @page(id)
    archive.put_page(edit out, previous, page)
    previous = page
  }

  archive.seal(edit out)
  out
}

// Returns a set with these rules, and with the saved layouts under their old ids. The rules have to
// be the saved ones, except that they may allow more turns and shifts, and have more kinds after
// those. They're refused if they make two saved layouts the same, since one would lose its id.
pub fn Seen.load(rules: Rules, bytes: [u8]) -> Seen fails Refusal {
  claim terminates
  claim if succeeds { result.rules == rules }
  claim if not has_checksum(bytes) { fails Refusal.damaged }
  claim every layouts: List<Layout> {
    if is_archive(bytes, rules, layouts) { succeeds and result.layouts() == layouts }
  }

  claim every saved: Rules {
    every layouts: List<Layout> {
      if is_archive(bytes, saved, layouts) {
        if can_load(rules, saved, layouts) {
          succeeds and result.layouts() == all_under(layouts, rules)
        } else {
          fails Refusal.other_rules
        }
      }
    }
  }

  // A load that succeeds reads the layouts once, even if the rules are wider.
  claim if succeeds { read_layouts.calls.size == 1 }

  var input = cursor.new(archive.unsealed(bytes) catch _ { fail :damaged })
  (saved, count) = archive.read_header(edit input) catch _ { fail :damaged }
  if rules.extends(saved) {
    reading = read_layouts(rules, saved.kinds, count, input.rest) catch _ { fail :damaged }
    if take reading is :complete(seen) { return seen }
  }

  // The rules don't fit, but damage has to be reported first. No set would have saved two layouts
  // that are the same under its own rules.
  match read_layouts(saved, saved.kinds, count, input.rest) catch _ { fail :damaged } {
    :complete(_) => fail :other_rules
    :stopped_at_repeat => fail :damaged
  }
}

spec fn can_load(rules: Rules, saved: Rules, layouts: [Layout]) -> Bool {
  rules.extends(saved) and has_no_repeats(all_under(layouts, rules))
}

// A repeat is a layout that the reader's rules make the same as an earlier one.
type Reading = complete(Seen) | stopped_at_repeat

// Adds the saved layouts to a new set with these rules. It fails if their bytes are malformed.
fn read_layouts(rules: Rules, saved_kinds: Kinds, count: Size, bytes: [u8]) -> Reading {
  claim if succeeds and result is :complete(seen) { seen.rules == rules }
  claim every layouts: List<Layout> {
    if are_pages(bytes, saved_kinds, count, layouts) {
      succeeds
        and (result is :complete(_)) == has_no_repeats(all_under(layouts, rules))
        and if result is :complete(seen) { seen.layouts() == all_under(layouts, rules) }
    }
  }

  var input = cursor.new(bytes), seen = Seen(rules), replay = Replay(rules), previous: Page? = none
  for id in 0..count {
    invariant replay.rules == rules and seen.rules == rules
    invariant if previous is some(before) { before.suits(saved_kinds) }
    invariant every layouts: List<Layout> {
      if are_pages(bytes, saved_kinds, count, layouts) {
        seen.layouts() == all_under(layouts, rules)[..id]
          and previous == page_before(layouts, id)
          and input.rest == pages_bytes(layouts, id)
      }
    }

    prove every layouts: List<Layout> {
      if are_pages(bytes, saved_kinds, count, layouts) {
        page_of(layouts[id]).suits(saved_kinds)
          and input.rest
            == page_bytes(previous, page_of(layouts[id])) + pages_bytes(layouts, id + 1)
      }
    }

    page = archive.read_page(edit input, saved_kinds, previous)
    replay.show(page)
    prove every layouts: List<Layout> {
      if are_pages(bytes, saved_kinds, count, layouts) {
        replay.grid().layout == all_under(layouts, rules)[id]
      }
    } by {
      prove page == page_of(layouts[id])
    }

    if seen.add(replay.grid()) is :duplicate(_) { return :stopped_at_repeat }
    previous = page
  }

  if not input.is_at_end() { fail Malformed {} }
  :complete(seen)
}

// Whether these bytes are the part of an archive that has its layouts.
spec fn are_pages(bytes: [u8], kinds: Kinds, count: Size, layouts: [Layout]) -> Bool {
  layouts.size == count
    and (every layout in layouts { layout.rules.kinds == kinds })
    and bytes == pages_bytes(layouts, 0)
}
