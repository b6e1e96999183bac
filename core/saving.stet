// Turns a set into bytes, and back.

part of seen

// Returns bytes for `Seen.load`. They depend only on the rules and on each id's layout.
pub fn Seen.save(self) -> List<u8> {
  claim is_archive(result, @rules, @layouts()), result.size >= @count()

  var out = archive.header(@rules, @count()), previous: Page? = none
  for id in 0..@count() {
    invariant previous == page_before(@layouts(), id) and out.size >= id
    invariant out + pages_bytes(@layouts(), id)
      == header_bytes(@rules, @count()) + pages_bytes(@layouts(), 0)

    page = @page(id)
    archive.put_page(edit out, previous, page)
    previous = page
  }

  archive.seal(edit out)
  out
}

// Returns a set with these rules, and with the saved layouts under their old ids. The rules have to
// be the saved ones, except that they may have more kinds after those.
pub fn Seen.load(rules: Rules, bytes: [u8]) -> Seen fails Refusal {
  claim terminates
  claim if succeeds { result.rules == rules }
  claim if not has_checksum(bytes) { fails Refusal.damaged }
  claim every layouts: List<Layout> {
    if is_archive(bytes, rules, layouts) { succeeds and result.layouts() == layouts }
  }

  seen = read_set(rules, bytes) catch _ { fail :damaged }
  if seen.rules != rules { fail :other_rules }
  seen
}

// If the rules don't fit, this uses the saved ones, since damage has to be reported first.
fn read_set(rules: Rules, bytes: [u8]) -> Seen {
  claim if succeeds { has_checksum(bytes) }
  claim every layouts: List<Layout> {
    if is_archive(bytes, rules, layouts) {
      succeeds and result.rules == rules and result.layouts() == layouts
    }
  }

  var input = cursor.new(archive.unsealed(bytes))
  (saved, count) = archive.read_header(edit input)
  var seen = Seen(if rules.extends(saved) { rules } else { saved })
  var replay = Replay(seen.rules), previous: Page? = none
  for id in 0..count {
    invariant replay.grid.rules == seen.rules
    invariant if previous is some(before) { before.suits(saved.kinds) }
    invariant every layouts: List<Layout> {
      if is_archive(bytes, rules, layouts) {
        saved == rules
          and seen.rules == rules
          and count == layouts.size
          and seen.layouts() == layouts[..id]
          and previous == page_before(layouts, id)
          and input.rest == pages_bytes(layouts, id)
      }
    }

    prove every layouts: List<Layout> {
      if is_archive(bytes, rules, layouts) {
        page_of(layouts[id]).suits(saved.kinds)
          and input.rest
            == page_bytes(previous, page_of(layouts[id])) + pages_bytes(layouts, id + 1)
      }
    }

    page = archive.read_page(edit input, saved.kinds, previous)
    replay.show(page)
    prove every layouts: List<Layout> {
      if is_archive(bytes, rules, layouts) {
        replay.grid.layout == layouts[id] and not seen.has_tried(replay.grid)
      }
    } by {
      prove page == page_of(layouts[id])
    }

    if seen.add(replay.grid) is :duplicate(_) { fail Malformed {} }
    previous = page
  }

  if not input.is_at_end() { fail Malformed {} }
  seen
}
