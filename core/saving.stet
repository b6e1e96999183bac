// Turns a set into bytes, and back.

part of seen

// Returns bytes for `Seen.load`. They depend only on the rules and on each id's layout.
pub fn Seen.save(self) -> List<u8> {
  claim is_archive(result, @rules, @layouts()), result.size >= @count()

  var out = archive.header(@rules, @count()), previous: Page? = none
  for id in 0..@count() {
    invariant previous == page_before(@layouts(), id) and out.size >= id
    invariant out + pages_bytes(@layouts(), id)
      == header_bytes(@rules, @count()) + pages_bytes(@layouts(), 0)

    page = @page(id)
    archive.put_page(edit out, previous, page)
    previous = page
  }

  archive.seal(edit out)
  out
}

// Returns a set with these rules, and with the saved layouts under their old ids. The rules have to
// be the saved ones, except that they may allow more turns and shifts, and have more kinds after
// those. They're refused if they make two saved layouts the same, since one would lose its id.
pub fn Seen.load(rules: Rules, bytes: [u8]) -> Seen fails Refusal {
  claim terminates
  claim if succeeds { result.rules == rules }
  claim if not has_checksum(bytes) { fails Refusal.damaged }
  claim every layouts: List<Layout> {
    if is_archive(bytes, rules, layouts) { succeeds and result.layouts() == layouts }
  }

  seen = read_set(rules, bytes) catch _ { fail :damaged }
  if seen.rules != rules { fail :other_rules }
  seen
}

// If the rules don't fit, this uses the saved ones, since damage has to be reported first.
fn read_set(rules: Rules, bytes: [u8]) -> Seen {
  claim if succeeds { has_checksum(bytes) }
  claim every layouts: List<Layout> {
    if is_archive(bytes, rules, layouts) {
      succeeds and result.rules == rules and result.layouts() == layouts
    }
  }

  var input = cursor.new(archive.unsealed(bytes))
  (saved, count) = archive.read_header(edit input)
  if rules.extends(saved) and read_layouts(rules, saved.kinds, count, input.rest) is some(seen) {
    return seen
  }

  // A repeat is only damage if it's one under the saved rules.
  read_layouts(saved, saved.kinds, count, input.rest) else fail Malformed {}
}

// Returns none on reaching a layout that these rules make the same as an earlier one.
fn read_layouts(rules: Rules, saved_kinds: Kinds, count: Size, bytes: [u8]) -> Seen? {
  var input = cursor.new(bytes), seen = Seen(rules), replay = Replay(rules), previous: Page? = none
  for _id in 0..count {
    invariant replay.grid.rules == seen.rules
    invariant if previous is some(before) { before.suits(saved_kinds) }

    page = archive.read_page(edit input, saved_kinds, previous)
    replay.show(page)
    if seen.add(replay.grid) is :duplicate(_) { return none }
    previous = page
  }

  if not input.is_at_end() { fail Malformed {} }
  seen
}
