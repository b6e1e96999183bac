// The bytes of a saved set. docs/archives.md describes them, and every later version has to read
// them. So the cases of Orientation, Shifts and Shape, which are saved by position, must stay in
// order.

import crc
import cursor { Cursor }

import ./differences { next_difference }
import ./kinds { Kind, Kinds, Shape, shapes_rebuild_kinds }
import ./model/format {
  changes_bytes, has_checksum, has_fields, header_bytes, header_has_fields, page_bytes,
  with_checksum,
}
import ./orientation { Orientation, Side }
import ./page { Page }
import ./rules { Rules, Shifts, bits_of, parts_rebuild_rules }

// The last byte is the format's version.
const signature: [u8; 10] = ['g', 'r', 'i', 'd', 'p', 'r', 'i', 'n', 't', 1]

// A layout's first byte says how it's written.
const whole_tag = 0
const changes_tag = 1

const max_skip = 255

// ## Writing

// Returns the start of an archive that has this many layouts.
pub fn header(rules: Rules, count: Size) -> List<u8> {
  claim result == header_bytes(rules, count)

  var out = signature.list()
  out.extend([u8(bits_of(rules.turns)), u8(Int(rules.shifts))])
  out.put_le64(rules.seed)
  out.push(u8(rules.kinds.shapes.size))
  out.append(rules.kinds.shapes.map(shape => u8(Int(shape))))
  out.put_le64(u64(count))
  out
}

// Even a blank page is written whole if its size is new, and two bytes of changes only cover 256
// cells. So a few forged bytes can't ask for a huge page, or for many large ones.
pub fn put_page(edit out: List<u8>, previous: Page?, page: Page) {
  claim out == old out + page_bytes(previous, page), out.size > old out.size

  if previous is some(before) and before.width == page.width and before.height == page.height {
    out.push(changes_tag)
    put_changes(edit out, before.cells, page.cells)
    return
  }

  out.push(whole_tag)
  out.put_le32(u32(page.width))
  out.put_le32(u32(page.height))
  out.append(page.cells.map(kind => u8(kind)))
}

// Each pair of bytes skips some unchanged cells, and gives the kind of the next one.
fn put_changes(edit out: List<u8>, before: [Kind], after: [Kind]) {
  claim out == old out + changes_bytes(before, after, 0)

  var at: Size = 0
  while at < after.size {
    // What's written and what's left to write make up the changes.
    invariant out + changes_bytes(before, after, at) == old out + changes_bytes(before, after, 0)

    end = min(at + max_skip, after.size - 1)
    skip = next_difference(before[at..end], after[at..end], 0)
    out.extend([u8(skip), u8(after[at + skip])])
    at += skip + 1
  }
}

// Ends an archive with its checksum.
pub fn seal(edit out: List<u8>) {
  claim out == with_checksum(old out)

  out.put_le32(crc.crc32(0, out))
}

// ## Reading
// A reader accepts only what its writer would have written, so a set has just one archive.

pub data Malformed {}

// Returns the bytes before the checksum, if it's right.
pub fn unsealed(bytes: [u8]) -> [u8] fails Malformed {
  claim never panics
  claim succeeds == has_checksum(bytes)
  claim every body: List<u8> {
    if bytes == with_checksum(body) { succeeds and result == body }
  }

  checksum = bytes.le32(bytes.size - 4) else fail Malformed {}
  body = bytes[..bytes.size - 4]
  if crc.crc32(0, body) != checksum { fail Malformed {} }
  body
}

// Returns the saved rules, and the number of layouts.
pub fn read_header(edit input: Cursor) -> (Rules, Size) {
  claim never panics
  claim every rules: Rules {
    every count: Size {
      if (old input.rest).starts_with(header_bytes(rules, count)) {
        succeeds
          and result == (rules, count)
          and old input.rest == header_bytes(rules, count) + input.rest
      }
    }
  }

  start = input.rest
  prove every original: Rules {
    every original_count: Size {
      if start.starts_with(header_bytes(original, original_count)) {
        has_fields(start, original, original_count)
      }
    }
  } by {
    header_has_fields(start, original, original_count)
  }

  _ = input.bytes(signature.size)
  turn_bits = input.u8()
  turns = Orientation.all.filter(turn => (turn_bits >> Int(turn)) & 1 == 1)
  shifts = Shifts.all.get(input.u8()) else fail Malformed {}
  seed = input.le64()
  shape_count = input.u8()
  rules = Rules(read_kinds(input.bytes(shape_count)), turns, shifts, seed)
  count = Size.of(input.le64()) else fail Malformed {}

  // This checks the signature, and that the turns and shifts included all their combinations.
  prove every original: Rules {
    every original_count: Size {
      if start.starts_with(header_bytes(original, original_count)) {
        rules == original and count == original_count
      }
    }
  } by {
    parts_rebuild_rules(rules, turns, original)
  }

  if not start.starts_with(header(rules, count)) { fail Malformed {} }
  (rules, count)
}

fn read_kinds(shapes: [u8]) -> Kinds fails Malformed {
  claim every saved: Kinds {
    if shapes == saved.shapes.map(shape => u8(Int(shape))) { succeeds and result == saved }
  }

  var kinds = Kinds()
  for done, number in shapes {
    invariant every saved: Kinds {
      if shapes == saved.shapes.map(shape => u8(Int(shape))) {
        kinds.shapes == saved.shapes[..done]
      }
    }

    prove every saved: Kinds {
      if shapes == saved.shapes.map(shape => u8(Int(shape))) {
        kinds.has_room_for(saved.shapes[done])
      }
    } by {
      shapes_rebuild_kinds(kinds, saved)
    }

    shape = Shape.all.get(number) else fail Malformed {}
    _ = kinds.add(shape) catch _ { fail Malformed {} }
  }

  prove every saved: Kinds {
    if kinds.shapes == saved.shapes { kinds == saved }
  }

  kinds
}

internal fn read_page(edit input: Cursor, kinds: Kinds, previous: Page?) -> Page {
  proved require if previous is some(before) { before.suits(kinds) }

  claim never panics
  claim if succeeds { result.suits(kinds) }
  claim every page: Page {
    if page.suits(kinds) and (old input.rest).starts_with(page_bytes(previous, page)) {
      succeeds and result == page and old input.rest == page_bytes(previous, page) + input.rest
    }
  }

  tag = input.u8()
  if tag == changes_tag and previous is some(before) {
    return Page { ..before, cells: read_changes(edit input, kinds, before.cells) }
  }

  if tag != whole_tag { fail Malformed {} }
  width = Side.of(input.le32()) else fail Malformed {}
  height = Side.of(input.le32()) else fail Malformed {}
  if previous is some(before) and before.width == width and before.height == height {
    fail Malformed {}
  }

  cells = input.bytes(width * height).map(byte => Kind(byte))
  if not cells.all(kind => kinds.has(kind)) { fail Malformed {} }
  Page { width, height, cells }
}

fn read_changes(edit input: Cursor, kinds: Kinds, before: [Kind]) -> List<Kind> {
  proved require every kind in before { kinds.has(kind) }

  claim never panics
  claim if succeeds {
    result.size == before.size and every kind in result { kinds.has(kind) }
  }

  claim every after: List<Kind> {
    if has_changes(old input.rest, kinds, before, after) {
      succeeds
        and result == after
        and old input.rest == changes_bytes(before, after, 0) + input.rest
    }
  }

  var cells = copy before, at: Size = 0
  while at < cells.size {
    invariant every cell in at..cells.size { cells[cell] == before[cell] }
    invariant every after: List<Kind> {
      if has_changes(old input.rest, kinds, before, after) {
        cells[..at] == after[..at]
          and input.rest
            == changes_bytes(before, after, at)
              + (old input.rest)[changes_bytes(before, after, 0).size..]
      }
    }

    cell = at + input.u8()
    kind = Kind(input.u8())
    end = min(at + max_skip, cells.size - 1)
    if cell > end or not kinds.has(kind) { fail Malformed {} }
    if cell < end and kind == cells[cell] { fail Malformed {} }
    cells[cell] = kind
    at = cell + 1
  }

  cells
}

// Whether the bytes start with the changes that make one page's cells into another's.
spec fn has_changes(bytes: [u8], kinds: Kinds, before: [Kind], after: [Kind]) -> Bool {
  after.size == before.size
    and (every kind in after { kinds.has(kind) })
    and bytes.starts_with(changes_bytes(before, after, 0))
}
