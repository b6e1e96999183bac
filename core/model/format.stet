// What claims mean by a set's archive. It's worked out from the rules and the layouts alone.

import crc

import ../kinds { Kind }
import ../page { Page, page_of }
import ../rules { Rules, bits_of }
import ./layout { Layout }
import ./moves { has_no_repeats }

// Whether these are the bytes of a set that has these rules and layouts.
pub spec fn is_archive(bytes: [u8], rules: Rules, layouts: [Layout]) -> Bool {
  opaque

  layouts.size <= 1 << 56
    and (every layout in layouts { layout.rules == rules })
    and has_no_repeats(layouts)
    and bytes == with_checksum(header_bytes(rules, layouts.size) + pages_bytes(layouts, 0))
}

pub spec fn header_bytes(rules: Rules, count: Size) -> List<u8> {
  opaque

  shapes = rules.kinds.shapes
  "gridprint".bytes
    + [1, u8(bits_of(rules.turns)), u8(Int(rules.shifts))]
    + rules.seed.le_bytes()
    + [u8(shapes.size)]
    + shapes.map(shape => u8(Int(shape)))
    + u64(count).le_bytes()
}

// Whether each part of a header is where a reader looks for it.
pub spec fn has_fields(bytes: [u8], rules: Rules, count: Size) -> Bool {
  shapes = rules.kinds.shapes
  end = 29 + shapes.size
  header_bytes(rules, count).size == end
    and bytes.size >= end
    and bytes[10] == bits_of(rules.turns)
    and bytes[11] == Int(rules.shifts)
    and bytes.le64(12) == rules.seed
    and bytes[20] == shapes.size
    and bytes[21..end - 8] == shapes.map(shape => u8(Int(shape)))
    and bytes.le64(end - 8) == u64(count)
}

pub proof fn header_has_fields(bytes: [u8], rules: Rules, count: Size) {
  require bytes.starts_with(header_bytes(rules, count))

  claim has_fields(bytes, rules, count)
}

// Returns the bytes of the layouts from this id on.
pub spec fn pages_bytes(layouts: [Layout], id: Int) -> List<u8> {
  decreases layouts.size - id

  layout = layouts.get(id) else return []
  page_bytes(page_before(layouts, id), page_of(layout)) + pages_bytes(layouts, id + 1)
}

pub spec fn page_before(layouts: [Layout], id: Int) -> Page? { page_of(try layouts.get(id - 1)) }

pub spec fn page_bytes(previous: Page?, page: Page) -> List<u8> {
  opaque

  if previous is some(before) and before.width == page.width and before.height == page.height {
    return [1] + changes_bytes(before.cells, page.cells, 0)
  }

  [0] + u32(page.width).le_bytes() + u32(page.height).le_bytes() + page.cells.map(kind => u8(kind))
}

// Returns the pairs for the cells from `at` on.
pub spec fn changes_bytes(before: [Kind], after: [Kind], at: Int) -> List<u8> {
  decreases after.size - at

  if not (0 <= at < after.size) { return [] }

  skip = skip_from(before, after, at, 255)
  [u8(skip), u8(after[at + skip])] + changes_bytes(before, after, at + skip + 1)
}

// Counts the unchanged cells from `at` on, up to a limit, and stops short of the last cell.
pub spec fn skip_from(before: [Kind], after: [Kind], at: Int, limit: Int) -> Int {
  require 0 <= at < after.size, limit >= 0
  decreases limit

  claim 0 <= result <= limit, at + result < after.size
  claim every cell in at..at + result { before.get(cell) == after[cell] }
  claim result == limit
    or at + result == after.size - 1
    or before.get(at + result) != after[at + result]

  if limit == 0 or at == after.size - 1 or before.get(at) != after[at] { return 0 }
  1 + skip_from(before, after, at + 1, limit - 1)
}

pub spec fn with_checksum(body: [u8]) -> List<u8> { body + crc.crc32_of(0, body).le_bytes() }

pub spec fn has_checksum(bytes: [u8]) -> Bool {
  bytes.size >= 4 and bytes.le32(bytes.size - 4) == crc.crc32_of(0, bytes[..bytes.size - 4])
}

// Changing any one byte of an archive spoils its checksum.
pub proof fn change_spoils_checksum(body: [u8], at: Int, byte: u8) {
  spec bytes = with_checksum(body)

  require 0 <= at < bytes.size, byte != bytes[at]

  claim not has_checksum(bytes.with_item_at(at, byte))

  if at < body.size { crc.crc32_shows_change(0, body, at, byte) }
}
