// What claims mean by a set's archive. It's worked out from the rules and the layouts alone.

import crc

import ../kinds { Kind }
import ../page { Page }
import ../rules { Rules, bits_of }

pub spec fn archive_bytes(rules: Rules, pages: [Page]) -> List<u8> {
  require pages.size <= 1 << 56

  with_checksum(header_bytes(rules, pages.size) + pages_bytes(pages, 0))
}

pub spec fn header_bytes(rules: Rules, count: Size) -> List<u8> {
  opaque

  shapes = rules.kinds.shapes
  "gridprint".bytes
    + [1, u8(bits_of(rules.turns)), u8(Int(rules.shifts))]
    + rules.seed.le_bytes()
    + [u8(shapes.size)]
    + shapes.map(shape => u8(Int(shape)))
    + u64(count).le_bytes()
}

// Returns the bytes of the pages from this id on.
pub spec fn pages_bytes(pages: [Page], id: Int) -> List<u8> {
  decreases pages.size - id

  page = pages.get(id) else return []
  page_bytes(pages.get(id - 1), page) + pages_bytes(pages, id + 1)
}

pub spec fn page_bytes(previous: Page?, page: Page) -> List<u8> {
  opaque

  if previous is some(before) and before.width == page.width and before.height == page.height {
    return [1] + changes_bytes(before.cells, page.cells, 0)
  }

  [0] + u32(page.width).le_bytes() + u32(page.height).le_bytes() + page.cells.map(kind => u8(kind))
}

// Returns the pairs for the cells from `at` on.
pub spec fn changes_bytes(before: [Kind], after: [Kind], at: Int) -> List<u8> {
  decreases after.size - at

  if not (0 <= at < after.size) { return [] }

  skip = skip_from(before, after, at, 255)
  [u8(skip), u8(after[at + skip])] + changes_bytes(before, after, at + skip + 1)
}

// Counts the unchanged cells from `at` on, up to a limit, and stops short of the last cell.
pub spec fn skip_from(before: [Kind], after: [Kind], at: Int, limit: Int) -> Int {
  require 0 <= at < after.size, limit >= 0
  decreases limit

  claim 0 <= result <= limit, at + result < after.size
  claim every cell in at..at + result { before.get(cell) == after[cell] }
  claim result == limit
    or at + result == after.size - 1
    or before.get(at + result) != after[at + result]

  if limit == 0 or at == after.size - 1 or before.get(at) != after[at] { return 0 }
  1 + skip_from(before, after, at + 1, limit - 1)
}

pub spec fn with_checksum(body: [u8]) -> List<u8> { body + crc.crc32_of(0, body).le_bytes() }
