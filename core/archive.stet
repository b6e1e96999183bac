// The bytes of a saved set. README.md describes them, and every later version has to read them. So
// the cases of Orientation, Shifts and Shape, which are saved by position, must stay in order.

import crc

import ./differences { next_difference }
import ./kinds { Kind }
import ./page { Page }
import ./rules { Rules, bits_of }

// The last byte is the format's version.
const signature: [u8; 10] = ['g', 'r', 'i', 'd', 'p', 'r', 'i', 'n', 't', 1]

// A layout's first byte says how it's written.
const whole_tag = 0
const changes_tag = 1

const max_skip = 255

// Returns the start of an archive that has this many layouts.
pub fn header(rules: Rules, count: Size) -> List<u8> {
  var out = signature.list()
  out.extend([u8(bits_of(rules.turns)), u8(Int(rules.shifts))])
  out.put_le64(rules.seed)
  out.push(u8(rules.kinds.shapes.size))
  out.append(rules.kinds.shapes.map(shape => u8(Int(shape))))
  out.put_le64(u64(count))
  out
}

// Even a blank page is written whole if its size is new, and two bytes of changes only cover 256
// cells. So a few forged bytes can't ask for a huge page, or for many large ones.
pub fn put_page(edit out: List<u8>, previous: Page?, page: Page) {
  if previous is some(before) and before.width == page.width and before.height == page.height {
    out.push(changes_tag)
    put_changes(edit out, before.cells, page.cells)
    return
  }

  out.push(whole_tag)
  out.put_le32(u32(page.width))
  out.put_le32(u32(page.height))
  out.append(page.cells.map(kind => u8(kind)))
}

// Each pair of bytes skips some unchanged cells, and gives the kind of the next one.
fn put_changes(edit out: List<u8>, before: [Kind], after: [Kind]) {
  var at: Size = 0
  while at < after.size {
    end = min(at + max_skip, after.size - 1)
    skip = next_difference(before[at..end], after[at..end], 0)
    out.extend([u8(skip), u8(after[at + skip])])
    at += skip + 1
  }
}

// Ends an archive with its checksum.
pub fn seal(edit out: List<u8>) { out.put_le32(crc.crc32(0, out)) }
