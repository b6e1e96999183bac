// A plain writer of archives, from docs/archives.md. It also writes ones that no set would.

import codec
import crc

import gridprint { Orientation, Rules, Shape }

import ./plain { Layout }

pub fn from_hex(text: Str) -> List<u8> {
  codec.from_hex(text.words().list().join("")) else panic("that isn't hex")
}

// Samples A, E, C and D, worked out by hand. Every later version has to load these bytes.
pub fn first_version() -> List<u8> {
  from_hex("""
    677269647072696e74 01  0f 03 0000000000000000  02 00 04  0400000000000000
    00 05000000 05000000  0102000000 0000000000 0000000000 0000000000 0000000000
    01 0000 0000 0a01 0b00
    00 07000000 04000000  00000000000000 00000100000000 00000000000000 00000000030000
    00 03000000 02000000  000000 000000
    17773d5c
    """)
}

// Adds the checksum.
pub fn sealed(body: [u8]) -> List<u8> { concat([body, crc.crc32(0, body).le_bytes()]) }

table number_of(shape: Shape) -> u8 {
  :plain          => 0
  :bar            => 1
  :slash          => 2
  :swirl          => 3
  :arrow          => 4
  :diagonal_arrow => 5
  :zigzag         => 6
  :bent_arrow     => 7
}

table bit_of(turn: Orientation) -> u8 {
  :identity        => 1
  :rotate_90       => 2
  :rotate_180      => 4
  :rotate_270      => 8
  :flip_left_right => 16
  :flip_up_down    => 32
  :transpose       => 64
  :anti_transpose  => 128
}

pub fn plain_header(rules: Rules, shapes: [Shape], count: u64) -> List<u8> {
  var out = copy "gridprint".bytes
  out.extend([1, u8(rules.turns.sum(turn => Int(bit_of(turn))))])
  out.push(u8(rules.shifts.along_x) + 2 * u8(rules.shifts.along_y))
  out.put_le64(rules.seed)
  out.push(u8(shapes.size))
  out.append(shapes.map(number_of))
  out.put_le64(count)
  out
}

pub fn plain_archive(rules: Rules, shapes: [Shape], layouts: [Layout]) -> List<u8> {
  var out = plain_header(rules, shapes, u64(layouts.size))
  for id, layout in layouts {
    if layouts.get(id - 1) is some(before)
        and (before.width, before.height) == (layout.width, layout.height) {
      out.push(1)
      var skipped = 0
      for cell, kind in layout.cells {
        if kind != before.cells[cell] or skipped == 255 or cell == layout.cells.size - 1 {
          out.extend([u8(skipped), u8(kind)])
          skipped = 0
        } else {
          skipped += 1
        }
      }
    } else {
      out.push(0)
      out.put_le32(u32(layout.width))
      out.put_le32(u32(layout.height))
      for kind in layout.cells { out.push(u8(kind)) }
    }
  }

  sealed(out)
}
