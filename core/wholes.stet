// Keeps layouts whole, as the cells in their frames. This suits any layout, but takes more room
// than changes to a template do.

part proofs/wholes

import ./cutout { Cutout }
import ./frame { Frame }
import ./kinds { Kind, blank }
import ./page { Page }
import ./pattern { Pattern, has_cell, has_rows }
import ./proofs/cells { position_of_cell }
import ./proofs/frames { blank_outside_frame }
import ./proofs/matches { Framed }
import ./rules { Rules }

pub type Wholes {
  layouts: List<Whole> = [],
  // The cells in their frames, one layout after another.
  cells: List<Kind> = [],
}

// `value` is the fingerprint's, so that a merge needn't work it out again.
type Whole { first_cell: Size, frame: Frame, page_width: u32, page_height: u32, value: u64 }

pub fn Wholes.new() -> Wholes { Wholes {} }

// Keeps a layout and its fingerprint's value, and returns their position.
pub fn Wholes.add(edit self, cutout: Cutout, value: u64) -> Size {
  claim @has_grown_from(old self), @keeps(result, cutout.framed), @has_value(result, value)

  spec start = @cells.size
  @layouts.push(Whole {
    first_cell: @cells.size,
    frame: cutout.frame,
    page_width: u32(cutout.page_width),
    page_height: u32(cutout.page_height),
    value,
  })

  pattern = cutout.pattern
  for y in 0..pattern.height {
    // The earlier layouts' cells stay, and the rows so far follow them.
    invariant (old @cells).is_prefix_of(@cells)
      and @cells.size == start + y * pattern.width
      and has_rows(@cells, start, pattern.width, cutout.framed, y)

    row = pattern.row(y)
    proof row_is_added(@cells, start, pattern, cutout.framed, y, row)
    @cells.extend(row)
  }

  @layouts.size - 1
}

pub fn Wholes.value(self, position: Size) -> u64 { @layouts[position].value }

internal inline fn Wholes.cutout(
  self,
  position: Size,
  rules: Rules,
  stored: ProofOnly<Framed>,
) -> Cutout {
  proved require @keeps(position, stored), stored.layout.rules == rules

  claim result.framed == stored

  Whole { first_cell, frame, page_width, page_height, .. } = @layouts[position]
  Frame { width, height, .. } = frame
  pattern = Pattern { cells: @cells[first_cell..], stride: width, width, height }
  proof whole_is_shown(self, position, stored)
  Cutout(rules, page_width, page_height, frame, pattern, stored)
}

// Everything outside the frame is blank.
internal fn Wholes.page(self, position: Size, stored: ProofOnly<Framed>) -> Page {
  proved require @keeps(position, stored)

  claim result.shows(stored.layout)

  Whole { first_cell, frame, page_width, page_height, .. } = @layouts[position]
  (width, height) = (Int(page_width), Int(page_height))
  var cells = List.filled(width * height, blank)
  proof blank_above_frame(stored)
  for y in 0..frame.height {
    // The page is finished down to this row.
    invariant has_rows_above(cells, stored, frame.y + y)

    row = @cells[first_cell + y * frame.width..][..frame.width]
    spec before = cells
    start = (frame.y + y) * width + frame.x
    cells[start..start + row.size].copy_from(row)
    prove every x in 0..row.size { row[x] == stored.at(x, y) } by {
      prove has_cell(@cells, first_cell, frame.width, stored, x, y)
    }

    proof row_is_put_back(cells, before, stored, y, row)
  }

  proof blank_below_frame(cells, stored)
  Page { width, height, cells }
}
