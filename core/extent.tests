// These are on both sides of the boundaries between a LineSet's words.
const lines = [0, 1, 63, 64, 65, 127, 128, 199]

test "an extent agrees with a list of the filled cells" (toggles: List<u8>) {
  var extent = Extent(200), filled = Set<(Int, Bool)>()
  for toggle in toggles {
    // Each line has two cells.
    cell = (lines[Int(toggle % 8)], toggle % 16 < 8)
    was_filled = filled.has(cell)
    if was_filled { filled.swap_remove(cell) } else { filled.add(cell) }

    before = (extent.start, extent.end)
    has_moved = extent.record(cell.0, was_filled, not was_filled)
    occupied = filled.keys().map(((line, _)) => line)
    expect extent.start == (occupied.min() else 0)
    expect extent.end == (occupied.max() else -1) + 1
    expect has_moved == ((extent.start, extent.end) != before)
  }
}

test "replacing a cell's contents moves no edge" {
  var extent = Extent(5)
  expect not extent.record(3, false, false)
  expect extent.record(3, false, true)
  expect not extent.record(3, true, true)
  expect (extent.start, extent.end) == (3, 4)
}
