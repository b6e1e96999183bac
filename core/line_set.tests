// These are on both sides of a boundary between words, at each level.
const lines = [0, 63, 64, 4095, 4096, 262_143, 262_144, 262_145]

test "its ends are those of a plain set" (picks: List<u8>) {
  var set = LineSet(262_146), model = Set<Int>()
  for pick in picks {
    line = lines[Int(pick % 8)]
    set.toggle(line)
    if model.has(line) { model.swap_remove(line) } else { model.add(line) }
    expect set.ends().map(ends => Int(ends.0)) == model.keys().min()
    expect set.ends().map(ends => Int(ends.1)) == model.keys().max()
  }
}

test "it has room for its last line" {
  size = each(1, 64, 65, 4096, 4097, 1 << 24)
  var set = LineSet(size)
  expect set.ends() is none
  set.toggle(size - 1)
  expect set.ends() is some((first, last)) and first == size - 1 and last == first
}
