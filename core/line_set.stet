// A set of row or column numbers that finds its least and greatest in at most four steps.

import ./orientation { Side }

// The first level has a bit for each line. Each later one has a bit for each word of the level
// before it, which is set if that word isn't 0. The last level is one word.
pub type LineSet { levels: List<List<u64>> }

pub fn LineSet.new(lines: Side) -> LineSet {
  var words = lines.ceil_div(64)
  var levels: List<List<u64>> = [List.filled(words, u64(0))]
  while words > 1 {
    words = words.ceil_div(64)
    levels.push(List.filled(words, u64(0)))
  }

  LineSet { levels }
}

// Adds a line that's absent, or removes one that's present.
pub fn LineSet.toggle(edit self, line: Size) {
  var index = line
  for edit level in @levels {
    before = level[index / 64]
    after = before ^ (u64(1) << (index % 64))
    level[index / 64] = after
    if before != 0 and after != 0 { return }
    index /= 64
  }
}

// Returns the least and greatest lines, or none if the set is empty.
pub fn LineSet.ends(self) -> (Size, Size)? {
  var first: Size = 0, last: Size = 0
  for level in reverse @levels {
    if level[first] == 0 { return none }
    first = first * 64 + level[first].trailing_zeros()
    last = last * 64 + level[last].bit_width() - 1
  }

  (first, last)
}
