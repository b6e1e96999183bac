// A set of row or column numbers that finds its least and greatest in at most four steps.

import ./orientation { Side }

// The first level has a bit for each line. Each later one has a bit for each word of the level
// before it, which is set if that word isn't 0. The last level is one word.
pub type LineSet { levels: List<List<u64>> }
  claim 1 <= @levels.size <= 4 and @levels[@levels.size - 1].size == 1
  claim every number in 1..@levels.size { summarizes(@levels[number], @levels[number - 1]) }

pub spec fn LineSet.has(self, line: Int) -> Bool { is_set(@levels[0], line) }

spec fn is_set(level: [u64], index: Int) -> Bool {
  0 <= index < level.size * 64 and has_bit(level[index / 64], index % 64)
}

spec fn is_used(level: [u64], word: Int) -> Bool { 0 <= word < level.size and level[word] != 0 }

spec fn summarizes(upper: [u64], lower: [u64]) -> Bool {
  lower.size <= upper.size * 64
    and every word in 0..upper.size * 64 { is_set(upper, word) == is_used(lower, word) }
}

pub fn LineSet.new(lines: Side) -> LineSet {
  claim every line: Int { not result.has(line) }

  var words = lines.ceil_div(64)
  var levels: List<List<u64>> = [List.filled(words, u64(0))]
  while words > 1 {
    invariant 1 <= levels.size <= 4 and 1 <= words <= 1 << (24 - 6 * levels.size)
    invariant every level in levels {
      every word in level { word == 0 }
    }

    words = words.ceil_div(64)
    levels.push(List.filled(words, u64(0)))
  }

  LineSet { levels }
}

// Adds a line that's absent, or removes one that's present.
pub fn LineSet.toggle(edit self, line: Size) {
  claim every other: Int { @has(other) == ((old self).has(other) != (other == line)) }

  var index = line
  for number in 0..@levels.size {
    invariant if number == 0 {
      index == line
    } else {
      is_toggled(@levels[0], (old @levels)[0], line)
        and index < @levels[number - 1].size
        and every word in 0..@levels[number - 1].size {
          is_used(@levels[number - 1], word)
            == (is_used((old @levels)[number - 1], word) != (word == index))
        }
    }

    if not toggle_bit(edit @levels[number], index) { return }
    index /= 64
  }
}

// Returns whether the bit's word became 0, or stopped being 0.
inline fn toggle_bit(edit level: List<u64>, index: Size) -> Bool {
  claim is_toggled(level, old level, index)
  claim every word in 0..level.size {
    is_used(level, word) == (is_used(old level, word) != (result and word == index / 64))
  }

  before = level[index / 64]
  after = before ^ (u64(1) << (index % 64))
  level[index / 64] = after
  before == 0 or after == 0
}

spec fn is_toggled(level: [u64], before: [u64], index: Int) -> Bool {
  level.size == before.size and index < level.size * 64 and every other in 0..level.size * 64 {
    is_set(level, other) == (is_set(before, other) != (other == index))
  }
}

// Returns the least and greatest lines, or none if the set is empty.
pub fn LineSet.ends(self) -> (Size, Size)? {
  claim if result is some((least, greatest)) {
    @has(least) and @has(greatest) and every line: Int {
      if @has(line) { least <= line <= greatest }
    }
  } else {
    every line: Int { not @has(line) }
  }

  var first: Size = 0, last: Size = 0
  for number, level in reverse @levels {
    invariant if number == @levels.size {
      first == 0 and last == 0
    } else {
      has_ends(@levels[number], first, last)
    }

    if level[first] == 0 {
      proof is_empty_below(self, number)
      return none
    }

    proof ends_of_words(level, first, last)
    first = first * 64 + level[first].trailing_zeros()
    last = last * 64 + level[last].bit_width() - 1
  }

  (first, last)
}

spec fn has_ends(level: [u64], first: Int, last: Int) -> Bool {
  is_set(level, first) and is_set(level, last) and every index in 0..level.size * 64 {
    if is_set(level, index) { first <= index <= last }
  }
}

proof fn ends_of_words(level: [u64], first: Int, last: Int) {
  require is_used(level, first), is_used(level, last)
  require every word in 0..level.size {
    if is_used(level, word) { first <= word <= last }
  }

  claim has_ends(
    level,
    first * 64 + level[first].trailing_zeros(),
    last * 64 + level[last].bit_width() - 1,
  )

  ends_of_word(level[first])  // Each end of the level is that end of its word.
  ends_of_word(level[last])
}

proof fn ends_of_word(word: u64) {
  require word != 0

  claim has_bit(word, word.trailing_zeros()), has_bit(word, word.bit_width() - 1)
  claim every bit in 0..64 {
    if has_bit(word, bit) { word.trailing_zeros() <= bit < word.bit_width() }
  }
}

proof fn is_empty_below(set: LineSet, number: Int) {
  require 0 <= number < set.levels.size, every word in set.levels[number] { word == 0 }

  claim every word in set.levels[0] { word == 0 }

  if number > 0 { is_empty_below(set, number - 1) }
}
