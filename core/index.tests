import random

fn Index.ids_to_try(self, value: u64) -> List<Size> {
  var ids = copy @overflow_of(value), candidates = @candidates(value)
  while candidates.next() is some(id) { ids.push(id) }
  ids
}

// Few values make buckets overflow, and a table that can't grow runs out of bits for its ids.
test "every id is found once under its own fingerprint" (seed: u64, max_bits: Bits) {
  var rng = random.new(seed), index = Index(max_bits % 6)
  pool = [u64(0), u64.max_value()].list() + List.filled_by(rng.below(200), _ => rng.next())
  values = List.filled_by(rng.below(200), _ => pool[rng.below(pool.size)])
  for value in values { index.add(value) }

  for id, value in values {
    ids = index.ids_to_try(value)
    expect ids.count(other => other == id) == 1 and ids.all(other => other < index.count)
  }
}

test "other ids are seldom suggested" {
  var rng = random.new(1), index = Index()
  values = List.filled_by(1000, _ => rng.next())
  for value in values { index.add(value) }
  expect values.sum(value => index.ids_to_try(value).size) == 1000
  expect index.buckets.size == 128
}
