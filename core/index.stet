// Finds the ids that may have a fingerprint, by reading one cache line.
//
// The table has no room for fingerprints. The first bits of one choose a bucket, and a slot there
// holds the next few, as a tag, above an id. When the table doubles, a tag's first bit moves into
// the bucket's number, which frees the bit that the ids now need.

import masks

const bucket_size = 16

// The bits of a bucket's number. A tag has 28 less this many.
type Bits = Int where 0 <= it <= 27

// Slots are filled in order. An id is stored plus 1, so that an empty slot is 0.
type Bucket = [u32; bucket_size]

pub type Index {
  buckets: List<Bucket> = [[0; bucket_size]],
  bits: Bits = 0,
  max_bits: Bits,
  // The ids whose buckets were full, or that came after the table had stopped growing.
  overflow: Map<u64, List<Size>> = Map(),
  // Ids count from 0, so this is also the next one.
  pub readonly count: Size = 0,
}

pub fn Index.new(max_bits: Bits = 27) -> Index { Index { max_bits } }

// Calls `try_id` with each id that was added under this fingerprint, and with a few others, until
// it returns an answer.
pub inline fn Index.find<T>(self, value: u64, try_id: fn(Size) -> T?) -> T? {
  (bucket, tag, id_mask) = (@buckets[@bucket_of(value)], @tag_of(value), @id_mask())
  var matches = u64(masks.bitmask_x16(slot => bucket[slot] -% (tag + 1) < id_mask))
  while matches != 0 {
    if try_id(bucket[masks.first_set_bit(matches)] - (tag + 1)) is some(answer) { return answer }
    matches = masks.clear_first_set_bit(matches)
  }

  if bucket[bucket_size - 1] == 0 and @count <= id_mask { return none }
  for id in try @overflow.get(value) {
    if try_id(id) is some(answer) { return answer }
  }

  none
}

// Files the next id under a fingerprint.
pub inline fn Index.add(edit self, value: u64) {
  if @count >= @buckets.size * bucket_size * 3 / 4 and @bits < @max_bits { @grow() }
  @put(value, @count)
  @count += 1
}

inline fn Index.bucket_of(self, value: u64) -> Size { Size((value >> 32) >> (32 - @bits)) }

inline fn Index.id_mask(self) -> u32 { (u32(bucket_size) << @bits) - 1 }

inline fn Index.tag_of(self, value: u64) -> u32 { (u32(value >> 32) <<% @bits) & ~@id_mask() }

inline fn Index.put(edit self, value: u64, id: Size) {
  (tag, id_mask) = (@tag_of(value), @id_mask())
  edit bucket = @buckets[@bucket_of(value)]
  used = masks.bitmask_x16(slot => bucket[slot] != 0).count_ones()
  if used < bucket_size and id < id_mask {
    bucket[used] = tag | u32(id + 1)
  } else {
    @put_in_overflow(value, id)
  }
}

fn Index.put_in_overflow(edit self, value: u64, id: Size) {
  @overflow.get_or_insert(value, []).push(id)
}

// Splits each bucket in two. It goes backward, so that it can reuse the same list.
simd fn Index.grow(edit self) {
  (old_size, id_mask) = (@buckets.size, @id_mask())
  @buckets.grow_by(old_size, [0; bucket_size])
  for number in reverse 0..old_size {
    bucket = replace(edit @buckets[number], [0; bucket_size])
    var used = [0, 0]
    for slot in bucket {
      if slot == 0 { break }
      half = Int(slot >> 31)
      @buckets[2 * number + half][used[half]] = ((slot & ~id_mask) <<% 1) | (slot & id_mask)
      used[half] += 1
    }
  }

  @bits += 1
  for value, ids in replace(edit @overflow, Map()) {
    for id in ids { @put(value, id) }
  }
}
