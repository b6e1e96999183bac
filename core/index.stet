// Finds the ids that may have a fingerprint, by reading one cache line.
//
// The table has no room for fingerprints. The first bits of one choose a bucket, and a slot there
// holds the next few, as a tag, above an id. When the table doubles, a tag's first bit moves into
// the bucket's number, which frees the bit that the ids now need.

import masks

const bucket_size = 16

// The bits of a bucket's number. A tag has 28 less this many.
type Bits = Int where 0 <= it <= 27

// Slots are filled in order. An id is stored plus 1, so that an empty slot is 0.
type Bucket = [u32; bucket_size]

pub type Index {
  buckets: List<Bucket> = [[0; bucket_size]],
  bits: Bits = 0,
  max_bits: Bits,
  // The ids whose buckets were full, or that came after the table had stopped growing.
  overflow: Map<u64, List<Size>> = Map(),
  // Ids count from 0, so this is also the next one.
  pub readonly count: Size = 0,
}

pub spec fn Index.is_valid(self) -> Bool {
  @buckets.size == 1 << @bits and every bucket in @buckets { is_packed(bucket) }
}

spec fn is_packed(bucket: Bucket) -> Bool {
  opaque

  every slot in 0..bucket_size {
    every earlier in 0..slot { bucket[slot] == 0 or bucket[earlier] != 0 }
  }
}

// Whether an id is where a search for this fingerprint looks.
pub spec fn Index.has(self, value: u64, id: Size) -> Bool {
  opaque

  bucket = @buckets.get(bucket_of(value, @bits)) else return false
  is_in_bucket(bucket, @bits, value, id)
    or (@overflow.get(value) is some(ids)
      and ids.has(id)
      and (bucket[bucket_size - 1] != 0 or id >= id_mask(@bits)))
}

spec fn is_in_bucket(bucket: Bucket, bits: Bits, value: u64, id: Size) -> Bool {
  id < id_mask(bits) and any slot in bucket { slot == tag_of(value, bits) + id + 1 }
}

pub spec fn Index.has_all_of(self, other: Index) -> Bool {
  every value: u64 {
    every id: Size {
      if other.has(value, id) { @has(value, id) }
    }
  }
}

pub fn Index.new(max_bits: Bits = 27) -> Index {
  claim result.is_valid(), result.count == 0

  Index { max_bits }
}

// The ids in a bucket that may have a fingerprint, and haven't been tried yet.
pub type Candidates { bucket: read Bucket, tag: u32, pub readonly slots: u64 }

pub spec fn Candidates.has(self, id: Int) -> Bool {
  any slot in 0..bucket_size { has_bit(@slots, slot) and @bucket[slot] == @tag + id + 1 }
}

pub inline fn Candidates.next(edit self) -> Size? {
  claim every id: Size {
    if (old self).has(id) { result == id or (result is not none and @has(id)) }
  }

  claim result is none or @slots < old @slots

  if @slots == 0 { return none }

  slot = masks.first_set_bit(@slots)
  @slots = masks.clear_first_set_bit(@slots)
  @bucket[slot] - (@tag + 1)
}

// Each id that was added under a fingerprint is either among these or in its `overflow_of`.
pub inline fn Index.candidates(self, value: u64) -> Candidates {
  claim every id in 0..@count {
    if @has(value, id) { result.has(id) or @overflow_of(value).has(id) }
  }

  (tag, mask) = (tag_of(value, @bits), id_mask(@bits))
  bucket = @buckets[bucket_of(value, @bits)]
  slots = u64(masks.bitmask_x16(slot => bucket[slot] -% (tag + 1) < mask))
  Candidates { bucket: @buckets[bucket_of(value, @bits)], tag, slots }
}

pub inline fn Index.overflow_of(self, value: u64) -> [Size] {
  has_room = @buckets[bucket_of(value, @bits)][bucket_size - 1] == 0
  if has_room and @count <= id_mask(@bits) { return [] }
  if @overflow.get(value) is some(ids) { ids[..] } else { [] }
}

// Files the next id under a fingerprint.
pub inline fn Index.add(edit self, value: u64) {
  claim if (old self).is_valid() {
    @is_valid() and @has_all_of(old self) and @has(value, old @count)
  }

  claim @count == old @count + 1

  if @count >= @buckets.size * bucket_size * 3 / 4 and @bits < @max_bits { @grow() }
  @put(value, @count)
  @count += 1
}

inline fn bucket_of(value: u64, bits: Bits) -> Size { Size((value >> 32) >> (32 - bits)) }

inline fn id_mask(bits: Bits) -> u32 { (u32(bucket_size) << bits) - 1 }

inline fn tag_of(value: u64, bits: Bits) -> u32 { (u32(value >> 32) <<% bits) & ~id_mask(bits) }

inline fn count_used(bucket: Bucket) -> Int {
  claim 0 <= result <= bucket_size
  claim if is_packed(bucket) {
    every slot in 0..bucket_size { (bucket[slot] != 0) == (slot < result) }
  }

  masks.bitmask_x16(slot => bucket[slot] != 0).count_ones()
}

inline fn Index.put(edit self, value: u64, id: Size) {
  claim if (old self).is_valid() { @is_valid() and @has_all_of(old self) and @has(value, id) }

  (tag, mask) = (tag_of(value, @bits), id_mask(@bits))
  edit bucket = @buckets[bucket_of(value, @bits)]
  used = count_used(bucket)
  if used < bucket_size and id < mask {
    bucket[used] = tag + u32(id + 1)
  } else {
    @put_in_overflow(value, id)
  }
}

fn Index.put_in_overflow(edit self, value: u64, id: Size) {
  @overflow.get_or_insert(value, []).push(id)
}

// Splits each bucket in two. It goes backward, so that it can reuse the same list.
simd fn Index.grow(edit self) {
  claim if (old self).is_valid() { @is_valid() and @has_all_of(old self) }

  spec before = self
  old_size = @buckets.size
  @buckets.grow_by(old_size, [0; bucket_size])
  for number in reverse 0..old_size {
    invariant every other in 0..number { @buckets[other] == before.buckets[other] }
    invariant every half in 2 * number..2 * old_size {
      is_half(@buckets[half], half % 2, before.buckets[half / 2], @bits)
    }

    halves = split(@buckets[number], @bits)
    (@buckets[2 * number], @buckets[2 * number + 1]) = (halves[0], halves[1])
  }

  @bits += 1
  overflow = replace(edit @overflow, Map())
  prove every value: u64 {
    every id: Size {
      if before.has(value, id) {
        @has(value, id) or (overflow.get(value) is some(ids) and ids.has(id))
      }
    }
  } by {
    if id < id_mask(before.bits) { slot_moves_with_bucket(value, id, before.bits) }
  }

  @put_all(overflow)
}

fn Index.put_all(edit self, overflow: Map<u64, List<Size>>) {
  claim if (old self).is_valid() {
    @is_valid() and @has_all_of(old self) and every value, ids in overflow {
      every id in ids { @has(value, id) }
    }
  }

  for value, ids in overflow {
    spec before = self
    for count, id in ids {
      invariant if before.is_valid() {
        @is_valid() and @has_all_of(before) and every done in 0..count { @has(value, ids[done]) }
      }

      @put(value, id)
    }
  }
}

inline fn split(bucket: Bucket, bits: Bits) -> [Bucket; 2] {
  claim is_half(result[0], 0, bucket, bits), is_half(result[1], 1, bucket, bits)

  var halves = [[u32(0); bucket_size]; 2], used = [0, 0]
  for count, slot in bucket {
    invariant every half in 0..2 {
      0 <= used[half] <= count
        and every at in 0..bucket_size { (halves[half][at] != 0) == (at < used[half]) }
    }

    invariant every done in 0..count {
      bucket[done] & id_mask(bits) == 0
        or halves[Int(bucket[done] >> 31)].has(widened(bucket[done], bits))
    }

    if slot & id_mask(bits) == 0 { continue }
    half = Int(slot >> 31)
    halves[half][used[half]] = widened(slot, bits)
    used[half] += 1
  }

  halves
}

// Drops the first bit of a slot's tag, which makes room for a longer id.
inline fn widened(slot: u32, bits: Bits) -> u32 {
  ((slot & ~id_mask(bits)) <<% 1) | (slot & id_mask(bits))
}

spec fn is_half(half: Bucket, first_bit: Int, bucket: Bucket, bits: Bits) -> Bool {
  is_packed(half) and every slot in bucket {
    if slot & id_mask(bits) != 0 and slot >> 31 == first_bit { half.has(widened(slot, bits)) }
  }
}

proof fn slot_moves_with_bucket(value: u64, id: Size, bits: Bits) {
  spec slot = tag_of(value, bits) + id + 1

  require bits < 27, id < id_mask(bits)

  claim slot < 1 << 32
      and u32(slot) & id_mask(bits) != 0
      and bucket_of(value, bits + 1) == 2 * bucket_of(value, bits) + (u32(slot) >> 31)
      and widened(u32(slot), bits) == tag_of(value, bits + 1) + id + 1 by {
    cases bits
  }
}
