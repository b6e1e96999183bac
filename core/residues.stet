// Arithmetic modulo the prime 2^61 - 1, on eight numbers at a time.
//
// Arithmetic that wraps at 2^64 would be a little faster, but there some regular patterns, such as
// a Thue-Morse tiling and its negative, collide whatever the random values are.

pub const prime: u64 = (1 << 61) - 1

pub type Residue = u64 where it < prime

// One number for each orientation.
pub type Lanes = [Residue; 8]

pub const zeros: Lanes = [0; 8]

// Returns a * b + c. It multiplies halves, because vector instructions have no 128-bit product, and
// in vectors this is twice as fast as eight wide multiplications.
inline fn multiply_add_one(a: Residue, b: Residue, c: Residue) -> Residue {
  claim result == (a * b + c) % prime

  (a_high, a_low) = (a >> 32, a & 0xffff_ffff)
  (b_high, b_low) = (b >> 32, b & 0xffff_ffff)
  high = (a_high * b_high) << 3  // 2^64 leaves a remainder of 8.
  middle = a_high * b_low + a_low * b_high
  sum = fold(high + (middle >> 29) + ((middle & 0x1fff_ffff) << 32) + fold(a_low * b_low) + c)
  if sum >= prime { sum - prime } else { sum }
}

// Shrinks a number and keeps its remainder, since 2^61 leaves a remainder of 1.
inline fn fold(n: u64) -> u64 { (n & prime) + (n >> 61) }

// Returns a * b + c in each lane. Call this from a `simd fn` where speed matters.
pub inline fn multiply_add(a: Lanes, b: Lanes, c: Lanes) -> Lanes {
  var out = zeros
  for lane in 0..8 { out[lane] = multiply_add_one(a[lane], b[lane], c[lane]) }
  out
}

pub simd fn multiply(a: Lanes, b: Lanes) -> Lanes { multiply_add(a, b, zeros) }

// In these two, the wrong candidate is the larger, because it's either too big or has wrapped.
pub inline fn add(a: Lanes, b: Lanes) -> Lanes {
  var out = zeros
  for lane in 0..8 {
    out[lane] = min(a[lane] + b[lane], (a[lane] + b[lane]) -% prime)
  }

  out
}

pub inline fn subtract(a: Lanes, b: Lanes) -> Lanes {
  var out = zeros
  for lane in 0..8 {
    out[lane] = min(a[lane] -% b[lane], (a[lane] -% b[lane]) +% prime)
  }

  out
}

pub fn power(n: Residue, exponent: u64) -> Residue {
  var product: Residue = 1
  for bit in reverse 0..exponent.bit_width() {
    product = multiply_add_one(product, product, 0)
    if ((exponent >> bit) & 1) == 1 { product = multiply_add_one(product, n, 0) }
  }

  product
}

// Returns the number that gives 1 when it's multiplied by n.
pub fn inverse(n: Residue) -> Residue {
  require n != 0

  power(n, prime - 2)
}

// Returns `count` terms, each of which is the one before it times the ratio.
pub fn progression(first: Lanes, ratio: Lanes, count: Size) -> List<Lanes> {
  var out = List.filled(count, first)
  for index in 1..count { out[index] = multiply(out[index - 1], ratio) }
  out
}
