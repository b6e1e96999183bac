// Arithmetic modulo the prime 2^61 - 1, on eight numbers at a time.
//
// Arithmetic that wraps at 2^64 would be a little faster, but there some regular patterns, such as
// a Thue-Morse tiling and its negative, collide whatever the random values are.

pub const prime: u64 = (1 << 61) - 1

pub type Residue = u64 where it < prime

// One number for each orientation.
pub type Lanes = [Residue; 8]

pub const zeros: Lanes = [0; 8]

pub spec fn plus(a: Residue, b: Residue) -> Residue {
  opaque

  (a + b) % prime
}

pub spec fn minus(a: Residue, b: Residue) -> Residue {
  opaque

  (a + prime - b) % prime
}

pub spec fn times(a: Residue, b: Residue) -> Residue {
  opaque

  (a * b) % prime
}

pub spec fn raised(n: Residue, exponent: Int) -> Residue {
  if exponent <= 0 { 1 } else { times(raised(n, exponent - 1), n) }
}

// Returns a * b + c. It multiplies halves, because vector instructions have no 128-bit product, and
// in vectors this is twice as fast as eight wide multiplications.
inline fn multiply_add_one(a: Residue, b: Residue, c: Residue) -> Residue {
  claim result == (a * b + c) % prime
  claim result == plus(times(a, b), c)

  (a_high, a_low) = (a >> 32, a & 0xffff_ffff)
  (b_high, b_low) = (b >> 32, b & 0xffff_ffff)
  high = (a_high * b_high) << 3  // 2^64 leaves a remainder of 8.
  middle = a_high * b_low + a_low * b_high
  sum = fold(high + (middle >> 29) + ((middle & 0x1fff_ffff) << 32) + fold(a_low * b_low) + c)
  if sum >= prime { sum - prime } else { sum }
}

// Shrinks a number and keeps its remainder, since 2^61 leaves a remainder of 1.
inline fn fold(n: u64) -> u64 { (n & prime) + (n >> 61) }

// Returns a * b + c in each lane. Call this from a `simd fn` where speed matters.
pub inline fn multiply_add(a: Lanes, b: Lanes, c: Lanes) -> Lanes {
  claim every lane in 0..8 { result[lane] == plus(times(a[lane], b[lane]), c[lane]) }
  claim every lane in 0..8 {
    if c[lane] == 0 { result[lane] == times(a[lane], b[lane]) }
  }

  var out = zeros
  for lane in 0..8 { out[lane] = multiply_add_one(a[lane], b[lane], c[lane]) }
  out
}

pub simd fn multiply(a: Lanes, b: Lanes) -> Lanes {
  claim every lane in 0..8 { result[lane] == times(a[lane], b[lane]) }

  multiply_add(a, b, zeros)
}

// The wrong candidate is the larger, because it's either too big or has wrapped.
pub inline fn subtract(a: Lanes, b: Lanes) -> Lanes {
  claim every lane in 0..8 { result[lane] == minus(a[lane], b[lane]) }

  var out = zeros
  for lane in 0..8 {
    out[lane] = min(a[lane] -% b[lane], (a[lane] -% b[lane]) +% prime)
  }

  out
}

pub fn power(n: Residue, exponent: u64) -> Residue {
  claim result == raised(n, exponent)

  var product: Residue = 1
  for bit in reverse 0..exponent.bit_width() {
    invariant product == raised(n, if bit < 64 { exponent >> bit } else { 0 })

    spec done = if bit < 63 { exponent >> (bit + 1) } else { 0 }
    prove exponent >> bit == 2 * done + ((exponent >> bit) & 1)
    proof exponents_add(n, done, done)
    product = multiply_add_one(product, product, 0)
    if ((exponent >> bit) & 1) == 1 { product = multiply_add_one(product, n, 0) }
  }

  product
}

// Returns the number that gives 1 when it's multiplied by n.
pub fn inverse(n: Residue) -> Residue {
  require n != 0

  power(n, prime - 2)
}

// Returns `count` terms, each of which is the one before it times the ratio.
pub fn progression(first: Lanes, ratio: Lanes, count: Size) -> List<Lanes> {
  claim result.size == count, count == 0 or result[0] == first
  claim every index in 1..count {
    every lane in 0..8 {
      result[index][lane] == times(result[index - 1][lane], ratio[lane])
    }
  }

  var out = List.filled(count, first)
  for index in 1..count { out[index] = multiply(out[index - 1], ratio) }
  out
}

pub proof fn products_regroup(a: Residue, b: Residue, c: Residue) {
  claim times(a, b) == times(b, a), times(a, 1) == a, times(a, 0) == 0
  claim times(times(a, b), c) == times(a, times(b, c))
}

pub proof fn products_swap(a: Residue, b: Residue, c: Residue, d: Residue) {
  claim times(times(a, b), times(c, d)) == times(times(a, c), times(b, d))
}

pub proof fn products_distribute(a: Residue, b: Residue, factor: Residue) {
  claim times(plus(a, b), factor) == plus(times(a, factor), times(b, factor))
  claim times(minus(a, b), factor) == minus(times(a, factor), times(b, factor))
}

proof fn exponents_add(n: Residue, first: Int, second: Int) {
  require first >= 0, second >= 0

  claim raised(n, first + second) == times(raised(n, first), raised(n, second))

  products_regroup(raised(n, first), raised(n, second - 1), n)
  if second > 0 { exponents_add(n, first, second - 1) }
}
