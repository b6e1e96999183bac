import random

const edges: Lanes = [0, 1, 1 << 29, (1 << 32) - 1, 1 << 32, 1 << 60, prime - 2, prime - 1]

fn expect_exact(a: Lanes, b: Lanes, c: Lanes) {
  (sums, differences) = (multiply_add(a, b, c), subtract(a, b))
  for lane in 0..8 {
    expect i128(sums[lane]) == (i128(a[lane]) * i128(b[lane]) + i128(c[lane])) % i128(prime)
    expect (differences[lane] + b[lane]) % prime == a[lane]
  }
}

test "the arithmetic is exact at the edges of each half" {
  for b in edges {
    for c in edges { expect_exact(edges, [b; 8], [c; 8]) }
  }
}

test "the arithmetic is exact for numbers of full width" (seed: u64) {
  var rng = random.new(seed), operands = [zeros; 3]
  for edit operand in operands {
    for lane in 0..8 { operand[lane] = rng.next() % prime }
  }

  expect_exact(operands[0], operands[1], operands[2])
}

test "an inverse undoes a multiplication" (n: Residue) {
  if n != 0 { expect multiply_add_one(n, inverse(n), 0) == 1 }
}

test "the powers of two come back to 1 after 61 steps" {
  ones: Lanes = [1; 8]
  twos = progression(ones, [2; 8], 62)
  expect twos[0] == ones and twos[60][7] == 1 << 60 and twos[61] == ones
  expect power(2, 0) == 1 and power(2, 60) == 1 << 60 and power(2, 61) == 1
}
