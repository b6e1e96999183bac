// The random numbers that a seed picks, and the weights that they give to positions.

import random

import ./kinds { Kind }
import ./orientation { Orientation }
import ./residues { Residue, multiply, prime, products_regroup, products_swap, raised, times }
import ./rules { Rules }

pub type Basis {
  pub readonly across: Base,
  pub readonly down: Base,
  // Each kind's value.
  pub readonly values: List<Residue>,
}
  claim @values.first() == 0

// What a step along one axis multiplies a weight by.
pub type Base { pub readonly value: Residue, pub readonly inverse: Residue }
  claim times(@value, @inverse) == 1

pub fn Basis.new(rules: Rules) -> Basis {
  claim result.values.size == rules.kinds.count()

  var rng = random.new(rules.seed)
  (across, down) = (Base(draw(edit rng)), Base(draw(edit rng)))
  var values: List<Residue> = [0]
  for _ in 1..rules.kinds.count() { values.push(draw(edit rng)) }
  Basis { across, down, values }
}

// Returns a random residue other than 0.
fn draw(edit rng: random.Rng) -> Residue { u64(1 + rng.below(Int(prime) - 1)) }

fn Base.new(value: Residue) -> Base {
  inverse = residues.inverse(value)

  // This test stands in for a proof that the modulus is prime.
  if multiply([value; 8], [inverse; 8])[0] != 1 { panic("every residue but 0 has an inverse") }
  Base { value, inverse }
}

pub fn Base.inverted(self) -> Base { Base { value: @inverse, inverse: @value } }

// The exponent may be negative.
pub spec fn Base.power(self, exponent: Int) -> Residue {
  opaque

  claim if exponent == 0 { result == 1 }

  if exponent >= 0 { raised(@value, exponent) } else { raised(@inverse, -exponent) }
}

pub spec fn Basis.value(self, kind: Kind) -> Residue { @values.get(Int(kind)) else 0 }

// Returns the weight, after a turn, of a cell that was this far from the one whose weight is 1.
pub spec fn Basis.weight(self, turn: Orientation, right: Int, down: Int) -> Residue {
  opaque

  claim if right == 0 and down == 0 { result == 1 }

  (x, y) = turn.step(right, down)
  times(@across.power(x), @down.power(y))
}

pub proof fn next_power(base: Base, exponent: Int) {
  claim base.power(exponent + 1) == times(base.power(exponent), base.value)
  claim base.power(exponent) == times(base.power(exponent + 1), base.inverse)

  products_regroup(base.power(exponent), base.value, base.inverse)
  products_regroup(base.power(exponent + 1), base.inverse, base.value)
}

proof fn powers_multiply(base: Base, first: Int, second: Int) {
  decreases max(second, -second)

  claim times(base.power(first), base.power(second)) == base.power(first + second)

  if second > 0 {
    powers_multiply(base, first + 1, second - 1)
    next_power(base, first)
    next_power(base, second - 1)
    products_regroup(base.power(first), base.value, base.power(second - 1))
  } else if second < 0 {
    powers_multiply(base, first - 1, second + 1)
    next_power(base, first - 1)
    products_regroup(base.power(first), base.inverse, base.power(second + 1))
  }
}

// Multiplying two weights adds their distances.
pub proof fn weights_multiply(
  basis: Basis,
  turn: Orientation,
  x: Int,
  y: Int,
  right: Int,
  down: Int,
) {
  claim times(basis.weight(turn, x, y), basis.weight(turn, right, down))
    == basis.weight(turn, x + right, y + down)

  (first, second) = (turn.step(x, y), turn.step(right, down))
  powers_multiply(basis.across, first.0, second.0)
  powers_multiply(basis.down, first.1, second.1)  // The same goes for the other axis.
  products_swap(
    basis.across.power(first.0),
    basis.down.power(first.1),
    basis.across.power(second.0),
    basis.down.power(second.1),
  )
}
