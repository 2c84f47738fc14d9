// Arithmetic on fractions that never lets them grow. Each is held as the integer nearest to 0 that
// it's equal to modulo a power of a prime, so a short negative integer stays short, and a whole
// answer can be read off with its sign. Use it to build a resultant. To find factors, use
// modular.stet.

import ./integral { Integral, centered_mod, power }
import ./modular { Modular, next_prime }
import ./polynomial { Polynomial }

// The modulus's length is kept, since a user's integer type may be slow to measure it.
pub type Residues<I: Integral> { prime: I, modulus: I, modulus_bits: Size }

// Returns residues that can be divided by any factor of `denominator`, and by each count up to
// `highest_count`. An integer whose magnitude is at most 2^bits is its own residue.
pub fn Residues.new(denominator: I, highest_count: Int, bits: Size) -> Residues<I> {
  var prime = next_prime(max(highest_count, 1 << base_prime_bits))
  while denominator.floor_mod(I.from_int(prime)).sign() == 0 { prime = next_prime(prime) }
  modulus = power(I.from_int(prime), u64(bits / base_prime_bits + 1))
  Residues { prime: I.from_int(prime), modulus_bits: modulus.bit_length(), modulus }
}

pub fn Residues.of_prime(prime: I) -> Residues<I> {
  Residues { prime, modulus: prime, modulus_bits: prime.bit_length() }
}

// The prime is above 2^base_prime_bits, so each factor of the modulus adds at least this many bits.
const base_prime_bits = 8

pub fn Residues.reduce(self, take n: I) -> I {
  if n.bit_length() + 1 < @modulus_bits { return n }
  centered_mod(n, @modulus)
}

// Returns 1 / n by Newton's method, in which each step doubles the digits that are right.
pub fn Residues.reciprocal(self, n: I) -> I {
  var inverse = Modular { modulus: @prime }.reciprocal(n), reached = copy @prime
  while reached.compare(@modulus) < 0 {
    reached = reached.mul(reached)
    inverse = centered_mod(inverse.mul(I.from_int(2).sub(n.mul(inverse))), reached)
  }

  @reduce(inverse)
}

// Returns n / count, by adding the modulus until that's whole.
pub fn Residues.div_count(self, take n: I, count: Int) -> I {
  var whole = n
  while whole.floor_mod(I.from_int(count)).sign() != 0 { whole = whole.add(@modulus) }
  @reduce(whole.floor_div(I.from_int(count)))
}

// Polynomials whose coefficients are residues

// Returns p / denominator.
pub fn Residues.fraction(self, p: Polynomial<I>, denominator: I) -> Polynomial<I> {
  inverse = @reciprocal(denominator)
  Polynomial.new(p.coefficients.map(coefficient => @reduce(coefficient.mul(inverse))))
}

// Returns the multiple of p whose leading coefficient is 1.
pub fn Residues.monic(self, p: Polynomial<I>) -> Polynomial<I> { @fraction(p, p.leading()) }

// The divisor has to be monic.
pub fn Residues.rem(self, dividend: Polynomial<I>, divisor: Polynomial<I>) -> Polynomial<I> {
  dividend.div_rem_modulo(divisor, n => @reduce(n)).1
}

// Returns a polynomial that's equal to upper / lower at each root of a monic divisor. The modulus
// has to be the prime itself, and `lower` must have no factor in common with the divisor.
pub fn Residues.ratio(
  self,
  upper: Polynomial<I>,
  lower: Polynomial<I>,
  divisor: Polynomial<I>,
) -> Polynomial<I> {
  require @modulus.compare(@prime) == 0

  @rem(Modular { modulus: @prime }.inverse(lower, divisor).mul(upper), divisor)
}
