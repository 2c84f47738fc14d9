// Arithmetic on polynomials whose coefficients are taken modulo an integer. Use it to find
// factors. For fractions, or for an answer whose sign matters, use residues.stet, whose reduction
// takes more steps.

import ./integral { Integral, repeated_product }
import ./polynomial { Polynomial }
import ./word { Word, modulo }

// Every method returns coefficients from 0 to modulus - 1.
pub data Modular<I: Integral> { modulus: I }

pub fn Modular.reduce(self, p: Polynomial<I>) -> Polynomial<I> {
  Polynomial.new(p.coefficients.map(coefficient => coefficient.floor_mod(@modulus)))
}

// Returns the quotient and the remainder. The divisor's leading coefficient has to be 1.
pub fn Modular.div_rem(
  self,
  dividend: Polynomial<I>,
  divisor: Polynomial<I>,
) -> (Polynomial<I>, Polynomial<I>) {
  dividend.div_rem_modulo(divisor, n => n.floor_mod(@modulus))
}

pub fn Modular.div(self, dividend: Polynomial<I>, divisor: Polynomial<I>) -> Polynomial<I> {
  @div_rem(dividend, divisor).0
}

pub fn Modular.rem(self, dividend: Polynomial<I>, divisor: Polynomial<I>) -> Polynomial<I> {
  @div_rem(dividend, divisor).1
}

// Returns the remainder of base^exponent.
pub fn Modular.pow(
  self,
  base: Polynomial<I>,
  exponent: u64,
  divisor: Polynomial<I>,
) -> Polynomial<I> {
  repeated_product(Polynomial<I>.from_ints([1]), base, exponent, (a, b) => @rem(a.mul(b), divisor))
}

// Returns the multiple of p whose leading coefficient is 1. The modulus has to be prime.
pub fn Modular.monic(self, p: Polynomial<I>) -> Polynomial<I> {
  @reduce(p.times(@reciprocal(p.leading())))
}

// Returns the greatest common divisor. The modulus has to be prime, and `monic` has to be monic.
pub fn Modular.gcd(self, monic: Polynomial<I>, other: Polynomial<I>) -> Polynomial<I> {
  var common = copy monic, rest = @rem(other, monic)
  while not rest.is_zero() {
    divisor = @monic(rest)
    rest = @rem(common, divisor)
    common = divisor
  }

  common
}

// Returns what to multiply p by to leave a remainder of 1. The modulus has to be prime, and p must
// have no factor in common with the divisor.
pub fn Modular.inverse(self, p: Polynomial<I>, divisor: Polynomial<I>) -> Polynomial<I> {
  // In Euclid's algorithm, each remainder is p times its weight, plus a multiple of the divisor.
  var common = copy divisor, common_weight = Polynomial<I>.from_ints([0])
  var rest = @rem(p, divisor), rest_weight = Polynomial<I>.from_ints([1])
  while not rest.is_zero() {
    scale = @reciprocal(rest.leading())
    next = @reduce(rest.times(scale))
    next_weight = @reduce(rest_weight.times(scale))
    (quotient, remainder) = @div_rem(common, next)
    (rest, rest_weight) = (remainder, @reduce(common_weight.sub(quotient.mul(next_weight))))
    (common, common_weight) = (next, next_weight)
  }

  common_weight
}

// By Fermat's little theorem, n^(prime - 2) is 1 / n. The modulus has to be prime.
pub fn Modular.reciprocal(self, n: I) -> I {
  prime = @modulus.to_int() else panic("a prime modulus is small")
  repeated_product(I.from_int(1), n, u64(prime - 2), (a, b) => a.mul(b).floor_mod(@modulus))
}

pub fn polynomial_modulo<I: Integral>(polynomial: Polynomial<I>, prime: Int) -> Polynomial<Word> {
  Polynomial.new(polynomial.coefficients.map(coefficient => modulo(coefficient, prime)))
}

pub fn next_prime(after: Int) -> Int {
  var candidate = after + 1
  while not is_prime(candidate) { candidate += 1 }
  candidate
}

fn is_prime(n: Int) -> Bool {
  for divisor in 2..=n.isqrt() {
    if n % divisor == 0 { return false }
  }

  true
}
