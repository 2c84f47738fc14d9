// A polynomial that's about to be given a number. At a root of the number's minimal polynomial, it
// has the same value as its remainder, which is short however long the polynomial is.

import ./integral { Integral, ceil_div }
import ./interval { Interval }
import ./polynomial { Polynomial }
import ./residues { Residues }

// At each root of the minimal polynomial, `written` is equal to remainder / denominator. The
// denominator is positive.
pub type Reduced<I: Integral> {
  pub readonly written: Polynomial<I>,
  pub readonly remainder: Polynomial<I>,
  pub readonly denominator: I,
}

// Works by Horner's rule, and takes away a multiple of `minimal` whenever its degree is reached.
pub fn Reduced.new(take written: Polynomial<I>, minimal: Polynomial<I>) -> Reduced<I> {
  claim if written.is_zero() { result.is_zero() }

  var remainder = Polynomial<I>.new([]), denominator = I.from_int(1)
  for coefficient in reverse written.coefficients {
    remainder = Polynomial.new([coefficient.mul(denominator)].list() + remainder.coefficients)
    if remainder.degree() < minimal.degree() { continue }

    common = remainder.leading().gcd(minimal.leading())
    scale = minimal.leading().floor_div(common)
    remainder = remainder.times(scale).sub(minimal.times(remainder.leading().floor_div(common)))
    denominator = denominator.mul(scale)
  }

  Reduced { written, remainder, denominator }
}

// No polynomial of a lower degree than the minimal one is 0 at the number, unless it's 0
// everywhere.
pub fn Reduced.is_zero(self) -> Bool { @remainder.is_zero() }

// Returns the same value as a polynomial in x^stride. What was written and the minimal polynomial
// both have to be polynomials in that, and then so is the remainder.
pub fn Reduced.deflated(self, stride: Int) -> Reduced<I> {
  Reduced { ..self, written: @written.deflated(stride), remainder: @remainder.deflated(stride) }
}

// Returns the same value as a polynomial whose coefficients are residues.
pub fn Reduced.residues(self, ring: Residues<I>) -> Polynomial<I> {
  ring.fraction(@remainder, @denominator)
}

// Returns an interval around the value, given one around the number.
pub fn Reduced.enclosure(self, number: Interval<I>) -> Interval<I> {
  scaled = number.image(@remainder)
  Interval {
    low: scaled.low.floor_div(@denominator),
    high: ceil_div(scaled.high, @denominator),
    bits: scaled.bits,
  }
}

// An equation's coefficient: a polynomial in one of several numbers, which are known by their
// positions.
pub data Term<I: Integral> { number: Size, value: Reduced<I> }
