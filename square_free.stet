// Removes a polynomial's repeated factors.

import ./integral { Integral, centered_mod, power_of_two }
import ./modular { Modular, polynomial_modulo }
import ./polynomial { Polynomial }
import ./word { Word }

// Returns the primitive polynomial that has each of this one's roots just once.
pub fn square_free<I: Integral>(polynomial: Polynomial<I>) -> Polynomial<I> {
  require not polynomial.is_zero()
  claim result.degree() <= polynomial.degree()

  whole = polynomial.primitive()
  if whole.degree() <= 1 { return whole }

  // A repeated factor would show modulo a prime too. Most polynomials have none, and their gcd
  // would take integers as long as all their coefficients put together.
  if square_free_modulo(whole, trial_prime) is not none { return whole }
  whole.exact_div(gcd(whole, whole.derivative())) else panic("a gcd divides its arguments")
}

// This is large enough that it seldom gives a polynomial a repeated factor by chance.
const trial_prime = 1_000_003

// Returns the polynomial's monic multiple modulo the prime, or none if the prime lowers its degree
// or leaves it with a repeated factor.
pub fn square_free_modulo<I: Integral>(polynomial: Polynomial<I>, prime: Int) -> Polynomial<Word>? {
  reduced = polynomial_modulo(polynomial, prime)
  if reduced.degree() < polynomial.degree() { return none }

  field = Modular { modulus: Word { value: prime } }
  monic = field.monic(reduced)
  if field.gcd(monic, monic.derivative()).degree() > 0 { none } else { monic }
}

// Returns the primitive greatest common divisor, by the method of Char, Geddes and Gonnet. It takes
// the gcd of the two values at a large integer, and reads its digits as coefficients. At a base of
// over twice either norm, a guess that divides both is the answer, and a large enough base always
// gives one.
fn gcd<I: Integral>(a: Polynomial<I>, b: Polynomial<I>) -> Polynomial<I> {
  one = I.from_int(1)
  var bits = a.norm().bit_length() + 8
  loop {
    base = power_of_two<I>(bits)
    common = a.scaled_value(base, one).gcd(b.scaled_value(base, one))
    guess = from_digits(common, base).primitive()
    if a.exact_div(guess) is not none and b.exact_div(guess) is not none { return guess }
    bits *= 2
  }
}

// Returns the polynomial with the smallest coefficients that has this value at `base`.
fn from_digits<I: Integral>(value: I, base: I) -> Polynomial<I> {
  var digits = List<I>(), rest = copy value
  while rest.sign() != 0 {
    digit = centered_mod(rest, base)
    rest = rest.sub(digit).floor_div(base)
    digits.push(digit)
  }

  Polynomial.new(digits)
}
