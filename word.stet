// Machine integers, for arithmetic modulo a small prime. The numbers there stay near
// degree * prime^2, so they don't need the user's slower type.

import ./factoring/modular { Modular }
import ./integral { Integral }
import ./polynomial { Polynomial }

pub data Word { value: Int }

pub Word is Integral {
  fn from_int(n: Int) -> Word { Word { value: n } }
  fn to_int(self) -> Int? { @value }
  fn decimal(self) -> Text { "{@value}" }
  fn sign(self) -> Int { @value.sign() }
  fn add(self, other: Word) -> Word { Word { value: @value + other.value } }
  fn sub(self, other: Word) -> Word { Word { value: @value - other.value } }
  fn mul(self, other: Word) -> Word { Word { value: @value * other.value } }
  fn floor_div(self, divisor: Word) -> Word { Word { value: @value.floor_div(divisor.value) } }
}

pub fn modulo<I: Integral>(n: I, prime: Int) -> Word {
  Word { value: n.floor_mod(I.from_int(prime)).to_int() else panic("it's below the prime") }
}

pub fn polynomial_modulo<I: Integral>(polynomial: Polynomial<I>, prime: Int) -> Polynomial<Word> {
  Polynomial.new(polynomial.coefficients.map(coefficient => modulo(coefficient, prime)))
}

// Returns the polynomial's monic multiple modulo the prime, or none if the prime lowers its degree
// or leaves it with a repeated factor.
pub fn square_free_modulo<I: Integral>(polynomial: Polynomial<I>, prime: Int) -> Polynomial<Word>? {
  reduced = polynomial_modulo(polynomial, prime)
  if reduced.degree() < polynomial.degree() { return none }

  field = Modular { modulus: Word { value: prime } }
  monic = field.monic(reduced)
  if field.gcd(monic, monic.derivative()).degree() > 0 { none } else { monic }
}
