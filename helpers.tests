// What the tests of several modules share.

import big { Integer }
import ./integral { Integral }
import ./interval { Interval }
import ./polynomial { Polynomial }

pub fn int(n: Int) -> Integer { Integer.from_int(n) }

// An integer type such as a user might bring, which gives only the members that it has to.
pub data Basic { inner: Integer }

pub Basic is Integral {
  fn from_int(n: Int) -> Basic { Basic { inner: int(n) } }
  fn to_int(self) -> Int? { @inner.to_int() }
  fn decimal(self) -> Text { @inner.decimal() }
  fn sign(self) -> Int { @inner.sign() }
  fn add(self, other: Basic) -> Basic { Basic { inner: @inner.add(other.inner) } }
  fn sub(self, other: Basic) -> Basic { Basic { inner: @inner.sub(other.inner) } }
  fn mul(self, other: Basic) -> Basic { Basic { inner: @inner.mul(other.inner) } }

  fn floor_div(self, divisor: Basic) -> Basic {
    Basic { inner: @inner.div_rounded(divisor.inner, :floor) else panic("divided by 0") }
  }
}

// An integer that knows what it cost, so that a test of speed doesn't depend on the machine.
// `widest` is the most bits in any integer that led to it, and `steps` the longest chain of those.
pub data Metered { inner: Integer, widest: Int, steps: Int }

pub fn Metered.new(inner: Integer) -> Metered {
  Metered { inner, widest: inner.magnitude.bit_length(), steps: 0 }
}

fn Metered.after(self, other: Metered, inner: Integer) -> Metered {
  widest = max(inner.magnitude.bit_length(), max(@widest, other.widest))
  Metered { inner, widest, steps: max(@steps, other.steps) + 1 }
}

pub Metered is Integral {
  fn from_int(n: Int) -> Metered { Metered.new(int(n)) }
  fn to_int(self) -> Int? { @inner.to_int() }
  fn decimal(self) -> Text { @inner.decimal() }
  fn sign(self) -> Int { @inner.sign() }
  fn add(self, other: Metered) -> Metered { @after(other, @inner.add(other.inner)) }
  fn sub(self, other: Metered) -> Metered { @after(other, @inner.sub(other.inner)) }
  fn mul(self, other: Metered) -> Metered { @after(other, @inner.mul(other.inner)) }
  fn shl(self, bits: Size) -> Metered { @after(self, @inner.shl(bits)) }
  fn bit_length(self) -> Size { @inner.magnitude.bit_length() }
  fn gcd(self, other: Metered) -> Metered { @after(other, @inner.gcd(other.inner)) }

  fn floor_div(self, divisor: Metered) -> Metered {
    @after(divisor, @inner.floor_div(divisor.inner))
  }
}

// An integer that overflows above 16,000 bits, for a test that a whole call needs none so long.
pub data Capped { inner: Integer } where inner.magnitude.bit_length() <= 16_000

pub Capped is Integral {
  fn from_int(n: Int) -> Capped { Capped { inner: int(n) } }
  fn to_int(self) -> Int? { @inner.to_int() }
  fn decimal(self) -> Text { @inner.decimal() }
  fn sign(self) -> Int { @inner.sign() }
  fn add(self, other: Capped) -> Capped { Capped { inner: @inner.add(other.inner) } }
  fn sub(self, other: Capped) -> Capped { Capped { inner: @inner.sub(other.inner) } }
  fn mul(self, other: Capped) -> Capped { Capped { inner: @inner.mul(other.inner) } }
  fn bit_length(self) -> Size { @inner.magnitude.bit_length() }
  fn floor_div(self, divisor: Capped) -> Capped {
    Capped { inner: @inner.floor_div(divisor.inner) }
  }
}

// A coefficient or a point that's small enough for generated values to coincide often.
pub type Small = Int where -9 <= it <= 9

pub fn between(low: Int, high: Int, bits: Size = 0) -> Interval<Integer> {
  Interval { low: int(low), high: int(high), bits }
}

pub fn poly(coefficients: [Int]) -> Polynomial<Integer> { Polynomial.from_ints(coefficients) }

pub fn product(factors: [Polynomial<Integer>]) -> Polynomial<Integer> {
  var total = poly([1])
  for factor in factors { total = total.mul(factor) }
  total
}

pub type Terms = List<Small> where it.size <= 6
pub type FewTerms = List<Small> where 1 <= it.size <= 3

// Returns a polynomial of degree `terms.size + 1` that has no factors, by Eisenstein's criterion:
// 2 divides every coefficient but the leading one, and 4 doesn't divide the constant.
pub fn irreducible(constant: Small, terms: [Small], leading: Small) -> Polynomial<Integer> {
  poly([4 * constant + 2].list() + terms.map(term => 2 * term) + [2 * leading + 1]).primitive()
}
