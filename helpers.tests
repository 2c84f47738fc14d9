// What the tests of several modules share.

import big { Integer }
import ./integral { Integral }

pub fn int(n: Int) -> Integer { Integer.from_int(n) }

// An integer type such as a user might bring, which gives only the members that it has to.
pub data Basic { inner: Integer }

pub Basic is Integral {
  fn from_int(n: Int) -> Basic { Basic { inner: int(n) } }
  fn to_int(self) -> Int? { @inner.to_int() }
  fn decimal(self) -> Text { @inner.decimal() }
  fn sign(self) -> Int { @inner.sign() }
  fn add(self, other: Basic) -> Basic { Basic { inner: @inner.add(other.inner) } }
  fn sub(self, other: Basic) -> Basic { Basic { inner: @inner.sub(other.inner) } }
  fn mul(self, other: Basic) -> Basic { Basic { inner: @inner.mul(other.inner) } }

  fn floor_div(self, divisor: Basic) -> Basic {
    Basic { inner: @inner.div_rounded(divisor.inner, :floor) else panic("divided by 0") }
  }
}
