// What the package needs from an integer type.

pub module

import big { Integer }

// A type of whole numbers. Its arithmetic has to be exact, so a type that can overflow must panic
// when it does. The members that have bodies are optional, and are only worth replacing for speed.
pub trait Integral: Owned + Copy {
  // These two are only for proofs. A line that sets `is_proved` says which integer each value
  // stands for, and has to prove the claims below. Any other line leaves both out.
  const is_proved: Bool = false
  spec exact_value(self) -> Int { 0 }

  from_int(n: Int) -> Self uses nothing
    claim if Self.is_proved { result.exact_value() == n }

  // Returns none if the number doesn't fit.
  to_int(self) -> Int? uses nothing

  // Returns the decimal digits, after a minus sign if the number is negative.
  decimal(self) -> Text uses nothing

  // Returns -1, 0 or 1.
  sign(self) -> Int uses nothing
    claim if Self.is_proved { result == sign_of(@exact_value()) }

  add(self, other: Self) -> Self uses nothing
    claim if Self.is_proved { result.exact_value() == @exact_value() + other.exact_value() }

  sub(self, other: Self) -> Self uses nothing
    claim if Self.is_proved { result.exact_value() == @exact_value() - other.exact_value() }

  mul(self, other: Self) -> Self uses nothing
    claim if Self.is_proved { result.exact_value() == @exact_value() * other.exact_value() }

  // Rounds the quotient toward negative infinity. The divisor is never 0.
  floor_div(self, divisor: Self) -> Self uses nothing
    claim if Self.is_proved and divisor.exact_value() != 0 {
      result.exact_value() == @exact_value().floor_div(divisor.exact_value())
    }

  // Returns -1, 0 or 1, as this number is less than, equal to or greater than the other.
  compare(self, other: Self) -> Int uses nothing {
    claim if Self.is_proved { result == sign_of(@exact_value() - other.exact_value()) }

    @sub(other).sign()
  }

  // Returns what `floor_div` leaves over, which has the divisor's sign.
  floor_mod(self, divisor: Self) -> Self uses nothing {
    claim if Self.is_proved and divisor.exact_value() != 0 {
      result.exact_value() == @exact_value().floor_mod(divisor.exact_value())
    }

    @sub(@floor_div(divisor).mul(divisor))
  }

  // Returns this number times 2^bits.
  shl(self, bits: Size) -> Self uses nothing {
    claim if Self.is_proved { result.exact_value() == @exact_value() * big.power(2, bits) }

    @mul(power(Self.from_int(2), u64(bits)))
  }

  // Returns how many bits the number takes without its sign, which is 0 for zero.
  bit_length(self) -> Size uses nothing {
    var rest = magnitude(self), bits = 0
    loop {
      if rest.to_int() is some(small) { return bits + 64 - u64(small).leading_zeros() }
      rest = rest.floor_div(Self.from_int(1 << 62))
      bits += 62
    }
  }

  // Returns the greatest common divisor, which is never negative.
  gcd(self, other: Self) -> Self uses nothing {
    var a = magnitude(self), b = magnitude(other)
    while b.sign() != 0 { (a, b) = (b, a.floor_mod(b)) }
    a
  }
}

pub Integer is Integral {
  is_proved = true
  spec fn exact_value(self) -> Int { @value() }

  fn from_int(n: Int) -> Integer { Integer.from_int(n) }
  fn to_int(self) -> Int? { @to_int() }
  fn decimal(self) -> Text { @decimal() }

  // big's own `sign` has no claim, and with it this line can't be proved in an importer's program.
  fn sign(self) -> Int {
    if @is_zero() { 0 } else if @negative { -1 } else { 1 }
  }

  fn add(self, other: Integer) -> Integer { @add(other) }
  fn sub(self, other: Integer) -> Integer { @sub(other) }
  fn mul(self, other: Integer) -> Integer { @mul(other) }
  fn floor_div(self, divisor: Integer) -> Integer { divide(self, divisor).quotient }
  fn compare(self, other: Integer) -> Int { @compare(other) }
  fn floor_mod(self, divisor: Integer) -> Integer { divide(self, divisor).remainder }
  fn shl(self, bits: Size) -> Integer { @shl(bits) }
  fn bit_length(self) -> Size { @magnitude.bit_length() }
  fn gcd(self, other: Integer) -> Integer { @magnitude.gcd(other.magnitude).to_integer() }
}

fn divide(dividend: Integer, divisor: Integer) -> big.Division {
  dividend.div_rem_floor(divisor) else panic("the package never divides an integer by 0")
}

internal spec fn sign_of(n: Int) -> Int {
  if n < 0 { -1 } else if n == 0 { 0 } else { 1 }
}

internal spec fn exact_values<I: Integral>(numbers: [I]) -> [Int] {
  numbers.map(n => n.exact_value())
}

internal fn negated<I: Integral>(n: I) -> I { I.from_int(0).sub(n) }

internal fn magnitude<I: Integral>(n: I) -> I {
  if n.sign() < 0 { negated(n) } else { n }
}

internal fn plus<I: Integral>(n: I, small: Int) -> I { n.add(I.from_int(small)) }

internal fn power_of_two<I: Integral>(bits: Size) -> I { I.from_int(1).shl(bits) }

internal fn ceil_div<I: Integral>(n: I, divisor: I) -> I { negated(negated(n).floor_div(divisor)) }

// Returns the integer nearest to n / divisor, for a positive divisor. A tie goes up.
internal fn nearest_div<I: Integral>(n: I, divisor: I) -> I {
  n.add(n).add(divisor).floor_div(divisor.add(divisor))
}

// Returns the number nearest to 0 that differs from n by a multiple of a positive modulus.
internal fn centered_mod<I: Integral>(n: I, modulus: I) -> I {
  n.sub(nearest_div(n, modulus).mul(modulus))
}

// Adds up each item of `a` times the one at the same place in `b`, which may be longer.
internal fn dot<I: Integral>(a: [I], b: [I]) -> I {
  var total = I.from_int(0)
  for i, entry in a { total = total.add(entry.mul(b[i])) }
  total
}

internal fn power<I: Integral>(base: I, exponent: u64) -> I {
  claim terminates
  claim if I.is_proved {
    result.exact_value() == big.power(base.exact_value(), exponent)
  }

  if exponent == 0 { return I.from_int(1) }

  // allow(deep-input): a u64 can only be halved 64 times.
  half = power(base, exponent / 2)
  proof big.exponents_add(base.exact_value(), exponent / 2, exponent / 2)
  if exponent % 2 == 0 { half.mul(half) } else { half.mul(half).mul(base) }
}

// Returns the floor of the root of a number that isn't negative, by Newton's method from above.
internal fn floor_root<I: Integral>(n: I, index: Int) -> I {
  if n.sign() == 0 { return n }

  var guess = power_of_two<I>(n.bit_length().ceil_div(index))
  loop {
    total = guess.mul(I.from_int(index - 1)).add(n.floor_div(power(guess, u64(index - 1))))
    next = total.floor_div(I.from_int(index))
    if next.compare(guess) >= 0 { return guess }
    guess = next
  }
}

// Raises anything that can be multiplied to a power, by repeated squaring.
internal fn repeated_product<T: Owned + Copy>(
  take one: T,
  base: T,
  exponent: u64,
  multiply: fn(T, T) -> T,
) -> T {
  var product = one
  for bit in reverse 0..64 - exponent.leading_zeros() {
    product = multiply(product, product)
    if ((exponent >> bit) & 1) == 1 { product = multiply(product, base) }
  }

  product
}
