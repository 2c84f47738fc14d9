import ./helpers { Basic, int }

test "the optional members agree with big.Integer's" (a: Integer, b: Integer, bits: u8) {
  x = Basic { inner: a }
  y = Basic { inner: b }
  expect x.compare(y) == a.compare(b)
  expect x.shl(bits).inner == a.shl(bits)
  expect x.shl(bits).bit_length() == a.shl(bits).magnitude.bit_length()
  expect x.gcd(y).inner == a.gcd(b)
  if not b.is_zero() { expect x.floor_mod(y).inner == a.floor_mod(b) }
}

test "division rounds as its name says" {
  n = each(-9..10)
  divisor = each(1..5)
  expect int(n).floor_div(int(divisor)) == int(n.floor_div(divisor))
  expect ceil_div(int(n), int(divisor)) == int(n.ceil_div(divisor))

  rest = centered_mod(int(n), int(divisor)).to_int() else panic("too large")
  expect -divisor <= 2 * rest < divisor and (n - rest) % divisor == 0
}

test "a power agrees with big.Integer's" (base: i8, exponent: u8) {
  expect power(int(base), exponent) == int(base).pow(exponent)
}

test "a root is rounded down" (base: u64, offset: i8) {
  index = each(1, 2, 3, 7)
  n = power(big.Nat.from_u64(base).to_integer(), u64(index)).add_int(offset).abs()
  root = floor_root(n, index)
  expect root.pow(index).compare(n) <= 0 and n.compare(root.add_int(1).pow(index)) < 0
}
