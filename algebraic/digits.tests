import ../helpers { int }

test "a fraction rounds as integer division does" {
  (numerator, denominator, rounding) = (each(-10..11), each(1, 4), each(Round.all))
  x = Real.from_fraction(numerator, denominator)
  expect x.round(rounding) == int(numerator).div_rounded(int(denominator), rounding)
  expect x.floor() == int(numerator.floor_div(denominator))
  expect x.ceil() == int(numerator.ceil_div(denominator))
}

test "a square root's digits are those of the integer square root" (n: u32, places: u8) {
  if n == 0 { return }
  [negative, positive] = Real.roots([-Int(n), 0, 1], limit) else panic("expected two roots")
  expected = int(n).mul(int(100).pow(places)).magnitude.sqrt().to_integer()
  expect big.Integer.parse_decimal(positive.digits(places).replace(".", "")) == expected
  expect negative.digits(places) == "-{positive.digits(places)}"
  expect positive.floor() == int(Int(n).isqrt()) and negative.ceil() == int(-Int(n).isqrt())
}

test "an irrational number rounds as the fractions beside it do" {
  (n, sign, places) = (each(2, 3, 6, 7, 9_999, 10_100, 10_101), each(-1, 1), each(0, 1, 2, 30))
  x = Real.roots([-n, 0, 1], limit)[Int(sign > 0)]

  // No rounding changes between two multiples of a half, so the quarter between them rounds alike.
  halves = int(4 * n).mul(int(100).pow(places)).magnitude.sqrt().to_integer()
  quarters = halves.mul_int(2).add_int(1).mul_int(sign)
  for rounding in Round.all {
    expected = quarters.div_rounded(int(4), rounding)
    expect big.Integer.parse_decimal(x.digits(places, rounding).replace(".", "")) == expected
    if places == 0 { expect x.round(rounding) == expected }
  }
}

test "a rounding is right just below, at and just above a half" {
  // This is the square root of 2.5^2 + offset / 10^100.
  (offset, nearest) = each((-1, 2), (0, 2), (1, 3))
  huge = int(10).pow(98)
  roots = Real.roots_big([huge.mul_int(-625).sub_int(offset), int(0), huge.mul_int(100)], limit)
  expect roots.map(root => root.round(:half_even)) == [int(-nearest), int(nearest)]
}

test "digits are cut off unless a rounding is given" {
  x = Real.roots([-1, -1, 0, 0, 0, 1], limit)[0]
  expect x.digits(20) == "1.16730397826141868425"
  expect x.digits(20, :half_even) == "1.16730397826141868426"
  expect Real.from_fraction(-1, 8).digits(2, :half_even) == "-0.12"
  expect Real.from_fraction(-1, 8).digits(5) == "-0.12500"
  expect Real.from_fraction(-1, 800).digits(2) == "0.00"
  expect Real.from_fraction(999, 100).digits(1, :half_up) == "10.0"
}

test "a small negative number keeps its sign until every digit is cut off" {
  x = root_of(2).neg().div(whole(10), limit)
  expect "{x}" == "-0.141421... (a root of 50x^2 - 1)"
  expect x.digits(0) == "0" and x.digits(0, :floor) == "-1"
  expect x.floor() == int(-1) and x.ceil() == int(0)
}

test "a floor is right just below and just above an integer" {
  huge = int(10).pow(100)
  for (offset, floor) in [(-1, huge.sub_int(1)), (0, huge), (1, huge)] {
    square = huge.mul(huge).add_int(offset)
    expect Real.roots_big([square.neg(), int(0), int(1)], limit)[1].floor() == floor
  }
}
