import big
import ./helpers { Small, Terms, int, poly }
import ./sturm { count_all_roots, count_roots, sign_at }

const limit = 64

// Checks the first rule by Sturm's theorem, from what a user can see of the number.
fn expect_one_root(x: Real) {
  (low, high) = x.bounds()
  (a, b) = low.to_fraction() else panic("a bound is a fraction")
  (c, d) = high.to_fraction() else panic("a bound is a fraction")
  expect sign_at(x.coefficients(), a, b) != 0
  expect count_roots(x.coefficients(), a.mul(d), c.mul(b), b.mul(d)) == 1
}

test "a fraction is kept in lowest terms" {
  expect Real.from_fraction(6, -4).to_fraction() == (int(-3), int(2))
  expect Real.from_fraction(0, -4) == Real.from_int(0)
  expect Real.from_fraction(Int.min_value(), -1) == Real.from_big(int(1).shl(63))
  expect Real.from_fraction(1, 0) fails Undefined.division_by_zero
}

test "fractions compare as their cross products do" (a: Int, b: Int, c: Int, d: Int) {
  if b == 0 or d == 0 { return }
  x = Real.from_fraction(a, b)
  y = Real.from_fraction(c, d)
  order = int(a).mul_int(d).compare(int(c).mul_int(b)) * b.sign() * d.sign()
  expect x.compare(y) == order and (x == y) == (order == 0)
  expect x.sign() == a.sign() * b.sign()
  expect_one_root(x)
}

test "every real root is found once, in order" (left: Terms, right: Terms) {
  p = poly(left).mul(poly(right)).mul(poly(right))
  if p.is_zero() { return }

  roots = Real.roots_big(p.coefficients, limit)
  expect roots.size == count_all_roots(p.coefficients)
  for i, root in roots {
    expect_one_root(root)
    expect p.exact_div(Polynomial.new(root.coefficients())) is not none
    for j, other in roots {
      expect root.compare(other) == (i - j).sign() and (root == other) == (i == j)
    }
  }
}

test "a root is the same number whichever polynomial it came from" {
  // These are x^2 - 2 and (x^2 - 2)(2x - 3).
  plain = Real.roots([-2, 0, 1], limit)
  expect Real.roots([6, -4, -3, 2], limit) == plain + [Real.from_fraction(3, 2)]
  expect plain.map(root => root.sign()) == [-1, 1]
  expect plain[1].to_fraction() is none and plain[1].degree() == 2
}

test "closeness never counts as equality" {
  // These fractions are on either side of √2 in turn, and end up within 10^-300 of it.
  root_two = Real.roots([-2, 0, 1], limit)[1]
  var numerator = int(1), denominator = int(1)
  for step in 0..400 {
    near = Real.from_fraction_big(numerator, denominator)
    expect near != root_two and near.compare(root_two) == if step % 2 == 0 { -1 } else { 1 }
    (numerator, denominator) = (numerator.add(denominator.mul_int(2)), numerator.add(denominator))
  }

  // Two roots of x^20 - 2(10^9 x - 1)^2 agree to about 99 places.
  close = Real.roots([-2, 4_000_000_000, -2 * 10.pow(18)].list() + List.filled(17, 0) + [1], limit)
  expect close.size == 4 and close[1] != close[2] and close[1].compare(close[2]) == -1
}

test "a constant has no roots, unless it's zero" {
  expect Real.roots([5], 1).is_empty() and Real.roots([1, 0, 1], 2).is_empty()
  expect Real.roots([], 1) fails Undefined.zero_polynomial
  expect Real.roots([0, 0, 0], 1) fails Undefined.zero_polynomial
}

test "a polynomial above the limit is refused, and zeros at its top don't count" {
  expect Real.roots([-2, 0, 0, 1], 2) fails DegreeTooHigh { degree: 3, max_degree: 2 }
  expect Real.roots([-2, 0, 0, 1, 0, 0], 3).size == 1
}

test "a fraction rounds as integer division does" {
  (numerator, denominator, rounding) = (each(-10..11), each(1, 4), each(Round.all))
  x = Real.from_fraction(numerator, denominator)
  expect x.round(rounding) == int(numerator).div_rounded(int(denominator), rounding)
  expect x.floor() == int(numerator.floor_div(denominator))
  expect x.ceil() == int(numerator.ceil_div(denominator))
}

test "a square root's digits are those of the integer square root" (n: u32, places: u8) {
  if n == 0 { return }
  [negative, positive] = Real.roots([-Int(n), 0, 1], limit) else panic("expected two roots")
  expected = int(n).mul(int(100).pow(places)).magnitude.sqrt().to_integer()
  expect big.Integer.parse_decimal(positive.digits(places).replace(".", "")) == expected
  expect negative.digits(places) == "-{positive.digits(places)}"
  expect positive.floor() == int(Int(n).isqrt()) and negative.ceil() == int(-Int(n).isqrt())
}

test "digits are cut off unless a rounding is given" {
  x = Real.roots([-1, -1, 0, 0, 0, 1], limit)[0]
  expect x.digits(20) == "1.16730397826141868425"
  expect x.digits(20, :half_even) == "1.16730397826141868426"
  expect Real.from_fraction(-1, 8).digits(2, :half_even) == "-0.12"
  expect Real.from_fraction(-1, 8).digits(5) == "-0.12500"
  expect Real.from_fraction(-1, 800).digits(2) == "0.00"
  expect Real.from_fraction(999, 100).digits(1, :half_up) == "10.0"
}

test "a floor is right just below and just above an integer" {
  huge = int(10).pow(100)
  for (offset, floor) in [(-1, huge.sub_int(1)), (0, huge), (1, huge)] {
    square = huge.mul(huge).add_int(offset)
    expect Real.roots_big([square.neg(), int(0), int(1)], limit)[1].floor() == floor
  }
}

test "a number prints as a fraction, or as digits and its polynomial" {
  expect "{Real.from_int(-3)} {Real.from_fraction(44, 14)}" == "-3 22/7"
  expect "{Real.roots([-2, 0, 1], limit)[1]}" == "1.414213... (a root of x^2 - 2)"
  tiny = Real.roots([-2, 0, 10.pow(14)], limit)[0]
  expect "{tiny}" == "-0.000000... (a root of 50000000000000x^2 - 1)"
}
