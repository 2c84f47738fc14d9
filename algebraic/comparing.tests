import ../helpers { int }

test "fractions compare as their cross products do" (a: Int, b: Int, c: Int, d: Int) {
  if b == 0 or d == 0 { return }
  x = Real.from_fraction(a, b)
  y = Real.from_fraction(c, d)
  order = int(a).mul_int(d).compare(int(c).mul_int(b)) * b.sign() * d.sign()
  expect x.compare(y) == order and (x == y) == (order == 0)
  expect x.sign() == a.sign() * b.sign()
  expect_one_root(x)
}

test "closeness never counts as equality" {
  // These fractions are on either side of √2 in turn, and end up within 10^-300 of it.
  root_two = Real.roots([-2, 0, 1], limit)[1]
  var numerator = int(1), denominator = int(1)
  for step in 0..400 {
    near = Real.from_fraction_big(numerator, denominator)
    expect near != root_two and near.compare(root_two) == if step % 2 == 0 { -1 } else { 1 }
    (numerator, denominator) = (numerator.add(denominator.mul_int(2)), numerator.add(denominator))
  }

  // Two roots of x^20 - 2(10^9 x - 1)^2 agree to about 99 places.
  close = Real.roots([-2, 4_000_000_000, -2 * 10.pow(18)].list() + List.filled(17, 0) + [1], limit)
  expect close.size == 4 and close[1] != close[2] and close[1].compare(close[2]) == -1
}

test "numbers are in the right order, however many bits they share" {
  scale = int(1).shl(each(5, 100, 5_000, 20_000, 70_000))
  root_two = root_of(2)
  floor = scale.mul(scale).mul_int(2).magnitude.sqrt().to_integer()
  rising = [
    Real.from_fraction_big(floor, scale),
    root_two,
    Real.from_fraction_big(floor.add_int(1), scale),
    root_two.add(Real.from_fraction_big(int(1), scale), limit),
  ]

  for i, lower in rising {
    for upper in rising[i + 1..] {
      expect_below(lower, upper)
      expect_below(upper.neg(), lower.neg())
    }
  }
}

test "two roots of one polynomial are in the right order when they share 9,000 bits" {
  tiny = root_of(2).div(Real.from_big(int(1).shl(9_000)), limit)
  third = Real.from_fraction(1, 3)
  (below, above) = (third.sub(tiny, limit), third.add(tiny, limit))
  expect below.coefficients() == above.coefficients()
  expect_below(below, above)
  expect above.sub(third, limit) == tiny and below.sub(third, limit) == tiny.neg()
}
