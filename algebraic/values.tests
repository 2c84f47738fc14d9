import ../helpers { Basic, Capped, Small, Terms, int, poly }

test "a polynomial's sign is 0 at its root, and right just beside one" {
  expect ninth_degree().sign_of([-1, -1, 0, 0, 0, 0, 0, 0, 0, 1]) == 0
  expect ninth_degree().sign_of([]) == 0 and ninth_degree().sign_of([0, 0]) == 0
  expect root_of(2).sign_of([-665_857, 470_832]) == -1
  expect root_of(2).sign_of([-275_807, 195_025]) == 1
}

test "a polynomial's value needs no limit, and never has a higher degree" {
  a = ninth_degree()
  value = a.value_of([0, 1, 1])
  expect value.digits(20) == "2.26244768314232819499"
  expect value.coefficients() == [-1, -9, -35, -50, -25, -2, 0, 0, 0, 1].map(int)

  one = a.value_of([0, -1, 0, 0, 0, 0, 0, 0, 0, 1])
  expect one == whole(1) and one.degree() == 1

  hundredth = a.value_of(List.filled(100, 0) + [1])
  expect hundredth.digits(20) == "3513.86808610376354879013" and hundredth == a.pow(100)
  expect a.value_of([]) == whole(0) and a.value_of([0, 0, 0]) == whole(0)
}

test "a value's degree can fall part of the way" {
  // At √2 + √3, x^3 - 9x is 2√2.
  expect root_of(2).add(root_of(3), limit).value_of([0, -9, 0, 1]) == root_of(8)
}

test "a value is singled out when its neighbor is very close" {
  tiny = root_of(2).div(Real.from_big(int(1).shl(each(40, 5_000))), limit)
  x = Real.from_fraction(5, 3).add(if each(true, false) { tiny } else { tiny.neg() }, limit)
  expect x.value_of([1, -7, 0, 2]) == step_by_step(x, [1, -7, 0, 2])
}

test "a polynomial's value and sign are those reached step by step" (a: Sample, terms: Terms) {
  x = a.number()
  (value, expected) = (x.value_of(terms), step_by_step(x, terms))
  expect value == expected and "{value}" == "{expected}"
  expect_one_root(value)
  expect x.sign_of(terms) == expected.sign()
  expect x.sign_of_big(poly(terms).mul(x.polynomial).coefficients) == 0
}

type WideTerms = List<Int> where it.size <= 10

test "a value is right for coefficients of any size" (a: Sample, terms: WideTerms) {
  x = a.number()
  expect x.value_of(terms) == step_by_step(x, terms)
}

test "a value at a high degree is the one reached step by step, with either integer type" (
  constant: Small,
  factor: Small,
  exponent: u8,
) {
  x = Real.from_fraction(21, 20).root(each(17, 24), limit).sub(whole(each(0, 1)), limit)
  terms: List<Int> = [constant].list() + List.filled(exponent % 60, 0) + [factor]
  expected = x.pow(terms.size - 1).mul(whole(factor), limit).add(whole(constant), limit)
  expect x.value_of(terms) == expected
  expect "{Algebraic<Basic>.parse("{x}", limit).value_of(terms)}" == "{expected}"
}

test "a tiny value never counts as 0" {
  // At √2, (1 - x)^792 is below 10^-300.
  var p = poly([1])
  for exponent in 1..=792 {
    p = p.mul(poly([1, -1]))
    if exponent % 99 != 0 { continue }
    expect root_of(2).sign_of_big(p.coefficients) == (-1).pow(exponent)
    expect root_of(2).value_of_big(p.coefficients) == whole(1).sub(root_of(2), limit).pow(exponent)
  }
}

type Periods = Int where 1 <= it <= 40

test "a result whose degree falls takes no integer as long as the full degree would" (
  rate: Terms,
  periods: Periods,
) {
  // Each result is one at x^stride, which has a lower degree than x.
  stride = each(4, 6, 24)
  yearly = root_of(2).value_of(rate).abs().add(whole(2), limit)
  (x, y) = (yearly.root(24, limit), yearly.root(24 / stride, limit))
  capped = Algebraic<Capped>.parse("{x}", limit)
  expect "{capped.pow(stride * periods)}" == "{y.pow(periods)}"
  expect "{capped.pow(-stride)}" == "{y.reciprocal()}"

  spread = List.filled_by(stride * periods + 1, i => if i % stride == 0 { 1 } else { 0 })
  packed = List.filled(periods + 1, 1)
  expect "{capped.value_of(spread)}" == "{y.value_of(packed)}"
  expect "{capped.ratio_of(spread, spread[..stride + 1])}" == "{y.ratio_of(packed, [1, 1])}"
}

// Ratios

test "two ratios give a point that's exactly on the circle" {
  t = whole(2).root(3, limit)
  (x, y) = (t.ratio_of([1, 0, -1], [1, 0, 1]), t.ratio_of([0, 2], [1, 0, 1]))
  expect x.digits(20) == "-0.22702358087138125808" and x.coefficients() == [3, 15, 9, 5].map(int)
  expect y.digits(20) == "0.97388926153250884570"
  expect x.pow(2).add(y.pow(2), limit) == whole(1)
}

test "a ratio fails when its lower polynomial is 0, even if the upper one is too" {
  expect root_of(2).ratio_of([-2, 0, 1], [-4, 0, 0, 0, 1]) fails Undefined.division_by_zero
  expect root_of(2).ratio_of([1], []) fails Undefined.division_by_zero
  expect whole(3).ratio_of([1], [-3, 1]) fails Undefined.division_by_zero
  expect root_of(2).ratio_of([-2, 0, 1], [0, 1]) == whole(0)
  expect root_of(2).ratio_of([], [5]) == whole(0)
}

test "a ratio of two lines may be a fraction, a line or neither" {
  x = whole(2).root(3, limit)
  expect "{x.ratio_of([2, 4], [3, 6])}" == "2/3"
  expect "{x.ratio_of([1, 1], [-3])}" == "-0.753307... (a root of 9x^3 + 9x^2 + 3x + 1)"
  expect "{x.ratio_of([0, 1], [-1, 1])}" == "4.847322... (a root of x^3 - 6x^2 + 6x - 2)"
}

test "a ratio has the right sign and digits at degrees 15 and 16" {
  (degree, digits) = each((15, "0.99893327575022581293"), (16, "0.99906234845257860127"))
  ratio = whole(2).root(degree, limit).ratio_of([0, 2], [1, 0, 1])
  expect ratio.digits(20) == digits and ratio.degree() == degree
}

test "a ratio is the one reached step by step" (a: Sample, upper: WideTerms, lower: Terms) {
  x = a.number()
  (above, below) = (step_by_step(x, upper), step_by_step(x, lower))
  if below.sign() == 0 {
    expect x.ratio_of(upper, lower) fails Undefined.division_by_zero
    return
  }

  (ratio, expected) = (x.ratio_of(upper, lower), above.div(below, limit))
  expect ratio == expected and "{ratio}" == "{expected}"
  expect_one_root(ratio)
  if above.sign() != 0 { expect x.ratio_of(lower, upper) == expected.reciprocal() }
}

test "a ratio at a high degree is a value, if its lower polynomial divides the upper one" (
  terms: Terms,
  lower: Terms,
) {
  if poly(lower).is_zero() { return }
  x = Real.from_fraction(21, 20).root(17, limit).sub(whole(each(0, 1)), limit)

  // Adding a multiple of x's own polynomial changes nothing at x.
  upper = poly(terms).mul(poly(lower)).add(x.polynomial.mul(poly([0, 0, 1]))).coefficients
  expected = x.value_of(terms)
  expect x.ratio_of_big(upper, lower.map(int)) == expected

  basic = Algebraic<Basic>.parse("{x}", limit)
  wide = lower.map(n => Basic { inner: int(n) })
  expect "{basic.ratio_of_big(upper.map(inner => Basic { inner }), wide)}" == "{expected}"
}

test "a ratio is right when its lower polynomial is nearly 0" {
  // At √2, 1 / (x - 1)^500 is (x + 1)^500.
  lower = helpers.product(List.filled(500, poly([-1, 1]))).coefficients
  expect root_of(2).ratio_of_big([int(1)], lower) == root_of(2).value_of([1, 1]).pow(500)
}
