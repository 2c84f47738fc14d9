import ../helpers { int }

// The number in units of 10^-40.
fn fixed(x: Real) -> big.Integer {
  big.Integer.parse_decimal(x.digits(40).replace(".", "")) else panic("these are digits")
}

// Expects two amounts in units of 10^-40 to agree to 30 places.
fn expect_near(a: big.Integer, b: big.Integer) {
  expect a.sub(b).abs().compare(int(10).pow(10)) < 0
}

test "arithmetic agrees with that on the operands' digits" (a: Sample, b: Sample) {
  (x, y) = (a.number(), b.number())
  one = int(10).pow(40)
  (sum, difference, product) = (x.add(y, limit), x.sub(y, limit), x.mul(y, limit))
  expect_near(fixed(sum), fixed(x).add(fixed(y)))
  expect_near(fixed(difference), fixed(x).sub(fixed(y)))
  expect_near(fixed(product), fixed(x).mul(fixed(y)).floor_div(one))
  expect fixed(x.neg()) == fixed(x).neg() and fixed(x.abs()) == fixed(x).abs()
  expect difference.sign() == x.compare(y)
  for result in [sum, difference, product, x.neg()] { expect_one_root(result) }

  if y.sign() != 0 {
    ratio = x.div(y, limit)
    expect_near(fixed(ratio), fixed(x).mul(one).floor_div(fixed(y)))
    expect_one_root(ratio)
  }
}

test "the laws of arithmetic hold exactly" (a: Sample, b: Sample) {
  (x, y) = (a.number(), b.number())
  expect x.add(y, limit) == y.add(x, limit) and x.mul(y, limit) == y.mul(x, limit)
  expect x.add(y, limit).sub(y, limit) == x
  expect x.sub(x, limit) == Real.from_int(0)
  expect x.mul(y.add(Real.from_int(1), limit), limit) == x.mul(y, limit).add(x, limit)
  if y.sign() != 0 { expect x.div(y, limit).mul(y, limit) == x }
}

test "a result has the lowest degree that it can" {
  sum = root_of(2).add(root_of(3), limit)
  expect sum.coefficients() == [1, 0, -10, 0, 1].map(int)
  expect sum.add(sum.reciprocal(), limit) == root_of(12)
  expect root_of(2).mul(root_of(8), limit).to_fraction() == (int(4), int(1))
  expect root_of(2).mul(Real.from_int(0), limit).to_fraction() == (int(0), int(1))
}

test "the right root is singled out when its neighbor is very close" {
  // The polynomial of √2 + √3 / 10^60 has √2 - √3 / 10^60 as a root too.
  tiny = root_of(3).div(Real.from_big(int(10).pow(60)), limit)
  (above, below) = (root_of(2).add(tiny, limit), root_of(2).sub(tiny, limit))
  expect above.coefficients() == below.coefficients()
  expect above != below and above.compare(below) == 1
  expect_one_root(above)
  expect above.sub(root_of(2), limit) == tiny
  expect tiny.reciprocal().mul(tiny, limit) == Real.from_int(1)
}

test "dividing by zero fails, however the zero was reached" {
  zero = root_of(2).mul(root_of(3), limit).sub(root_of(6), limit)
  expect root_of(5).div(zero, limit) fails Undefined.division_by_zero
  expect zero.reciprocal() fails Undefined.division_by_zero
}

test "an operation is refused just when the product of the degrees is above the limit" {
  (x, y) = (root_of(2), Real.roots([-2, 0, 0, 1], limit)[0])
  expect x.add(y, 5) fails DegreeTooHigh { degree: 6, max_degree: 5 }
  expect x.sub(y, 5) fails DegreeTooHigh { degree: 6, max_degree: 5 }
  expect x.mul(y, 5) fails DegreeTooHigh { degree: 6, max_degree: 5 }
  expect x.div(y, 5) fails DegreeTooHigh { degree: 6, max_degree: 5 }
  expect [x.add(y, 6), x.sub(y, 6), x.mul(y, 6), x.div(y, 6)].all(z => z.degree() == 6)
  expect x.mul(x, 3) fails DegreeTooHigh { degree: 4, max_degree: 3 }
}

// Powers and roots

test "a power is repeated multiplication" (a: Sample) {
  x = a.number()
  var product = whole(1)
  for exponent in 0..5 {
    expect x.pow(exponent) == product
    if x.sign() != 0 { expect x.pow(-exponent) == product.reciprocal() }
    product = product.mul(x, limit)
  }
}

test "a power undoes a root, which keeps the number's sign" (a: Sample) {
  (x, index) = (a.number(), each(1..6))
  if x.sign() < 0 and index % 2 == 0 {
    expect x.root(index, limit) fails Undefined.even_root_of_negative
    return
  }

  root = x.root(index, limit)
  expect root.pow(index) == x and root.sign() == x.sign()
  expect x.pow(index).root(index, limit) == x
  expect_one_root(root)
}

test "a root of a high index is the same number however it's written" {
  index = each(21, 25, 32)
  expect whole(4).root(2 * index, limit) == whole(2).root(index, limit)
}

test "roots of 2 multiply as their exponents add, at high degrees" {
  (m, n) = each((5, 9), (6, 10), (7, 7))
  (x, y) = (whole(2).root(m, limit), whole(2).root(n, limit))
  finest = whole(2).root(m * n, limit)
  expect x.mul(y, limit) == finest.pow(m + n)
  expect y.div(x, limit) == finest.pow(m - n)
}

test "a power or a root is singled out when its neighbor is very close" {
  tiny = root_of(2).div(Real.from_big(int(1).shl(each(40, 5_000))), limit)
  center = Real.from_fraction(each(-5, 5), 3)
  (below, above) = (center.sub(tiny, limit), center.add(tiny, limit))
  expect_below(below.pow(3), above.pow(3))
  expect_below(above.pow(-1), below.pow(-1))
  expect_below(below.root(3, limit), above.root(3, limit))
  expect below.pow(3).root(3, limit) == below and above.pow(3).root(3, limit) == above
}

test "a power of a negative root has the right sign, whichever way its degree falls" {
  x = whole(2).root(6, limit).neg()
  expect "{x.pow(3)}" == "-1.414213... (a root of x^2 - 2)"
  expect "{x.pow(4)}" == "1.587401... (a root of x^3 - 4)"
  expect "{x.pow(-2)}" == "0.793700... (a root of 2x^3 - 1)"
  expect "{x.pow(0)}" == "1"
}

test "a daily rate compounds to two years' interest" {
  daily = Real.from_fraction(105, 100).root(365, 365)
  expect daily.pow(730) == Real.from_fraction(11_025, 10_000)
}

test "a daily rate compounds for 30 years" {
  daily = Real.from_fraction(10_437, 10_000).root(365, 365)
  thirty = daily.pow(10_950)
  expect thirty == Real.from_fraction_big(int(10_437).pow(30), int(10_000).pow(30))
  expect thirty.degree() == 1 and thirty.digits(10) == "3.6080330245"
  expect daily.pow(3_650).digits(10) == "1.5337579776"
}

test "a daily rate compounds for a fifth of a year, and back for a whole one" {
  daily = Real.from_fraction(10_437, 10_000).root(365, 365)
  expect "{daily.pow(73)}" == "1.008591... (a root of 10000x^5 - 10437)"
  expect "{daily.pow(-365)}" == "10000/10437"
}

test "powers at the extremes" {
  expect whole(0).pow(0) == whole(1) and whole(0).pow(Int.max_value()) == whole(0)
  expect whole(0).pow(-1) fails Undefined.division_by_zero
  expect whole(-1).pow(Int.min_value()) == whole(1)
  expect root_of(2).pow(2001) == root_of(2).mul(Real.from_big(int(1).shl(1000)), limit)
}

test "nested square roots come apart" {
  nested = whole(5).add(root_of(24), limit).sqrt(limit)
  expect nested == root_of(2).add(root_of(3), limit)
}

test "Cardano's formula gives a whole number" {
  plus_side = whole(2).add(root_of(5), limit).root(3, limit)
  minus_side = whole(2).sub(root_of(5), limit).root(3, limit)
  expect plus_side.add(minus_side, limit) == whole(1)
}

test "Ramanujan's identity for the cube root of ∛2 - 1 holds" {
  [a, b, c] = [1, 2, 4].map(n => Real.from_fraction(n, 9).root(3, limit)).list() else panic("three")
  expect whole(2).root(3, limit).sub(whole(1), limit).root(3, limit) == a.sub(b, limit).add(c, 81)
}

test "a root is refused just when its index times the degree is above the limit" {
  expect root_of(2).root(3, 5) fails DegreeTooHigh { degree: 6, max_degree: 5 }
  expect root_of(2).root(3, 6).degree() == 6
  expect root_of(2).sqrt(3) fails DegreeTooHigh { degree: 4, max_degree: 3 }

  // This would never finish if any of the work were done first.
  expect root_of(2).root(Int.max_value(), Int.max_value()) fails DegreeTooHigh { .. }
}

test "a square root or an equation is allowed exactly at the limit, and not above it" {
  degree = each(2, 3, 8, 51)
  equation = [-2].list() + List.filled(degree - 1, 0) + [1]
  expect Real.roots(equation, degree - 1) fails DegreeTooHigh { .. }

  x = Real.roots(equation, degree).last() else panic("2 has a root of every index")
  expect x.degree() == degree
  expect x.sqrt(2 * degree - 1) fails DegreeTooHigh { .. }
  expect x.sqrt(2 * degree).degree() == 2 * degree
}

test "fractions need a limit of 1, and their square roots one of 2" {
  expect whole(6).div(whole(3), 1).root(1, 1) == Real.roots([-2, 1], 1)[0]
  expect whole(4).sqrt(1) fails DegreeTooHigh { degree: 2, max_degree: 1 }
  expect whole(4).sqrt(2) == whole(2)
}

test "an operation that's both above the limit and undefined is refused for its degree" {
  expect root_of(2).div(whole(0), 1) fails DegreeTooHigh { degree: 2, max_degree: 1 }
  expect whole(-1).sqrt(1) fails DegreeTooHigh { degree: 2, max_degree: 1 }
  expect whole(-1).sqrt(2) fails Undefined.even_root_of_negative
}

// Longer calculations

type Step = add(Sample) | mul(Sample) | root(LowIndex)
type LowIndex = Int where 2 <= it <= 5
type Steps = List<Step> where it.size <= 5

fn Step.apply(self, x: Real) -> Real {
  match self {
    :add(other) => x.add(other.number(), 12)
    :mul(other) => x.mul(other.number(), 12)
    :root(index) => x.abs().root(index, 12)
  }
}

test "each step of a calculation has one root, and can be undone" (start: Sample, steps: Steps) {
  var x = start.number()
  for step in steps {
    next = step.apply(x) catch DegreeTooHigh(_) { continue }
    expect_one_root(next)
    match step {
      :add(other) => expect next.sub(other.number(), limit) == x
      :mul(other) => expect other.number().sign() == 0 or next.div(other.number(), limit) == x
      :root(index) => expect next.pow(index) == x.abs()
    }

    x = next
  }
}

test "the answers are the same with another integer type" (a: Sample, b: Sample) {
  (x, y) = (a.number(), b.number())
  expected = x.add(y, limit).root(3, limit)
  actual = with_basic(x).add(with_basic(y), limit).root(3, limit)
  expect actual.coefficients().map(c => c.inner) == expected.coefficients()
  expect actual.digits(30) == expected.digits(30)
}
