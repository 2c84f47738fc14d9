// Tests of making numbers. The tests in algebraic/ share the helpers here.

import ./helpers { Basic, Small, Terms, int, poly }
import ./sturm { count_all_roots, count_roots, sign_at }

const limit = 64

type Short = List<Tiny> where it.size <= 3
type Tiny = Int where -2 <= it <= 2

fn whole(n: Int) -> Real { Real.from_int(n) }

fn root_of(n: Int) -> Real { Real.roots([-n, 0, 1], limit)[1] }

// The real root of x^9 - x - 1.
fn ninth_degree() -> Real { Real.roots([-1, -1, 0, 0, 0, 0, 0, 0, 0, 1], limit)[0] }

// Picks one of a polynomial's real roots, or a fraction if it has none.
data Sample { constant: Small, linear: Small, square: Small, cube: Small, choice: u8 }

fn Sample.number(self) -> Real {
  terms = [@constant, @linear, @square, @cube]
  roots = if terms.all(term => term == 0) { [] } else { Real.roots(terms, limit) }
  if roots.is_empty() { Real.from_fraction(@choice, 7) } else { roots[Int(@choice) % roots.size] }
}

fn with_basic(x: Real) -> Algebraic<Basic> {
  position = Real.roots_big(x.coefficients(), limit).find(x) else panic("it's one of its roots")
  Algebraic<Basic>.roots_big(x.coefficients().map(inner => Basic { inner }), limit)[position]
}

// A number's sign and digits, as they come before the dots in a root's text.
fn signed_digits(x: Real, places: Size) -> Text {
  sign = if x.sign() < 0 { "-" } else { "" }
  "{sign}{x.abs().digits(places)}"
}

// A polynomial's value at x, by adding and multiplying.
fn step_by_step(x: Real, coefficients: [Int]) -> Real {
  var total = whole(0)
  for coefficient in reverse coefficients {
    total = total.mul(x, limit).add(whole(coefficient), limit)
  }

  total
}

fn expect_below(lower: Real, upper: Real) {
  expect lower.compare(upper) == -1 and upper.compare(lower) == 1
  expect lower != upper and upper != lower
}

// Checks the first rule by Sturm's theorem, from what a user can see of the number.
fn expect_one_root(x: Real) {
  (low, high) = x.bounds()
  expect low.compare(x) == -1 and x.compare(high) == -1
  (a, b) = low.to_fraction() else panic("a bound is a fraction")
  (c, d) = high.to_fraction() else panic("a bound is a fraction")
  expect sign_at(x.coefficients(), a, b) != 0
  expect count_roots(x.coefficients(), a.mul(d), c.mul(b), b.mul(d)) == 1
}

// Expects the text to give an ordinary number, which nothing tells from x.
fn expect_read_as(text: Str, x: Real, max_degree: DegreeLimit = limit) {
  found = Real.parse(text, max_degree)
  expect found == x and found.degree() == x.degree()
  expect found.coefficients() == x.coefficients() and "{found}" == "{x}"
  expect_one_root(found)
}

test "a fraction is kept in lowest terms" {
  expect Real.from_fraction(6, -4).to_fraction() == (int(-3), int(2))
  expect Real.from_fraction(0, -4) == Real.from_int(0)
  expect Real.from_fraction(Int.min_value(), -1) == Real.from_big(int(1).shl(63))
  expect Real.from_fraction(1, 0) fails Undefined.division_by_zero
}

test "every real root is found once, in order" (left: Terms, right: Terms) {
  p = poly(left).mul(poly(right)).mul(poly(right))
  if p.is_zero() { return }

  roots = Real.roots_big(p.coefficients, limit)
  expect roots.size == count_all_roots(p.coefficients)
  for i, root in roots {
    expect_one_root(root)
    expect p.exact_div(Polynomial.new(root.coefficients())) is not none
    for j, other in roots {
      expect root.compare(other) == (i - j).sign() and (root == other) == (i == j)
    }
  }
}

test "all the roots of a Chebyshev polynomial are found, and equal those of its divisors" {
  // The roots of chebyshev[n] are cos(kπ / 2n), for each odd k below 2n.
  var chebyshev = [poly([1]), poly([0, 1])].list()
  for n in 2..=45 {
    chebyshev.push(chebyshev[n - 1].mul(poly([0, 2])).sub(chebyshev[n - 2]))
  }

  roots = Real.roots_big(chebyshev[45].coefficients, limit)
  expect roots.size == 45
  for step in [3, 5, 45] {
    shared = List.filled_by(45 / step, i => roots[i * step + step / 2])
    expect shared == Real.roots_big(chebyshev[45 / step].coefficients, limit)
  }
}

test "a root is the same number whichever polynomial it came from" {
  // These are x^2 - 2 and (x^2 - 2)(2x - 3).
  plain = Real.roots([-2, 0, 1], limit)
  expect Real.roots([6, -4, -3, 2], limit) == plain + [Real.from_fraction(3, 2)]
  expect plain.map(root => root.sign()) == [-1, 1]
  expect plain[1].to_fraction() is none and plain[1].degree() == 2
}

test "a root is the same number when it comes from a polynomial of high degree" {
  // 1 + x + x^2 + … has no real root if its degree is even.
  p = poly([-2, 0, 1]).mul(poly(List.filled(each(43, 61, 101), 1)))
  expect Real.roots_big(p.coefficients, 128) == Real.roots([-2, 0, 1], limit)
}

test "a number far from zero is found again from its coefficients" {
  far = whole(2).root(3, limit).add(whole(10).pow(10_000), limit)
  expect Real.roots_big(far.coefficients(), limit) == [far]
}

test "a constant has no roots, unless it's zero" {
  expect Real.roots([5], 1).is_empty() and Real.roots([1, 0, 1], 2).is_empty()
  expect Real.roots([], 1) fails Undefined.zero_polynomial
  expect Real.roots([0, 0, 0], 1) fails Undefined.zero_polynomial
}

test "a polynomial above the limit is refused, and zeros at its top don't count" {
  expect Real.roots([-2, 0, 0, 1], 2) fails DegreeTooHigh { degree: 3, max_degree: 2 }
  expect Real.roots([-2, 0, 0, 1, 0, 0], 3).size == 1
}

test "an undefined operation says why" {
  expect Undefined.all.map(reason => "{reason}") == [
    "division by zero",
    "a negative number has no real root of an even index",
    "every number is a root of the zero polynomial",
  ]
}
