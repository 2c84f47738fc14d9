// Tests of making numbers. The tests in algebraic/ share the helpers here.

import big
import ./helpers { Basic, Capped, FewTerms, Small, Terms, int, poly }
import ./sturm { count_all_roots, count_roots, sign_at }

const limit = 64

type Short = List<Tiny> where it.size <= 3
type Tiny = Int where -2 <= it <= 2

fn whole(n: Int) -> Real { Real.from_int(n) }

fn root_of(n: Int) -> Real { Real.roots([-n, 0, 1], limit)[1] }

// The real root of x^9 - x - 1.
fn ninth_degree() -> Real { Real.roots([-1, -1, 0, 0, 0, 0, 0, 0, 0, 1], limit)[0] }

// Picks one of a polynomial's real roots, or a fraction if it has none.
data Sample { constant: Small, linear: Small, square: Small, cube: Small, choice: u8 }

fn Sample.number(self) -> Real {
  terms = [@constant, @linear, @square, @cube]
  roots = if terms.all(term => term == 0) { [] } else { Real.roots(terms, limit) }
  if roots.is_empty() { Real.from_fraction(@choice, 7) } else { roots[Int(@choice) % roots.size] }
}

fn with_basic(x: Real) -> Algebraic<Basic> {
  position = Real.roots_big(x.coefficients(), limit).find(x) else panic("it's one of its roots")
  Algebraic<Basic>.roots_big(x.coefficients().map(inner => Basic { inner }), limit)[position]
}

// A number's sign and digits, as they come before the dots in a root's text.
fn signed_digits(x: Real, places: Size) -> Text {
  sign = if x.sign() < 0 { "-" } else { "" }
  "{sign}{x.abs().digits(places)}"
}

// A polynomial's value at x, by adding and multiplying.
fn step_by_step(x: Real, coefficients: [Int]) -> Real {
  var total = whole(0)
  for coefficient in reverse coefficients {
    total = total.mul(x, limit).add(whole(coefficient), limit)
  }

  total
}

fn expect_below(lower: Real, upper: Real) {
  expect lower.compare(upper) == -1 and upper.compare(lower) == 1
  expect lower != upper and upper != lower
}

// Checks the first rule by Sturm's theorem, from what a user can see of the number.
fn expect_one_root(x: Real) {
  (low, high) = x.bounds()
  expect low.compare(x) == -1 and x.compare(high) == -1
  (a, b) = low.to_fraction() else panic("a bound is a fraction")
  (c, d) = high.to_fraction() else panic("a bound is a fraction")
  expect sign_at(x.coefficients(), a, b) != 0
  expect count_roots(x.coefficients(), a.mul(d), c.mul(b), b.mul(d)) == 1
}

test "a fraction is kept in lowest terms" {
  expect Real.from_fraction(6, -4).to_fraction() == (int(-3), int(2))
  expect Real.from_fraction(0, -4) == Real.from_int(0)
  expect Real.from_fraction(Int.min_value(), -1) == Real.from_big(int(1).shl(63))
  expect Real.from_fraction(1, 0) fails Undefined.division_by_zero
}

test "every real root is found once, in order" (left: Terms, right: Terms) {
  p = poly(left).mul(poly(right)).mul(poly(right))
  if p.is_zero() { return }

  roots = Real.roots_big(p.coefficients, limit)
  expect roots.size == count_all_roots(p.coefficients)
  for i, root in roots {
    expect_one_root(root)
    expect p.exact_div(Polynomial.new(root.coefficients())) is not none
    for j, other in roots {
      expect root.compare(other) == (i - j).sign() and (root == other) == (i == j)
    }
  }
}

test "all the roots of a Chebyshev polynomial are found, and equal those of its divisors" {
  // The roots of chebyshev[n] are cos(kπ / 2n), for each odd k below 2n.
  var chebyshev = [poly([1]), poly([0, 1])].list()
  for n in 2..=45 {
    chebyshev.push(chebyshev[n - 1].mul(poly([0, 2])).sub(chebyshev[n - 2]))
  }

  roots = Real.roots_big(chebyshev[45].coefficients, limit)
  expect roots.size == 45
  for step in [3, 5, 45] {
    shared = List.filled_by(45 / step, i => roots[i * step + step / 2])
    expect shared == Real.roots_big(chebyshev[45 / step].coefficients, limit)
  }
}

test "a root is the same number whichever polynomial it came from" {
  // These are x^2 - 2 and (x^2 - 2)(2x - 3).
  plain = Real.roots([-2, 0, 1], limit)
  expect Real.roots([6, -4, -3, 2], limit) == plain + [Real.from_fraction(3, 2)]
  expect plain.map(root => root.sign()) == [-1, 1]
  expect plain[1].to_fraction() is none and plain[1].degree() == 2
}

test "a root is the same number when it comes from a polynomial of high degree" {
  // 1 + x + x^2 + … has no real root if its degree is even.
  p = poly([-2, 0, 1]).mul(poly(List.filled(each(43, 61, 101), 1)))
  expect Real.roots_big(p.coefficients, 128) == Real.roots([-2, 0, 1], limit)
}

test "a number far from zero is found again from its coefficients" {
  far = whole(2).root(3, limit).add(whole(10).pow(10_000), limit)
  expect Real.roots_big(far.coefficients(), limit) == [far]
}

test "a constant has no roots, unless it's zero" {
  expect Real.roots([5], 1).is_empty() and Real.roots([1, 0, 1], 2).is_empty()
  expect Real.roots([], 1) fails Undefined.zero_polynomial
  expect Real.roots([0, 0, 0], 1) fails Undefined.zero_polynomial
}

test "a polynomial above the limit is refused, and zeros at its top don't count" {
  expect Real.roots([-2, 0, 0, 1], 2) fails DegreeTooHigh { degree: 3, max_degree: 2 }
  expect Real.roots([-2, 0, 0, 1, 0, 0], 3).size == 1
}

test "a number prints as a fraction, or as digits and its polynomial" {
  expect "{Real.from_int(-3)} {Real.from_fraction(44, 14)}" == "-3 22/7"
  expect "{Real.roots([-2, 0, 1], limit)[1]}" == "1.414213... (a root of x^2 - 2)"
  tiny = Real.roots([-2, 0, 10.pow(14)], limit)[0]
  expect "{tiny}" == "-0.000000... (a root of 50000000000000x^2 - 1)"
}

test "an undefined operation says why" {
  expect Undefined.all.map(reason => "{reason}") == [
    "division by zero",
    "a negative number has no real root of an even index",
    "every number is a root of the zero polynomial",
  ]
}

// Reading a number back

test "an integer or a fraction is read, in lowest terms or not" {
  expect Real.parse("-3", 1) == whole(-3) and Real.parse("0", 1) == whole(0)
  expect Real.parse("22/7", 1) == Real.from_fraction(22, 7)
  expect Real.parse("-6/4", 1).to_fraction() == (int(-3), int(2))
  expect Real.parse("0/5", 1) == whole(0) and Real.parse("5/1", 1) == whole(5)
}

test "a denominator of 0 is a division by zero" {
  expect Real.parse(each("1/0", "0/0", "-7/0"), 1) fails Undefined.division_by_zero
}

test "a fraction's integers can be of any size" (a: big.Integer, b: big.Integer) {
  (numerator, denominator) = (a.pow(3), b.abs().add_int(1))
  expect Real.parse("{numerator}/{denominator}", 1)
    == Real.from_fraction_big(numerator, denominator)
}

test "an integer or a fraction in any other form is malformed" {
  text = each(
    "",
    "1.5",
    "3/-4",
    "22 / 7",
    "-",
    "--3",
    "+3",
    "- 3",
    " 3",
    "3 ",
    "3\n",
    "3/",
    "/3",
    "3/+4",
    "1/2/3",
    "1/0 ",
    "007",
    "-0",
    "-0/5",
    "1/02",
    "1/00",
    "1e3",
    "1_000",
    "1,000",
    "0x10",
    "−3",
    "٣",
    "x",
  )

  expect Real.parse(text, each(1, limit)) fails Unreadable.malformed
}

// Expects the text to give an ordinary number, which nothing tells from x.
fn expect_read_as(text: Str, x: Real, max_degree: DegreeLimit = limit) {
  found = Real.parse(text, max_degree)
  expect found == x and found.degree() == x.degree()
  expect found.coefficients() == x.coefficients() and "{found}" == "{x}"
  expect_one_root(found)
}

test "a sign and digits choose one of a polynomial's roots" {
  expect_read_as("1.414213... (a root of x^2 - 2)", root_of(2))
  expect_read_as("-1.4... (a root of x^2 - 2)", root_of(2).neg())
  expect_read_as("3.146264... (a root of x^4 - 10x^2 + 1)", root_of(2).add(root_of(3), limit))
  expect_read_as("0.317837... (a root of x^4 - 10x^2 + 1)", root_of(3).sub(root_of(2), limit))
}

test "a root that's read is exact, whatever its size" {
  text = "-0.227023... (a root of 5x^3 + 9x^2 + 15x + 3)"
  expect "{Real.parse(text, limit)}" == text
  expect Real.parse(text, limit).digits(20) == "-0.22702358087138125808"
  expect_read_as(
    "141421356237309504880.168872... (a root of x^2 - 20000000000000000000000000000000000000000)",
    whole(10).pow(20).mul(root_of(2), limit),
  )
}

test "the polynomial needn't be the number's own, and its degree counts as written" {
  text = "1.41... (a root of -2x^5 + 8x^3 - 8x)"
  expect_read_as(text, root_of(2), 5)
  expect "{Real.parse(text, 5)}" == "1.414213... (a root of x^2 - 2)"
  expect Real.parse(text, 4) fails DegreeTooHigh { degree: 5, max_degree: 4 }
  expect_read_as("1.50... (a root of 2x^3 - 3x^2 - 4x + 6)", Real.from_fraction(3, 2))
}

test "digits that no root has name no number" {
  text = each(
    "1.414214... (a root of x^2 - 2)",
    "-1.414214... (a root of x^2 - 2)",
    "-1.259921... (a root of x^3 - 2)",
    "1.0... (a root of x^2 + 1)",
    "1.49... (a root of 2x - 3)",
    "-1.49... (a root of 2x + 3)",
    "1.0... (a root of 1)",
  )

  expect Real.parse(text, limit) fails Unreadable.no_such_root
}

test "the sign counts when every digit is 0" {
  tiny = root_of(2).div(whole(10).pow(7), limit)
  expect_read_as("0.000000... (a root of 50000000000000x^2 - 1)", tiny)
  expect_read_as("-0.000000... (a root of 50000000000000x^2 - 1)", tiny.neg())

  expect_read_as("0.0... (a root of 100x^2 + x)", whole(0))
  expect_read_as("-0.0... (a root of 100x^2 + x)", Real.from_fraction(-1, 100))
  expect Real.parse("-0.0... (a root of x)", limit) fails Unreadable.no_such_root
}

// Expects the number to print as a text that reads back, with either integer type.
fn expect_printed(x: Real, digits: Str) {
  text = "{x}"
  expect text == "{digits}... (a root of {x.polynomial})"
  expect_read_as(text, x, x.degree())

  basic = Algebraic<Basic>.parse(text, x.degree())
  expect basic == with_basic(x) and "{basic}" == text
}

test "a small number prints enough places to tell it from the others of its polynomial" {
  (sum, difference) = (root_of(3).add(root_of(2), limit), root_of(3).sub(root_of(2), limit))
  small = sum.div(whole(10).pow(7), limit)
  expect "{small}"
    == "0.0000003... (a root of 10000000000000000000000000000x^4 - 1000000000000000x^2 + 1)"
  expect_printed(small, "0.0000003")
  expect_printed(small.neg(), "-0.0000003")
  expect_printed(difference.div(whole(10).pow(7), limit), "0.0000000")
  expect_printed(sum.div(whole(10).pow(40), limit), "0.{"0".repeat(39)}3")
}

test "close roots print up to the first place where they differ" {
  roots = Real.roots([-2, 1_200, -180_000, 0, 0, 1], limit)
  expect roots.size == 3
  for i, digits in ["0.003333331", "0.003333334", "56.459939"] { expect_printed(roots[i], digits) }
  expect Real.parse(
    "0.003333... (a root of x^5 - 180000x^2 + 1200x - 2)",
    limit,
  ) fails Unreadable.several_roots

  (third, tiny) = (Real.from_fraction(1, 3), root_of(2).div(whole(10).pow(9), limit))
  expect "{third.add(tiny, limit)}"
    == "0.333333334... (a root of 4500000000000000000x^2 - 3000000000000000000x + 499999999999999991)"
  expect_printed(third.add(tiny, limit), "0.333333334")
  expect_printed(third.sub(tiny, limit), "0.333333331")
}

test "six places are enough if a close root has another sign or other digits" {
  expect "{root_of(2).div(whole(10).pow(7), limit)}"
    == "0.000000... (a root of 50000000000000x^2 - 1)"
  expect_printed(root_of(2).div(whole(10).pow(7), limit), "0.000000")

  (half, tiny) = (Real.from_fraction(1, 2), root_of(2).div(whole(10).pow(9), limit))
  expect_printed(half.add(tiny, limit), "0.500000")
  expect_printed(half.sub(tiny, limit), "0.499999")
}

test "digits that two roots share name neither, until there are enough places" {
  (third, tiny) = (Real.from_fraction(1, 3), root_of(2).div(whole(10).pow(9), limit))
  x = each(third, third.neg(), Real.from_fraction(-1, 10_000_000))
    .add(each(tiny, tiny.neg()), limit)
  root_of_it = "... (a root of {x.polynomial})"
  expect Real.parse("{signed_digits(x, 6)}{root_of_it}", limit) fails Unreadable.several_roots
  expect_read_as("{signed_digits(x, 9)}{root_of_it}", x)

  // The roots can be of different factors. These are √2 and 7/5.
  expect Real.parse(
    "1.4... (a root of 5x^3 - 7x^2 - 10x + 14)",
    limit,
  ) fails Unreadable.several_roots
  expect_read_as("1.41... (a root of 5x^3 - 7x^2 - 10x + 14)", root_of(2))
  expect_read_as("1.40... (a root of 5x^3 - 7x^2 - 10x + 14)", Real.from_fraction(7, 5))
}

test "a number is read back from what it prints, with either integer type" (a: Sample, b: Sample) {
  // A tiny number often has the same six places as another root of its polynomial.
  x = a.number().add(b.number(), limit).div(whole(each(1, 1_000_000)), limit)
  text = "{x}"
  expect_read_as(text, x, x.degree())
  expect Algebraic<Basic>.parse(text, limit) == with_basic(x)
}

// The rule for printing, tried a place at a time against all of a polynomial's roots.
fn fewest_digits(x: Real, roots: [Real]) -> Text {
  var places = 6
  while roots.count(root => signed_digits(root, places) == signed_digits(x, places)) > 1 {
    places += 1
  }

  signed_digits(x, places)
}

type Shrinking = Int where 0 <= it <= 24

test "each root prints the fewest places that no other has, however it was reached" (
  constant: Small,
  terms: FewTerms,
  sixths: Small,
  places: Shrinking,
) {
  // The roots gather around a point where the digits change, or one where they don't. With the
  // second factor, they're in pairs that are closer still.
  (center, scale) = (Real.from_fraction(sixths, 6), whole(10).pow(-places))
  factor = each(whole(1), whole(1).add(root_of(2).div(whole(3_000), limit), limit))
  for shape in Real.roots_big(helpers.irreducible(constant, terms, 0).coefficients, limit) {
    x = shape.mul(factor, limit).mul(scale, limit).add(center, limit)
    roots = Real.roots_big(x.coefficients(), limit)
    expected = "{fewest_digits(x, roots)}... (a root of {x.polynomial})"
    expect "{x}" == expected
    expect_read_as(expected, x, x.degree())
    for root in roots { expect ("{root}" == expected) == (root == x) }
  }
}

test "roots that share thousands of places print up to the first that differs" {
  (third, tiny) = (Real.from_fraction(1, 3), root_of(2).div(whole(10).pow(3_000), limit))
  expect_read_as("{third.add(tiny, limit)}", third.add(tiny, limit))
  expect "{third.add(tiny, limit)}".starts_with("0.{"3".repeat(2_999)}4...")
  expect "{tiny.sub(third, limit)}".starts_with("-0.{"3".repeat(2_999)}1...")
}

test "complex roots with the same digits add no places" {
  tiny = whole(2).root(each(3, 7), limit).div(whole(10).pow(20), limit)
  expect_printed(Real.from_fraction(1, 3).add(tiny, limit), "0.333333")
}

test "a text names a root just when no other has its sign and digits" (left: Terms, right: Short) {
  // The last factor puts a root exactly where the first place changes.
  p = poly(left).mul(poly(right)).mul(poly(right)).mul(poly([left.size - 3, 10]))
  if p.is_zero() { return }

  places = each(1, 3)
  step = whole(10).pow(-places)
  roots = Real.roots_big(p.coefficients, limit)
  for root in roots {
    for near in [root, root.neg(), root.add(step, limit), root.sub(step, limit)] {
      digits = signed_digits(near, places)
      text = "{digits}... (a root of {p})"
      match roots.filter(other => signed_digits(other, places) == digits) {
        [] => expect Real.parse(text, limit) fails Unreadable.no_such_root
        [only] => expect_read_as(text, only)
        else => expect Real.parse(text, limit) fails Unreadable.several_roots
      }
    }
  }
}

test "every place counts, and many places don't give a number larger bounds" {
  x = each(root_of(2), root_of(2).neg())
  long = Real.parse("{x.digits(6_000)}... (a root of x^2 - 2)", limit)
  expect long == x and long.bounds() == Real.parse("{x}", limit).bounds()
  expect Real.parse(
    "{x.digits(6_000, :up)}... (a root of x^2 - 2)",
    limit,
  ) fails Unreadable.no_such_root
}

test "two very close roots near 10^-300 don't hold up a text with other digits" {
  root_of_it = "... (a root of x^64 - 2{"0".repeat(600)}x^2 + 4{"0".repeat(300)}x - 2)"
  expect Real.parse("0.500000{root_of_it}", limit) fails Unreadable.no_such_root
  expect Real.parse("4811435601.283440{root_of_it}", limit).degree() == 64
  expect Real.parse("0.001000{root_of_it}", limit) fails Unreadable.no_such_root
}

// Two roots that share over 500 places, and are 10^-63 above a number of thousandths. Telling them
// apart, or from a complex pair, takes integers of 30,000 bits.
data Crowd { thousandths: i16, is_real: Bool }

// With u for the distance from there in thousandths, this is u^16 ± 2(10^60 u - 1)^2 (3u - 1). It
// has one more root just beside u = 1/3, and the rest are far away.
fn Crowd.polynomial(self) -> Polynomial<big.Integer> {
  u = poly([-Int(@thousandths), 1_000])
  near = u.times(int(10).pow(60)).sub(poly([1]))
  third = u.times(int(3)).sub(poly([1]))
  twice = poly([if @is_real { 2 } else { -2 }])
  helpers.product(List.filled(16, u)).add(helpers.product([twice, near, near, third]))
}

test "close roots cost nothing unless they have the written digits" (crowd: Crowd, step: Small) {
  // The digits are this many millionths from the crowd's own.
  offset = each(0, 333, -2_000) + step
  if offset == 0 { return }

  middle = Real.from_fraction(2 * (1_000 * Int(crowd.thousandths) + offset) + 1, 2_000_000)
  text = "{signed_digits(middle, 6)}... (a root of {crowd.polynomial()})"
  if offset == 333 {
    expect "{Algebraic<Capped>.parse(text, limit)}".starts_with("{middle.digits(6)}...")
  } else {
    expect Algebraic<Capped>.parse(text, limit) fails Unreadable.no_such_root
  }
}

fn refused_degree(text: Str) -> i128 {
  _ = Real.parse(text, limit) catch DegreeTooHigh(refusal) { return refusal.degree }
  panic("it wasn't refused")
}

test "a text's degree is reported as written, or as the largest that fits" {
  expect refused_degree("1.000000... (a root of x^1000000000000 - 2)") == 1_000_000_000_000
  expect refused_degree("1.0... (a root of x^{int(1).shl(64)} - 2)") == i128(1) << 64

  huge = int(10).pow(each(39, 1_000))
  expect refused_degree("1.0... (a root of x^{huge} - x^{huge.sub_int(1)})") == i128.max_value()
}

test "a root in any other form is malformed, whatever the limit" {
  text = each(
    "1.414213...",
    "1.414213... (a root of x^2 - 2",
    "1.414213... (a root of x^2 - 2) ",
    "1.414213... (a root of x^2 - 2))",
    "1.414213...(a root of x^2 - 2)",
    "1.414213.... (a root of x^2 - 2)",
    "1.414213… (a root of x^2 - 2)",
    "1.414213 (a root of x^2 - 2)",
    "1... (a root of x^2 - 2)",
    "1.... (a root of x^2 - 2)",
    ".7... (a root of 2x^2 - 1)",
    "01.4... (a root of x^2 - 2)",
    "+1.4... (a root of x^2 - 2)",
    "1.-4... (a root of x^2 - 2)",
    "3/2... (a root of 2x - 3)",
  )

  expect Real.parse(text, each(1, limit)) fails Unreadable.malformed
}

test "a polynomial that isn't written as one prints is malformed, whatever the limit" {
  huge = "9".repeat(50)
  polynomial = each(
    "-2 + x^2",
    "x^2 + x^2 - 4",
    "x^9 - x^10",
    "x^2 - 1 - 1",
    "x^{huge}8 - x^{huge}9",
    "x^{huge} - x^{huge}",
    "",
    "0",
    "x^2 + 0x - 2",
    "0x^3 + x^2 - 2",
    "x^2 - 0",
    "1x^2 - 2",
    "x^2 - 1x",
    "x^1 - 1",
    "x^2 - 2x^0",
    "x^02 - 2",
    "x^2 - 02",
    "x^2-2",
    "x^2  - 2",
    "x^2 + -2",
    "+x^2 - 2",
    "- x^2 + 2",
    "x^2 - ",
    "2*x - 3",
    "2 x - 3",
    "y^2 - 2",
    "x^ - 2",
    "x^-2 - 2",
    "x2 - 2",
    "2^2",
    "x - 3/2",
    "x^1000000000000 - two",
  )

  expect Real.parse(
    "1.414213... (a root of {polynomial})",
    each(1, limit),
  ) fails Unreadable.malformed
}

test "an unreadable text says why" {
  expect Unreadable.all.map(reason => "{reason}") == [
    "the text isn't in a form that a number prints as",
    "the polynomial has no root with that sign and those digits",
    "several roots have that sign and those digits, so more places are needed",
  ]
}

test "places are counted from the point, however many digits come before it" {
  tiny = root_of(2).add(root_of(3), limit).div(whole(10).pow(7), limit)
  expect_printed(whole(1_000_000).add(tiny, limit), "1000000.0000003")
  expect_printed(whole(1_000_000).sub(tiny, limit), "999999.9999996")
}

test "a repeated root at 0 is read, and its degree counts as written" {
  expect_read_as("0.0... (a root of x^3)", whole(0), 3)
  expect Real.parse("0.0... (a root of x^3)", 2) fails DegreeTooHigh { degree: 3, max_degree: 2 }
}
