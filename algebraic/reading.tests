import ../helpers { Capped, Small, Terms, int, poly }

test "an integer or a fraction is read, in lowest terms or not" {
  expect Real.parse("-3", 1) == whole(-3) and Real.parse("0", 1) == whole(0)
  expect Real.parse("22/7", 1) == Real.from_fraction(22, 7)
  expect Real.parse("-6/4", 1).to_fraction() == (int(-3), int(2))
  expect Real.parse("0/5", 1) == whole(0) and Real.parse("5/1", 1) == whole(5)
}

test "a denominator of 0 is a division by zero" {
  expect Real.parse(each("1/0", "0/0", "-7/0"), 1) fails Undefined.division_by_zero
}

test "a fraction's integers can be of any size" (a: big.Integer, b: big.Integer) {
  (numerator, denominator) = (a.pow(3), b.abs().add_int(1))
  expect Real.parse("{numerator}/{denominator}", 1)
    == Real.from_fraction_big(numerator, denominator)
}

test "a sign and digits choose one of a polynomial's roots" {
  expect_read_as("1.414213... (a root of x^2 - 2)", root_of(2))
  expect_read_as("-1.4... (a root of x^2 - 2)", root_of(2).neg())
  expect_read_as("3.146264... (a root of x^4 - 10x^2 + 1)", root_of(2).add(root_of(3), limit))
  expect_read_as("0.317837... (a root of x^4 - 10x^2 + 1)", root_of(3).sub(root_of(2), limit))
}

test "a root that's read is exact, whatever its size" {
  text = "-0.227023... (a root of 5x^3 + 9x^2 + 15x + 3)"
  expect "{Real.parse(text, limit)}" == text
  expect Real.parse(text, limit).digits(20) == "-0.22702358087138125808"
  expect_read_as(
    "141421356237309504880.168872... (a root of x^2 - 20000000000000000000000000000000000000000)",
    whole(10).pow(20).mul(root_of(2), limit),
  )
}

test "the polynomial needn't be the number's own, and its degree counts as written" {
  text = "1.41... (a root of -2x^5 + 8x^3 - 8x)"
  expect_read_as(text, root_of(2), 5)
  expect "{Real.parse(text, 5)}" == "1.414213... (a root of x^2 - 2)"
  expect Real.parse(text, 4) fails DegreeTooHigh { degree: 5, max_degree: 4 }
  expect_read_as("1.50... (a root of 2x^3 - 3x^2 - 4x + 6)", Real.from_fraction(3, 2))
}

test "a repeated root at 0 is read, and its degree counts as written" {
  expect_read_as("0.0... (a root of x^3)", whole(0), 3)
  expect Real.parse("0.0... (a root of x^3)", 2) fails DegreeTooHigh { degree: 3, max_degree: 2 }
}

test "digits that no root has name no number" {
  text = each(
    "1.414214... (a root of x^2 - 2)",
    "-1.414214... (a root of x^2 - 2)",
    "-1.259921... (a root of x^3 - 2)",
    "1.0... (a root of x^2 + 1)",
    "1.49... (a root of 2x - 3)",
    "-1.49... (a root of 2x + 3)",
    "1.0... (a root of 1)",
  )

  expect Real.parse(text, limit) fails Unreadable.no_such_root
}

test "the sign counts when every digit is 0" {
  tiny = root_of(2).div(whole(10).pow(7), limit)
  expect_read_as("0.000000... (a root of 50000000000000x^2 - 1)", tiny)
  expect_read_as("-0.000000... (a root of 50000000000000x^2 - 1)", tiny.neg())

  expect_read_as("0.0... (a root of 100x^2 + x)", whole(0))
  expect_read_as("-0.0... (a root of 100x^2 + x)", Real.from_fraction(-1, 100))
  expect Real.parse("-0.0... (a root of x)", limit) fails Unreadable.no_such_root
}

test "digits that two roots share name neither, until there are enough places" {
  (third, tiny) = (Real.from_fraction(1, 3), root_of(2).div(whole(10).pow(9), limit))
  x = each(third, third.neg(), Real.from_fraction(-1, 10_000_000))
    .add(each(tiny, tiny.neg()), limit)
  root_of_it = "... (a root of {x.polynomial})"
  expect Real.parse("{signed_digits(x, 6)}{root_of_it}", limit) fails Unreadable.several_roots
  expect_read_as("{signed_digits(x, 9)}{root_of_it}", x)

  // The roots can be of different factors. These are √2 and 7/5.
  expect Real.parse(
    "1.4... (a root of 5x^3 - 7x^2 - 10x + 14)",
    limit,
  ) fails Unreadable.several_roots
  expect_read_as("1.41... (a root of 5x^3 - 7x^2 - 10x + 14)", root_of(2))
  expect_read_as("1.40... (a root of 5x^3 - 7x^2 - 10x + 14)", Real.from_fraction(7, 5))
}

test "a text names a root just when no other has its sign and digits" (left: Terms, right: Short) {
  // The last factor puts a root exactly where the first place changes.
  p = poly(left).mul(poly(right)).mul(poly(right)).mul(poly([left.size - 3, 10]))
  if p.is_zero() { return }

  places = each(1, 3)
  step = whole(10).pow(-places)
  roots = Real.roots_big(p.coefficients, limit)
  for root in roots {
    for near in [root, root.neg(), root.add(step, limit), root.sub(step, limit)] {
      digits = signed_digits(near, places)
      text = "{digits}... (a root of {p})"
      match roots.filter(other => signed_digits(other, places) == digits) {
        [] => expect Real.parse(text, limit) fails Unreadable.no_such_root
        [only] => expect_read_as(text, only)
        else => expect Real.parse(text, limit) fails Unreadable.several_roots
      }
    }
  }
}

test "every place counts, and many places don't give a number larger bounds" {
  x = each(root_of(2), root_of(2).neg())
  long = Real.parse("{x.digits(6_000)}... (a root of x^2 - 2)", limit)
  expect long == x and long.bounds() == Real.parse("{x}", limit).bounds()
  expect Real.parse(
    "{x.digits(6_000, :up)}... (a root of x^2 - 2)",
    limit,
  ) fails Unreadable.no_such_root
}

test "two very close roots near 10^-300 don't hold up a text with other digits" {
  root_of_it = "... (a root of x^64 - 2{"0".repeat(600)}x^2 + 4{"0".repeat(300)}x - 2)"
  expect Real.parse("0.500000{root_of_it}", limit) fails Unreadable.no_such_root
  expect Real.parse("4811435601.283440{root_of_it}", limit).degree() == 64
  expect Real.parse("0.001000{root_of_it}", limit) fails Unreadable.no_such_root
}

// Two roots that share over 500 places, and are 10^-63 above a number of thousandths. Telling them
// apart, or from a complex pair, takes integers of 30,000 bits.
data Crowd { thousandths: i16, is_real: Bool }

// With u for the distance from there in thousandths, this is u^16 ± 2(10^60 u - 1)^2 (3u - 1). It
// has one more root just beside u = 1/3, and the rest are far away.
fn Crowd.polynomial(self) -> Polynomial<big.Integer> {
  u = poly([-Int(@thousandths), 1_000])
  near = u.times(int(10).pow(60)).sub(poly([1]))
  third = u.times(int(3)).sub(poly([1]))
  twice = poly([if @is_real { 2 } else { -2 }])
  helpers.product(List.filled(16, u)).add(helpers.product([twice, near, near, third]))
}

test "close roots cost nothing unless they have the written digits" (crowd: Crowd, step: Small) {
  // The digits are this many millionths from the crowd's own.
  offset = each(0, 333, -2_000) + step
  if offset == 0 { return }

  middle = Real.from_fraction(2 * (1_000 * Int(crowd.thousandths) + offset) + 1, 2_000_000)
  text = "{signed_digits(middle, 6)}... (a root of {crowd.polynomial()})"
  if offset == 333 {
    expect "{Algebraic<Capped>.parse(text, limit)}".starts_with("{middle.digits(6)}...")
  } else {
    expect Algebraic<Capped>.parse(text, limit) fails Unreadable.no_such_root
  }
}

// Text that's above the limit or malformed

fn refused_degree(text: Str) -> i128 {
  _ = Real.parse(text, limit) catch DegreeTooHigh(refusal) { return refusal.degree }
  panic("it wasn't refused")
}

test "a text's degree is reported as written, or as the largest that fits" {
  expect refused_degree("1.000000... (a root of x^1000000000000 - 2)") == 1_000_000_000_000
  expect refused_degree("1.0... (a root of x^{int(1).shl(64)} - 2)") == i128(1) << 64

  huge = int(10).pow(each(39, 1_000))
  expect refused_degree("1.0... (a root of x^{huge} - x^{huge.sub_int(1)})") == i128.max_value()
}

test "an integer or a fraction in any other form is malformed" {
  text = each(
    "",
    "1.5",
    "3/-4",
    "22 / 7",
    "-",
    "--3",
    "+3",
    "- 3",
    " 3",
    "3 ",
    "3\n",
    "3/",
    "/3",
    "3/+4",
    "1/2/3",
    "1/0 ",
    "007",
    "-0",
    "-0/5",
    "1/02",
    "1/00",
    "1e3",
    "1_000",
    "1,000",
    "0x10",
    "−3",
    "٣",
    "x",
  )

  expect Real.parse(text, each(1, limit)) fails Unreadable.malformed
}

test "a root in any other form is malformed, whatever the limit" {
  text = each(
    "1.414213...",
    "1.414213... (a root of x^2 - 2",
    "1.414213... (a root of x^2 - 2) ",
    "1.414213... (a root of x^2 - 2))",
    "1.414213...(a root of x^2 - 2)",
    "1.414213.... (a root of x^2 - 2)",
    "1.414213… (a root of x^2 - 2)",
    "1.414213 (a root of x^2 - 2)",
    "1... (a root of x^2 - 2)",
    "1.... (a root of x^2 - 2)",
    ".7... (a root of 2x^2 - 1)",
    "01.4... (a root of x^2 - 2)",
    "+1.4... (a root of x^2 - 2)",
    "1.-4... (a root of x^2 - 2)",
    "3/2... (a root of 2x - 3)",
  )

  expect Real.parse(text, each(1, limit)) fails Unreadable.malformed
}

test "a polynomial that isn't written as one prints is malformed, whatever the limit" {
  huge = "9".repeat(50)
  polynomial = each(
    "-2 + x^2",
    "x^2 + x^2 - 4",
    "x^9 - x^10",
    "x^2 - 1 - 1",
    "x^{huge}8 - x^{huge}9",
    "x^{huge} - x^{huge}",
    "",
    "0",
    "x^2 + 0x - 2",
    "0x^3 + x^2 - 2",
    "x^2 - 0",
    "1x^2 - 2",
    "x^2 - 1x",
    "x^1 - 1",
    "x^2 - 2x^0",
    "x^02 - 2",
    "x^2 - 02",
    "x^2-2",
    "x^2  - 2",
    "x^2 + -2",
    "+x^2 - 2",
    "- x^2 + 2",
    "x^2 - ",
    "2*x - 3",
    "2 x - 3",
    "y^2 - 2",
    "x^ - 2",
    "x^-2 - 2",
    "x2 - 2",
    "2^2",
    "x - 3/2",
    "x^1000000000000 - two",
  )

  expect Real.parse(
    "1.414213... (a root of {polynomial})",
    each(1, limit),
  ) fails Unreadable.malformed
}

test "an unreadable text says why" {
  expect Unreadable.all.map(reason => "{reason}") == [
    "the text isn't in a form that a number prints as",
    "the polynomial has no root with that sign and those digits",
    "several roots have that sign and those digits, so more places are needed",
  ]
}
