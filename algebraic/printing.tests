import ../helpers { Basic, FewTerms, Small }

// Expects the number to print as a text that reads back, with either integer type.
fn expect_printed(x: Real, digits: Str) {
  text = "{x}"
  expect text == "{digits}... (a root of {x.polynomial})"
  expect_read_as(text, x, x.degree())

  basic = Algebraic<Basic>.parse(text, x.degree())
  expect basic == with_basic(x) and "{basic}" == text
}

test "a number prints as a fraction, or as digits and its polynomial" {
  expect "{Real.from_int(-3)} {Real.from_fraction(44, 14)}" == "-3 22/7"
  expect "{Real.roots([-2, 0, 1], limit)[1]}" == "1.414213... (a root of x^2 - 2)"
  tiny = Real.roots([-2, 0, 10.pow(14)], limit)[0]
  expect "{tiny}" == "-0.000000... (a root of 50000000000000x^2 - 1)"
}

test "a small number prints enough places to tell it from the others of its polynomial" {
  (sum, difference) = (root_of(3).add(root_of(2), limit), root_of(3).sub(root_of(2), limit))
  small = sum.div(whole(10).pow(7), limit)
  expect "{small}"
    == "0.0000003... (a root of 10000000000000000000000000000x^4 - 1000000000000000x^2 + 1)"
  expect_printed(small, "0.0000003")
  expect_printed(small.neg(), "-0.0000003")
  expect_printed(difference.div(whole(10).pow(7), limit), "0.0000000")
  expect_printed(sum.div(whole(10).pow(40), limit), "0.{"0".repeat(39)}3")
}

test "close roots print up to the first place where they differ" {
  roots = Real.roots([-2, 1_200, -180_000, 0, 0, 1], limit)
  expect roots.size == 3
  for i, digits in ["0.003333331", "0.003333334", "56.459939"] { expect_printed(roots[i], digits) }
  expect Real.parse(
    "0.003333... (a root of x^5 - 180000x^2 + 1200x - 2)",
    limit,
  ) fails Unreadable.several_roots

  (third, tiny) = (Real.from_fraction(1, 3), root_of(2).div(whole(10).pow(9), limit))
  expect "{third.add(tiny, limit)}"
    == "0.333333334... (a root of 4500000000000000000x^2 - 3000000000000000000x + 499999999999999991)"
  expect_printed(third.add(tiny, limit), "0.333333334")
  expect_printed(third.sub(tiny, limit), "0.333333331")
}

test "places are counted from the point, however many digits come before it" {
  tiny = root_of(2).add(root_of(3), limit).div(whole(10).pow(7), limit)
  expect_printed(whole(1_000_000).add(tiny, limit), "1000000.0000003")
  expect_printed(whole(1_000_000).sub(tiny, limit), "999999.9999996")
}

test "six places are enough if a close root has another sign or other digits" {
  expect "{root_of(2).div(whole(10).pow(7), limit)}"
    == "0.000000... (a root of 50000000000000x^2 - 1)"
  expect_printed(root_of(2).div(whole(10).pow(7), limit), "0.000000")

  (half, tiny) = (Real.from_fraction(1, 2), root_of(2).div(whole(10).pow(9), limit))
  expect_printed(half.add(tiny, limit), "0.500000")
  expect_printed(half.sub(tiny, limit), "0.499999")
}

test "a number is read back from what it prints, with either integer type" (a: Sample, b: Sample) {
  // A tiny number often has the same six places as another root of its polynomial.
  x = a.number().add(b.number(), limit).div(whole(each(1, 1_000_000)), limit)
  text = "{x}"
  expect_read_as(text, x, x.degree())
  expect Algebraic<Basic>.parse(text, limit) == with_basic(x)
}

// The rule for printing, tried a place at a time against all of a polynomial's roots.
fn fewest_digits(x: Real, roots: [Real]) -> Text {
  var places = 6
  while roots.count(root => signed_digits(root, places) == signed_digits(x, places)) > 1 {
    places += 1
  }

  signed_digits(x, places)
}

type Shrinking = Int where 0 <= it <= 24

test "each root prints the fewest places that no other has, however it was reached" (
  constant: Small,
  terms: FewTerms,
  sixths: Small,
  places: Shrinking,
) {
  // The roots gather around a point where the digits change, or one where they don't. With the
  // second factor, they're in pairs that are closer still.
  (center, scale) = (Real.from_fraction(sixths, 6), whole(10).pow(-places))
  factor = each(whole(1), whole(1).add(root_of(2).div(whole(3_000), limit), limit))
  for shape in Real.roots_big(helpers.irreducible(constant, terms, 0).coefficients, limit) {
    x = shape.mul(factor, limit).mul(scale, limit).add(center, limit)
    roots = Real.roots_big(x.coefficients(), limit)
    expected = "{fewest_digits(x, roots)}... (a root of {x.polynomial})"
    expect "{x}" == expected
    expect_read_as(expected, x, x.degree())
    for root in roots { expect ("{root}" == expected) == (root == x) }
  }
}

test "roots that share thousands of places print up to the first that differs" {
  (third, tiny) = (Real.from_fraction(1, 3), root_of(2).div(whole(10).pow(3_000), limit))
  expect_read_as("{third.add(tiny, limit)}", third.add(tiny, limit))
  expect "{third.add(tiny, limit)}".starts_with("0.{"3".repeat(2_999)}4...")
  expect "{tiny.sub(third, limit)}".starts_with("-0.{"3".repeat(2_999)}1...")
}

test "complex roots with the same digits add no places" {
  tiny = whole(2).root(each(3, 7), limit).div(whole(10).pow(20), limit)
  expect_printed(Real.from_fraction(1, 3).add(tiny, limit), "0.333333")
}
