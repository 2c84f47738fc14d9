import ./helpers { Terms, int, poly }

test "a division can be multiplied back" (dividend: Terms, lower_terms: Terms) {
  ring = Modular { modulus: int(each(7, 36)) }
  divisor = poly(lower_terms + [1])
  (quotient, remainder) = ring.div_rem(poly(dividend), divisor)
  expect remainder.degree() < divisor.degree()
  expect ring.reduce(quotient.mul(divisor).add(remainder)) == ring.reduce(poly(dividend))
}

test "what shares no factor with a divisor has an inverse" (terms: Terms, lower_terms: Terms) {
  field = Modular { modulus: int(7) }
  divisor = field.reduce(poly(lower_terms + [3, 1]))
  p = poly(terms)
  common = field.gcd(divisor, p)
  expect field.rem(p, common).is_zero() and field.rem(divisor, common).is_zero()
  if common.degree() == 0 {
    expect field.rem(field.inverse(p, divisor).mul(p), divisor) == poly([1])
  }
}
