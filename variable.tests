import ./helpers { Small, Terms, int, poly }
import ./polynomial { Polynomial }

test "scaling the roots moves each value to a multiple of its point" (
  terms: Terms,
  factor: Small,
  x: Small,
) {
  scaled = Polynomial.new(roots_scaled(poly(terms).coefficients, int(factor)))
  expect scaled.scaled_value(int(x), int(1)) == poly(terms).scaled_value(int(x), int(factor))
}

test "shifts scale the roots as a power of two does" (terms: Terms, bits: u8) {
  coefficients = terms.map(term => int(term))
  expect roots_scaled_by_bits(coefficients, bits) == roots_scaled(coefficients, int(1).shl(bits))
}
