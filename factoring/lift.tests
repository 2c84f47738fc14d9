import ../helpers { Terms, int, poly, product }
import ../square_free { square_free }
import ./split { split }

test "lifted factors multiply back modulo the prime's power" (terms: Terms) {
  p = square_free(poly(terms + [6]))
  if p.degree() == 0 { return }

  (splitting, exponent) = (split(p), each(1, 2, 3, 16, 77))
  lifted = splitting.factors.map(factor => lift(p, factor, splitting.prime, exponent))
  field = Modular { modulus: int(splitting.prime) }
  ring = Modular { modulus: field.modulus.pow(exponent) }
  expect lifted.map(factor => field.reduce(factor)) == splitting.factors
  expect ring.reduce(product(lifted).times(p.leading())) == ring.reduce(p)
}
