import ../helpers { Terms, int, poly, product }
import ./split { split }

test "lifted factors multiply back modulo the prime's power" (terms: Terms) {
  p = poly(terms + [6]).square_free()
  if p.degree() == 0 { return }

  (splitting, exponent) = (split(p), each(1, 2, 3, 16, 77))
  lifted = splitting.factors.map(factor => lift(p, factor, splitting.prime, exponent))
  field = Modular { modulus: int(splitting.prime) }
  ring = Modular { modulus: field.modulus.pow(exponent) }
  expect lifted.map(factor => field.reduce(factor)) == splitting.factors
  expect ring.reduce(product(lifted).times(p.leading())) == ring.reduce(p)
}
