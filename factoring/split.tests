import big { Integer }
import ../helpers { Terms, int, poly, product }
import ../square_free { square_free }

// Tries every monic divisor of up to half the degree.
fn has_factor(p: Polynomial<Integer>, prime: Int) -> Bool {
  field = Modular { modulus: Word { value: prime } }
  words = Polynomial<Word>.from_ints(p.coefficients.filter_map(c => c.to_int()))
  for degree in 1..=p.degree() / 2 {
    for code in 0..prime.pow(degree) {
      divisor = List.filled_by(degree, i => code / prime.pow(i) % prime) + [1]
      if field.rem(words, Polynomial.from_ints(divisor)).is_zero() { return true }
    }
  }

  false
}

test "the factors multiply back, and have none of their own" (terms: Terms) {
  p = square_free(poly(terms + [6]))
  if p.degree() == 0 { return }

  splitting = split(p)
  field = Modular { modulus: int(splitting.prime) }
  expect field.reduce(product(splitting.factors).times(p.leading())) == field.reduce(p)
  expect splitting.factors.all(factor => not has_factor(factor, splitting.prime))
}

test "a prime is skipped if it divides the leading coefficient or makes two roots meet" {
  // 3 divides the leading coefficient, and the roots 0 and 35/3 meet modulo 5 and 7.
  expect split(poly([0, -35, 3])).prime == 11
}

test "x^4 - 10x^2 + 1 splits modulo every prime, though it has no factors" {
  expect split(poly([1, 0, -10, 0, 1])).factors.size == 2
}
