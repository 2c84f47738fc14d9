import big { Integer }
import ../helpers { Small, Terms, int, irreducible, poly, product }

data Piece { constant: Small, terms: Terms, leading: Small }
type Pieces = List<Piece> where it.size <= 5

fn expect_factors(p: Polynomial<Integer>, expected: [Polynomial<Integer>]) {
  found = irreducible_factors(p).map(factor => "{factor}")
  expect found.sorted() == Set.of(expected.map(factor => "{factor}")).keys().sorted()
}

// Returns the polynomial whose roots are ±√a ± √b ± …. For different primes it's irreducible, and
// yet has no factor of degree above 2 modulo any prime.
fn swinnerton_dyer(primes: [Int]) -> Polynomial<Integer> {
  x = poly([0, 1])
  var p = copy x
  for prime in primes {
    // By Horner's rule, p(x + √prime) is plain + √prime * surd.
    var plain = poly([]), surd = poly([])
    for coefficient in reverse p.coefficients {
      next = plain.mul(x).add(surd.times(int(prime))).add(Polynomial.new([coefficient]))
      surd = surd.mul(x).add(plain)
      plain = next
    }

    p = plain.mul(plain).sub(surd.mul(surd).times(int(prime)))
  }

  p
}

expect irreducible_factors(poly([-7])).is_empty()

test "a product of irreducible polynomials is taken apart again" (pieces: Pieces) {
  factors = pieces.map(piece => irreducible(piece.constant, piece.terms, piece.leading))
  expect_factors(product(factors).times(int(-6)), factors)
}

test "factors with large coefficients are found" (a: Int, b: Int) {
  if a == 0 { return }
  factors = [poly([b, a]).primitive(), poly([2, Int.min_value(), 0, Int.max_value()]), poly([0, 1])]
  expect_factors(product(factors), factors)
}

test "x^n - 1 has a factor for each divisor of n" {
  n = each(1, 2, 12, 17, 30, 48, 105)
  p = poly([-1].list() + List.filled(n - 1, 0) + [1])
  factors = irreducible_factors(p)
  expect product(factors) == p
  expect factors.size == List.filled_by(n, i => i + 1).count(divisor => n % divisor == 0)
}

test "polynomials that split finely modulo every prime are kept whole" {
  expect_factors(swinnerton_dyer([2, 3, 5, 7, 11]), [swinnerton_dyer([2, 3, 5, 7, 11])])

  factors = [swinnerton_dyer([2, 3, 5, 7]), swinnerton_dyer([2, 3, 11]), swinnerton_dyer([5, 7])]
  expect_factors(product(factors), factors)
}

test "clues that are too coarse at first are read again more finely" {
  factors = [swinnerton_dyer([2, 3, 5]), swinnerton_dyer([3, 7])]
  p = product(factors)
  found = recombine(p, split(p), first_clue_bits: 1)
  expect found.size == 2 and factors.all(factor => found.has(factor))
}
