import big { Integer }
import random
import ../helpers { Small, Terms, int, irreducible, poly, product }

data Piece { constant: Small, terms: Terms, leading: Small }
type Pieces = List<Piece> where it.size <= 5

fn expect_factors(p: Polynomial<Integer>, expected: [Polynomial<Integer>]) {
  found = irreducible_factors(p).map(factor => "{factor}")
  expect found.sorted() == Set.of(expected.map(factor => "{factor}")).keys().sorted()
}

// Returns the polynomial whose roots are ±√a ± √b ± …. For different primes it's irreducible, and
// yet has no factor of degree above 2 modulo any prime.
fn swinnerton_dyer(primes: [Int]) -> Polynomial<Integer> {
  x = poly([0, 1])
  var p = copy x
  for prime in primes {
    // By Horner's rule, p(x + √prime) is plain + √prime * surd.
    var plain = poly([]), surd = poly([])
    for coefficient in reverse p.coefficients {
      next = plain.mul(x).add(surd.times(int(prime))).add(Polynomial.new([coefficient]))
      surd = surd.mul(x).add(plain)
      plain = next
    }

    p = plain.mul(plain).sub(surd.mul(surd).times(int(prime)))
  }

  p
}

expect irreducible_factors(poly([-7])).is_empty()

test "a product of irreducible polynomials is taken apart again" (pieces: Pieces) {
  factors = pieces.map(piece => irreducible(piece.constant, piece.terms, piece.leading))
  expect_factors(product(factors).times(int(-6)), factors)
}

test "factors with large coefficients are found" (a: Int, b: Int) {
  if a == 0 { return }
  factors = [poly([b, a]).primitive(), poly([2, Int.min_value(), 0, Int.max_value()]), poly([0, 1])]
  expect_factors(product(factors), factors)
}

test "x^n - 1 has a factor for each divisor of n" {
  n = each(1, 2, 12, 17, 30, 48, 105)
  p = poly([-1].list() + List.filled(n - 1, 0) + [1])
  factors = irreducible_factors(p)
  expect product(factors) == p
  expect factors.size == List.filled_by(n, i => i + 1).count(divisor => n % divisor == 0)
}

test "polynomials that split finely modulo every prime are kept whole" {
  expect_factors(swinnerton_dyer([2, 3, 5, 7, 11]), [swinnerton_dyer([2, 3, 5, 7, 11])])

  factors = [swinnerton_dyer([2, 3, 5, 7]), swinnerton_dyer([2, 3, 11]), swinnerton_dyer([5, 7])]
  expect_factors(product(factors), factors)
}

test "clues that are too coarse at first are read again more finely" {
  factors = [swinnerton_dyer([2, 3, 5]), swinnerton_dyer([3, 7])]
  p = product(factors)
  found = recombine(p, split(p), first_clue_bits: 1)
  expect found.size == 2 and factors.all(factor => found.has(factor))
}

// High degrees

// Returns 1 + x + … + x^(prime - 1), which is irreducible.
fn cyclotomic(prime: Int) -> Polynomial<Integer> { poly(List.filled(prime, 1)) }

test "a polynomial of high degree is taken apart, however few modular factors it has" {
  // The powers of 3 reach every unit modulo these primes, so each factor stays whole modulo 3.
  primes = each<List<Int>>([5, 43], [29, 31], [7, 101], [127, 137], [17, 19, 53], [5, 7, 29, 43])
  factors = primes.map(cyclotomic)
  expect split(product(factors)).factors.size == primes.size
  expect_factors(product(factors), factors)
}

test "a polynomial of high degree is kept whole if only its modular factors divide it" {
  // These split modulo each of 3, 5 and 7.
  (prime, modular_count) = each((59, 2), (109, 4), (131, 2))
  expect split(cyclotomic(prime)).factors.size == modular_count
  expect_factors(cyclotomic(prime), [cyclotomic(prime)])
}

test "dense factors of high degree are found" {
  degrees = each<List<Int>>([1, 44], [21, 22], [2, 30, 33], [9, 10, 11, 12, 13], [48])
  var rng = random.new(each<u64>(1, 2))
  factors = degrees.map(degree => {
    irreducible(
      rng.below(9),
      List.filled_by(degree - 1, _ => Small(rng.below(19) - 9)),
      rng.below(9),
    )
  })

  expect_factors(product(factors), factors)
}

// The lattice

// Which true factor each modular factor belongs to.
type Owner = Int where 0 <= it <= 2
type Owners = List<Owner> where 2 <= it.size <= 12

// Gives the lattice the worst clues that it has to accept. Each only ties one modular factor to the
// first that has the same owner, and has the largest error, so true vectors get as long as they
// can.
fn expect_owners_found(owners: [Owner]) {
  members = List.filled_by(owners.size, member => member)
  groups = Set.of(owners).map(owner => members.filter(member => owners[member] == owner))
  var subsets = Subsets<Integer>.new(owners.size), rng = random.new(1)
  for group in groups {
    for member in group[1..] {
      var clue = List.filled(owners.size, 0)
      for other in groups { clue[other[0]] = owners.size + 1 }
      clue[member] = rng.below(1 << 60)
      clue[group[0]] -= clue[member]
      subsets.apply(clue.map(int), int(1 << 60))
    }
  }

  expect subsets.groups() == groups
}

test "no true factor is lost when every clue has the largest error" (owners: Owners) {
  expect_owners_found(owners)
}

test "a true factor with many members outlasts the errors of many clues" {
  expect_owners_found(List.filled(each(3, 8, 24), Owner(0)) + each<List<Owner>>([], [1], [1, 1, 2]))
}
