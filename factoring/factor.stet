// Factors a polynomial over the integers, by van Hoeij's method.
//
// Each true factor is the product of some of the factors modulo a prime. Trying every subset would
// take exponential time on something as ordinary as a sum of square roots, so a lattice finds the
// subsets instead.

import ../integral { Integral, centered_mod, dot, power, power_of_two }
import ../modular { Modular }
import ../polynomial { Polynomial }
import ../square_free { square_free }
import ./lattice { keep_short }
import ./lift { lift }
import ./split { Splitting, split }

// Returns each irreducible factor once, in its primitive form. A constant has none.
pub fn irreducible_factors<I: Integral>(polynomial: Polynomial<I>) -> List<Polynomial<I>> {
  require not polynomial.is_zero()
  claim every factor in result { factor.degree() <= polynomial.degree() }

  simple = square_free(polynomial)
  if simple.degree() == 0 { return [] }
  if simple.degree() == 1 { return [simple] }

  splitting = split(simple)
  if splitting.factors.size == 1 { return [simple] }
  recombine(simple, splitting, first_clue_bits: 32 + splitting.factors.size)
}

// If g is a true factor of f, then f * g' / g has small coefficients. It's also the sum of the same
// expression for each modular factor of g, and those look random. So each coefficient is a clue to
// which modular factors belong together. If the clues run out, it reads more bits of each.
fn recombine<I: Integral>(
  polynomial: Polynomial<I>,
  splitting: Splitting<I>,
  first_clue_bits: Int,
) -> List<Polynomial<I>> {
  require not polynomial.is_zero()
  claim every factor in result { factor.degree() <= polynomial.degree() }

  degree = polynomial.degree()
  small_bits = polynomial.norm().mul(I.from_int(degree)).bit_length()
  var subsets = Subsets<I>.new(splitting.factors.size), clue_bits = first_clue_bits
  loop {
    // By Mignotte's bound, `degree` more bits are enough to read off a true factor.
    exponent = exponent_above<I>(splitting.prime, small_bits + max(degree, clue_bits))
    ring = Modular { modulus: power(I.from_int(splitting.prime), u64(exponent)) }
    lifted = splitting.factors.map(factor => lift(polynomial, factor, splitting.prime, exponent))
    terms = lifted.map(factor => ring.reduce(ring.div(polynomial, factor).mul(factor.derivative())))

    for i in reverse 0..degree {
      clue = terms.map(term => term.coefficient(i).shl(clue_bits).floor_div(ring.modulus))
      subsets.apply(clue, power_of_two(clue_bits))
      groups = subsets.groups() else continue
      if assemble(polynomial, groups, lifted, ring) is some(factors) { return factors }
    }

    clue_bits *= 2
  }
}

// Returns the first exponent that takes the prime to 2^bits or more.
fn exponent_above<I: Integral>(prime: Int, bits: Int) -> Int {
  var exponent = 0, reached = I.from_int(1)
  while reached.bit_length() <= bits {
    reached = reached.mul(I.from_int(prime))
    exponent += 1
  }

  exponent
}

// Multiplies out each group of modular factors. Returns none unless they all give true factors.
fn assemble<I: Integral>(
  polynomial: Polynomial<I>,
  groups: [List<Int>],
  lifted: [Polynomial<I>],
  ring: Modular<I>,
) -> List<Polynomial<I>>? {
  require not polynomial.is_zero()
  claim if result is some(factors) {
    every factor in factors { factor.degree() <= polynomial.degree() }
  }

  var factors = List<Polynomial<I>>()
  for group in groups {
    var product = Polynomial.new([polynomial.leading()])
    for member in group { product = ring.reduce(product.mul(lifted[member])) }
    factor =
      Polynomial.new(product.coefficients.map(c => centered_mod(c, ring.modulus))).primitive()
    if polynomial.exact_div(factor) is none { return none }
    factors.push(factor)
  }

  factors
}

// A lattice that always has a short vector for each true factor. That vector starts with an entry
// for each modular factor, which is `factor_count` if it belongs and 0 if not. Then it has the sum
// of its members' values for each clue, which is only the error from rounding them.
type Subsets<I: Integral> { factor_count: Int, clue_count: Int, basis: List<List<I>> }

fn Subsets.new(factor_count: Int) -> Subsets<I> {
  basis = List.filled_by(factor_count, row => {
    List.filled_by(factor_count, column => I.from_int(if row == column { factor_count } else { 0 }))
  })

  Subsets { factor_count, clue_count: 0, basis }
}

// Uses a value for each modular factor, such that the values of a true factor's members add up to
// within factor_count + 1 of a multiple of the modulus.
fn Subsets.apply(edit self, clue: [I], modulus: I) {
  weight = I.from_int(@factor_count)
  sums = @basis.map(vector => centered_mod(dot(clue, vector).floor_div(weight), modulus))

  // No entry of a true factor's vector is above factor_count + 1, which bounds its squared length.
  bound = power(I.from_int(@factor_count + 1), 2).mul(I.from_int(@factor_count + @clue_count + 1))

  // A clue that leaves every vector short would rule nothing out.
  if sums.all(sum => sum.mul(sum).compare(bound) <= 0) { return }

  var extended: List<List<I>> = [
    List.filled(@factor_count + @clue_count, I.from_int(0)) + [modulus],
  ]
  for i, vector in @basis { extended.push(vector + [sums[i]]) }
  @basis = keep_short(extended, bound)
  @clue_count += 1
}

// Groups the modular factors that no vector tells apart, which must be in the same true factor.
// Returns none if there are too many groups for each to be a true factor.
fn Subsets.groups(self) -> List<List<Int>>? {
  var groups = List<List<Int>>()
  for member in 0..@factor_count {
    if groups.find_where(group => @always_together(group[0], member)) is some(at) {
      groups[at].push(member)
    } else {
      groups.push([member])
    }
  }

  if groups.size > @basis.size { none } else { groups }
}

fn Subsets.always_together(self, a: Int, b: Int) -> Bool {
  @basis.all(vector => vector[a].compare(vector[b]) == 0)
}
