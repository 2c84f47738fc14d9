import big { Integer }
import random
import ./chinese { first_word_prime }
import ./helpers { FewTerms, Metered, Small, int, irreducible, poly, product }
import ./residues { first_base_primes }
import ./square_free { square_free }

type Leading = Int where 1 <= it <= 12

// The resultant by its definition, as the determinant of Sylvester's matrix. Each argument lists
// the coefficients of a polynomial in y, which are themselves polynomials in x.
fn sylvester(a: [Polynomial<Integer>], b: [Polynomial<Integer>]) -> Polynomial<Integer> {
  size = a.size + b.size - 2
  rows = List.filled_by(b.size - 1, shift => shifted(a, shift, size))
    + List.filled_by(a.size - 1, shift => shifted(b, shift, size))
  determinant(rows).primitive()
}

fn shifted(entries: [Polynomial<Integer>], shift: Int, size: Int) -> List<Polynomial<Integer>> {
  List.filled(shift, poly([])) + entries + List.filled(size - shift - entries.size, poly([]))
}

fn determinant(rows: [List<Polynomial<Integer>>]) -> Polynomial<Integer> {
  if rows.is_empty() { return poly([1]) }

  var total = poly([])
  for i, row in rows {
    if row[0].is_zero() { continue }
    term = row[0].mul(determinant((rows[..i] + rows[i + 1..]).map(other => copy other[1..])))
    total = if i % 2 == 0 { total.add(term) } else { total.sub(term) }
  }

  total
}

fn constants(coefficients: [Int]) -> List<Polynomial<Integer>> { coefficients.map(c => poly([c])) }

fn choose(n: Int, k: Int) -> Int {
  if k == 0 { 1 } else { choose(n - 1, k - 1) * n / k }
}

test "a sum's polynomial is Sylvester's resultant" (
  a: FewTerms,
  b: FewTerms,
  s: Leading,
  t: Leading,
) {
  p: List<Int> = a + [s]
  q: List<Int> = b + [t]
  at_x_minus_y = List.filled_by(q.size, j => {
    poly(List.filled_by(q.size - j, i => q[i + j] * choose(i + j, j) * (-1).pow(j)))
  })

  expect of_sum(poly(p), poly(q)) == sylvester(constants(p), at_x_minus_y)
}

test "a product's polynomial is Sylvester's resultant" (
  a: FewTerms,
  b: FewTerms,
  s: Leading,
  t: Leading,
) {
  p: List<Int> = a + [s]
  q: List<Int> = b + [t]
  at_x_over_y = List.filled_by(q.size, i => poly(List.filled(i, 0) + [q[i]])).reversed()
  expect of_product(poly(p), poly(q)) == sylvester(constants(p), at_x_over_y)
}

expect of_negation(poly([-2, 5, 7, 1])) == poly([2, 5, -7, 1])
expect of_reciprocal(poly([-2, 5, 7, 1])) == poly([-1, -7, -5, 2])

test "a power's polynomial is Sylvester's resultant" (a: FewTerms, s: Leading) {
  p: List<Int> = a + [s]
  exponent = each(1..5)
  x_minus_power = [poly([0, 1])].list() + List.filled(exponent - 1, poly([])) + [poly([-1])]
  expect of_power(poly(p), u64(exponent)) == sylvester(constants(p), x_minus_power)
}

test "a value's polynomial is Sylvester's resultant" (
  a: FewTerms,
  b: FewTerms,
  s: Leading,
  t: Leading,
) {
  p: List<Int> = a + [s]
  q: List<Int> = b + [t]
  q_minus_x = [poly([q[0], -1])].list() + constants(q[1..])
  expect of_value(poly(p), Reduced.new(poly(q), poly(p))) == sylvester(constants(p), q_minus_x)
}

type Curve = List<FewTerms> where 2 <= it.size <= 4

test "a curve's polynomial is Sylvester's resultant" (constant: Small, a: FewTerms, curve: Curve) {
  p = irreducible(constant, a[1..], a[0])
  terms = curve.map(each => Term { number: 0, value: Reduced.new(poly(each), p) })
  if terms[terms.size - 1].value.is_zero() { return }

  by_power_of_x = List.filled_by(3, i => poly(curve.map(each => each.get(i) else 0)))
  eliminated = sylvester(p.coefficients.map(c => Polynomial.new([c])), by_power_of_x)
  expect of_equation([p], terms) == eliminated
}

expect of_root(poly([-2, 5, 7]), 3) == poly([-2, 0, 0, 5, 0, 0, 7])

// Polynomials whose roots are known

// A root, as a numerator and a denominator.
type Ratio = (Int, Denominator)
type Denominator = Int where it >= 1
type Ratios = List<Ratio> where 1 <= it.size <= 5

fn line(numerator: Integer, denominator: Integer) -> Polynomial<Integer> {
  Polynomial.new([numerator.neg(), denominator])
}

fn with_roots(roots: [Ratio]) -> Polynomial<Integer> {
  product(roots.map(((n, d)) => line(int(n), int(d))))
}

// Returns this many fractions, of which some are often equal.
fn draw_roots(count: Int, seed: u64) -> List<Ratio> {
  var rng = random.new(seed)
  List.filled_by(count, _ => (rng.below(19) - 9, 1 + rng.below(4)))
}

fn expect_roots_combine(left: [Ratio], right: [Ratio]) {
  p = with_roots(left)
  q = with_roots(right)
  var sums = poly([1]), products = poly([1])
  for (a, b) in left {
    for (c, d) in right {
      sums = sums.mul(line(int(a).mul_int(d).add(int(c).mul_int(b)), int(b).mul_int(d)))
      products = products.mul(line(int(a).mul_int(c), int(b).mul_int(d)))
    }
  }

  cubes = product(left.map(((n, d)) => line(int(n).pow(3), int(d).pow(3))))
  expect of_sum(p, q) == sums.primitive()
  expect of_product(p, q) == products.primitive()
  expect of_power(p, 3) == cubes.primitive()
  expect of_value(p, Reduced.new(poly([0, 0, 0, 1]), p)) == cubes.primitive()
}

test "a resultant's roots are those of its operands, combined" (left: Ratios, right: Ratios) {
  expect_roots_combine(left, right)
}

fn expect_values(roots: [Ratio], q: Polynomial<Integer>) {
  values = roots.map(((n, d)) => {
    line(q.scaled_value(int(n), int(d)), int(d).pow(max(q.degree(), 0)))
  })

  p = with_roots(roots)
  expect of_value(p, Reduced.new(q, p)) == product(values).primitive()
}

test "a value's polynomial is right at a high degree, however the leaps divide it" (
  seed: u64,
  terms: List<Int>,
) {
  expect_values(draw_roots(each(high_degree - 1, high_degree, 19, 20, 24, 25), seed), poly(terms))
}

test "a value's polynomial is right when a denominator rules out the first prime" {
  expect_values(draw_roots(high_degree, 1) + [(1, first_word_prime())], poly(List.filled(40, 1)))
}

// Expects the polynomial to have each ratio as a root, and no other.
fn expect_ratios(roots: [Ratio], upper: Polynomial<Integer>, lower: Polynomial<Integer>) {
  var ratios = List<Polynomial<Integer>>()
  for (n, d) in roots {
    above = upper.scaled_value(int(n), int(d)).mul(int(d).pow(max(lower.degree(), 0)))
    below = lower.scaled_value(int(n), int(d)).mul(int(d).pow(max(upper.degree(), 0)))
    if below.is_zero() { return }
    ratios.push(line(above, below))
  }

  p = with_roots(roots)
  expect square_free(of_ratio(p, Reduced.new(upper, p), Reduced.new(lower, p)))
    == square_free(product(ratios))
}

test "a ratio's polynomial is right when both parts are lines in one polynomial" (
  seed: u64,
  inner: List<Small>,
  a: Small,
  b: Small,
  c: Small,
  d: Small,
) {
  (roots, shared) = (draw_roots(each(1, 3, high_degree), seed), poly([1].list() + inner))
  upper = shared.times(int(each(0, a))).add(poly([b]))
  expect_ratios(roots, upper, shared.times(int(each(0, 7 * c))).add(poly([d])))
}

// These can be longer than the polynomial that they're reduced by.
type LongTerms = List<Small> where it.size <= 30
type LongWideTerms = List<Int> where it.size <= 30

test "any ratio's polynomial is right, on either side of the high degree" (
  seed: u64,
  upper: LongWideTerms,
  lower: LongTerms,
) {
  roots = draw_roots(each(high_degree - 1, high_degree, 24), seed)
  expect_ratios(roots, poly(upper), poly([5].list() + lower))
}

test "a ratio's polynomial is right when its lower one is 0 modulo the first prime" {
  lower = poly([first_word_prime() - 1, 1])
  expect_ratios(draw_roots(high_degree, 1) + [(1, 1)], poly([1, 0, 1]), lower)
}

test "a resultant is right when its degree or a denominator rules out the first primes" {
  (first, second, third, fourth) = first_base_primes()
  expect_roots_combine([(1, first * second), (-2, fourth)], [(3, third), (5, 1)])

  expect 17 * 16 > fourth
  expect_roots_combine(List.filled(17, (2, 3)), List.filled(16, (-1, 5)))
}

type FewRatios = List<Ratio> where 1 <= it.size <= 3

test "an equation's resultant is the product of the related equations" (
  constants: FewRatios,
  slopes: FewRatios,
  tops: FewRatios,
) {
  minimals = [constants, slopes, tops].map(roots => with_roots(roots).primitive())

  // The equation is (w^2 + 1)y^3 + uy^2 + vy + u, whose top is never 0.
  terms = [(0, poly([0, 1])), (1, poly([0, 1])), (0, poly([0, 1])), (2, poly([1, 0, 1]))].map(
    ((number, p)) => Term { number, value: Reduced.new(p, minimals[number]) }
  )

  var expected = poly([1])
  for (u, a) in constants {
    for (v, b) in slopes {
      for (w, c) in tops {
        square = int(c).pow(2)
        (whole_u, whole_v) = (square.mul_int(u).mul_int(b), square.mul_int(v).mul_int(a))
        top = int(w).pow(2).add(square).mul_int(a).mul_int(b)
        expected = expected.mul(Polynomial.new([whole_u, whole_v, whole_u, top]))
      }
    }
  }

  expect of_equation(minimals, terms) == expected.primitive()
}

test "an equation's resultant is right when its top rules out the first primes" {
  (first, second, third, _) = first_base_primes()
  p = poly([-2, 0, second])
  terms =
    [poly([0, 1]), poly([first * third])].map(q => Term { number: 0, value: Reduced.new(q, p) })
  expect of_equation([p], terms) == poly([-2, 0, second * (first * third).pow(2)])
}

test "an equation's resultant is right when its degree rules out the first primes" {
  expect 2 * 140 > first_base_primes().3

  // The equation is √2 + y + y^2 + … + y^140.
  (p, tail) = (poly([-2, 0, 1]), poly([0].list() + List.filled(140, 1)))
  written = [poly([0, 1])].list() + List.filled(140, poly([1]))
  terms = written.map(q => Term { number: 0, value: Reduced.new(q, p) })
  expect of_equation([p], terms) == tail.mul(tail).sub(poly([2]))
}

// The size of the work

type Degree = Int where 1 <= it <= 12
type Bits = Int where 1 <= it <= 60

// A polynomial whose coefficients have at most this many bits.
data Operand { degree: Degree, bits: Bits, is_sparse: Bool, seed: u64 }

fn Operand.polynomial(self) -> Polynomial<Metered> {
  var rng = random.new(@seed)
  Polynomial.from_ints(List.filled_by(@degree + 1, i => {
    size = if @is_sparse and 0 < i < @degree { 0 } else { 1 + rng.below((1 << @bits) - 1) }
    if rng.below(2) == 0 { size } else { -size }
  }))
}

// Sylvester's determinant is about as long as one entry from each of its rows put together. This is
// what a row of the operand's coefficients adds, with some room for carries.
fn Operand.row_bits(self) -> Int { @bits + @degree + 8 }

test "a resultant needs no integer much longer than a determinant would" (a: Operand, b: Operand) {
  (p, q) = (a.polynomial(), b.polynomial())
  determinant_bits = b.degree * a.row_bits() + a.degree * b.row_bits()
  for eliminated in [of_sum(p, q), of_product(p, q), of_power(p, u64(b.degree))] {
    for coefficient in eliminated.coefficients { expect coefficient.widest <= 4 * determinant_bits }
  }
}

test "a long polynomial's value needs no integer much longer than a determinant would" (
  a: Operand,
) {
  (p, q) = (a.polynomial(), Polynomial<Metered>.from_ints(List.filled(41, 1)))
  determinant_bits = 40 * a.row_bits() + a.degree * 8
  for coefficient in of_value(p, Reduced.new(q, p)).coefficients {
    expect coefficient.widest <= 4 * determinant_bits
  }
}
