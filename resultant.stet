// Builds a polynomial for the result of an operation, by eliminating its operands.
//
// Each is a resultant, up to a constant factor. They're worked out from the sums of their roots'
// powers (Bostan, Flajolet, Salvy and Schost), which takes about degree^2 multiplications and no
// determinant of polynomials.
//
// Those sums are fractions, which can be far longer than the resultant's coefficients, so they're
// kept as residues that are just long enough for those. At a high degree, a value or a ratio is
// worked out modulo many small primes instead.

import ./chinese { from_residues }
import ./integral { Integral, dot, negated, power, repeated_product }
import ./modular { polynomial_modulo }
import ./polynomial { Polynomial }
import ./reduced { Reduced, Term }
import ./residues { Residues }
import ./resultant/outline { Outline }
import ./variable { roots_scaled, stretch, translate }
import ./word { Word, modulo }

// Returns the primitive polynomial whose one root is numerator / denominator.
pub fn of_fraction<I: Integral>(numerator: I, denominator: I) -> Polynomial<I> {
  claim result.degree() <= 1

  Polynomial.new([negated(numerator), denominator]).primitive()
}

// Returns the resultant in y of p(y) and q(x - y), whose roots are each root of p plus each of q.
pub fn of_sum<I: Integral>(p: Polynomial<I>, q: Polynomial<I>) -> Polynomial<I> {
  claim result.degree() <= p.degree() * q.degree()

  degree = p.degree() * q.degree()
  if degree == 1 {
    constant = dot(p.coefficients, q.coefficients.reversed())
    return of_fraction(negated(constant), p.leading().mul(q.leading()))
  }

  outline = Outline.of_pair(p, q)
  ring = outline.ring()
  left = power_sums(ring.monic(p), degree, ring)
  right = power_sums(ring.monic(q), degree, ring)

  // Expand (a + b)^k by the binomial theorem.
  sums = List.filled_by(degree + 1, k => {
    var total = I.from_int(0), binomial = I.from_int(1)
    for i in 0..=k {
      total = total.add(binomial.mul(left[i]).mul(right[k - i]))
      binomial = binomial.mul(I.from_int(k - i)).floor_div(I.from_int(i + 1))
    }

    ring.reduce(total)
  })

  from_power_sums(sums, outline.leading, ring)
}

// Returns the resultant in y of p(y) and y^n * q(x / y), where n is q's degree. Its roots are each
// root of p times each of q.
pub fn of_product<I: Integral>(p: Polynomial<I>, q: Polynomial<I>) -> Polynomial<I> {
  claim result.degree() <= p.degree() * q.degree()

  degree = p.degree() * q.degree()
  if degree == 1 {
    return of_fraction(p.coefficient(0).mul(q.coefficient(0)), p.leading().mul(q.leading()))
  }

  outline = Outline.of_pair(p, q)
  ring = outline.ring()
  left = power_sums(ring.monic(p), degree, ring)
  right = power_sums(ring.monic(q), degree, ring)
  sums = List.filled_by(degree + 1, k => ring.reduce(left[k].mul(right[k])))
  from_power_sums(sums, outline.leading, ring)
}

// Returns the resultant in y of p(y) and x - y^exponent, whose roots are the powers of p's.
pub fn of_power<I: Integral>(p: Polynomial<I>, exponent: u64) -> Polynomial<I> {
  claim result.degree() <= p.degree()

  // Fractions skip the bound, which for a high power of 1 or -1 would fill the memory.
  if p.degree() == 1 {
    return of_fraction(power(negated(p.coefficient(0)), exponent), power(p.leading(), exponent))
  }

  outline = Outline.of_power(p, exponent)
  ring = outline.ring()

  // At every root of p, a power of y is equal to its remainder, which has a low degree.
  divisor = ring.monic(p)
  one = Polynomial<I>.from_ints([1])
  y = Polynomial<I>.from_ints([0, 1])
  step = repeated_product(one, y, exponent, (a, b) => ring.rem(a.mul(b), divisor))
  from_power_sums(value_power_sums(step, divisor, ring), outline.leading, ring)
}

// Returns the resultant in y of p(y) and x - q(y), whose roots are q's values at the roots of p.
pub fn of_value<I: Integral>(p: Polynomial<I>, q: Reduced<I>) -> Polynomial<I> {
  claim result.degree() <= p.degree()

  outline = Outline.of_value(p, q)
  if p.degree() >= high_degree {
    one = Reduced.new(Polynomial<I>.from_ints([1]), p)
    return by_primes(p, q, one, outline)
  }

  ring = outline.ring()
  from_power_sums(value_power_sums(q.residues(ring), ring.monic(p), ring), outline.leading, ring)
}

// Returns a polynomial whose roots are upper / lower at the roots of p. `lower` mustn't be 0 there.
pub fn of_ratio<I: Integral>(
  p: Polynomial<I>,
  upper: Reduced<I>,
  lower: Reduced<I>,
) -> Polynomial<I> {
  require p.degree() >= 1
  claim result.degree() <= p.degree()

  // Taking a multiple of `lower` out of `upper` writes the ratio as (a + rest / lower) / c.
  above = upper.remainder.coefficient(lower.remainder.degree())
  below = lower.remainder.leading()
  rest = upper.remainder.times(below).sub(lower.remainder.times(above))
  (a, c) = (above.mul(lower.denominator), below.mul(upper.denominator))
  if rest.is_zero() { return of_fraction(a, c) }

  // If only one polynomial is left, as in x / (x - 1), its values need just a change of variable.
  if rest.degree() == 0 {
    return of_line(of_reciprocal(of_value(p, lower)), a, rest.leading(), c)
  }

  if lower.remainder.degree() == 0 {
    return of_line(of_value(p, upper), I.from_int(0), lower.denominator, below)
  }

  // The ratio's negative is the root of lower * y + upper.
  terms = [Term { number: 0, value: upper }, Term { number: 0, value: lower }]
  if p.degree() < high_degree { return of_negation(of_equation([p], terms)) }
  by_primes(p, upper, lower, Outline.of_equation([p], terms, of_value(p, lower), p.degree()))
}

// Returns the polynomial whose roots are (a + b * root) / c, for each root of p.
fn of_line<I: Integral>(p: Polynomial<I>, a: I, b: I, c: I) -> Polynomial<I> {
  claim result.degree() <= p.degree()

  var terms = roots_scaled(p.coefficients, b)
  translate(edit terms, negated(a))
  stretch(edit terms, c)
  Polynomial.new(terms).primitive()
}

// From this degree up, it's quicker to work modulo many small primes than one large power.
const high_degree = 16

// Returns the polynomial whose roots are upper / lower at the roots of p.
fn by_primes<I: Integral>(
  p: Polynomial<I>,
  upper: Reduced<I>,
  lower: Reduced<I>,
  outline: Outline<I>,
) -> Polynomial<I> {
  claim result.degree() <= p.degree()

  coefficients = from_residues(p.degree() + 1, outline.bits, outline.denominator, prime => {
    ring = Residues.of_prime(Word { value: prime })
    divisor = ring.monic(polynomial_modulo(p, prime))
    ratio = ring.ratio(value_modulo(upper, prime), value_modulo(lower, prime), divisor)
    sums = leaping_power_sums(ratio, divisor, ring)
    coefficients_from(sums, modulo(outline.leading, prime), ring)
  })

  Polynomial.new(coefficients).primitive()
}

fn value_modulo<I: Integral>(q: Reduced<I>, prime: Int) -> Polynomial<Word> {
  ring = Residues.of_prime(Word { value: prime })
  ring.fraction(polynomial_modulo(q.remainder, prime), modulo(q.denominator, prime))
}

// For each k up to a monic polynomial's degree, returns the sum of q(root)^k over its roots.
fn value_power_sums<I: Integral>(
  q: Polynomial<I>,
  divisor: Polynomial<I>,
  ring: Residues<I>,
) -> List<I> {
  low_sums = power_sums(divisor, divisor.degree() - 1, ring)
  var sums: List<I> = [low_sums[0]], current = Polynomial<I>.from_ints([1])
  for _ in 0..divisor.degree() {
    current = ring.rem(current.mul(q), divisor)
    sums.push(ring.reduce(dot(current.coefficients, low_sums)))
  }

  sums
}

// Does the same in degree^2.5 multiplications rather than degree^3, by Shoup's baby steps and giant
// steps. It works out only the first √degree powers of q, and then leaps by that many at a time.
// That's only for Words, since it multiplies two full-sized residues where one may have been short.
fn leaping_power_sums(
  q: Polynomial<Word>,
  divisor: Polynomial<Word>,
  ring: Residues<Word>,
) -> List<Word> {
  degree = divisor.degree()
  var powers = List<Polynomial<Word>>(), leap = Polynomial<Word>.from_ints([1])
  for _ in 0..=degree.isqrt() {
    next = ring.rem(q.mul(leap), divisor)
    powers.push(replace(edit leap, next))
  }

  // After j leaps, weights[i] is the sum of root^i * leap(root)^j.
  var weights = power_sums(divisor, degree - 1, ring), sums = List<Word>()
  for k in 0..=degree {
    if k > 0 and k % powers.size == 0 { weights = weighted_by(weights, leap, divisor, ring) }
    sums.push(ring.reduce(dot(powers[k % powers.size].coefficients, weights)))
  }

  sums
}

// Given the sum of root^i * f(root) for each i below a monic polynomial's degree, returns the same
// for f times the factor.
fn weighted_by(
  weights: [Word],
  factor: Polynomial<Word>,
  divisor: Polynomial<Word>,
  ring: Residues<Word>,
) -> List<Word> {
  lower = divisor.lower_terms()
  var extended = copy weights
  for start in 0..factor.degree() {
    extended.push(ring.reduce(negated(dot(lower, extended[start..]))))
  }

  var totals = List.filled(weights.size, Word.from_int(0))
  for power, coefficient in factor.coefficients {
    if coefficient.sign() == 0 { continue }
    for i, weight in extended[power..power + totals.size] {
      totals[i] = totals[i].add(coefficient.mul(weight))
    }
  }

  totals.map(total => ring.reduce(total))
}

// Returns p(x^index), whose roots are the roots of p's.
pub fn of_root<I: Integral>(p: Polynomial<I>, index: Int) -> Polynomial<I> {
  claim result.degree() <= p.degree() * index

  Polynomial.new(List.filled_by(p.degree() * index + 1, i => {
    if i % index == 0 { p.coefficients[i / index] } else { I.from_int(0) }
  }))
}

// Returns p(-x).
pub fn of_negation<I: Integral>(p: Polynomial<I>) -> Polynomial<I> {
  claim result.degree() <= p.degree()

  Polynomial.new(List.filled_by(p.degree() + 1, i => {
    if i % 2 == 0 { p.coefficients[i] } else { negated(p.coefficients[i]) }
  })).primitive()
}

// Returns the polynomial whose roots are the reciprocals of p's.
pub fn of_reciprocal<I: Integral>(p: Polynomial<I>) -> Polynomial<I> {
  claim result.degree() <= p.degree()

  Polynomial.new(p.coefficients.reversed()).primitive()
}

// For each k up to `highest`, returns the sum of root^k over all the complex roots of a monic
// polynomial, by Newton's identities.
fn power_sums<I: Integral>(p: Polynomial<I>, highest: Size, ring: Residues<I>) -> List<I> {
  from_top = p.coefficients.reversed()
  var sums: List<I> = [I.from_int(p.degree())]
  for k in 1..=highest {
    var total = if k <= p.degree() { from_top[k].mul(I.from_int(k)) } else { I.from_int(0) }
    for i in 1..min(k, from_top.size) { total = total.add(from_top[i].mul(sums[k - i])) }
    sums.push(ring.reduce(negated(total)))
  }

  sums
}

// Undoes `power_sums`, given as many of them as there are roots, and a leading coefficient that
// makes the others whole.
fn from_power_sums<I: Integral>(sums: [I], leading: I, ring: Residues<I>) -> Polynomial<I> {
  require not sums.is_empty()
  claim result.degree() < sums.size

  Polynomial.new(coefficients_from(sums, leading, ring)).primitive()
}

fn coefficients_from<I: Integral>(sums: [I], leading: I, ring: Residues<I>) -> List<I> {
  require not sums.is_empty()
  claim result.size == sums.size

  var terms: List<I> = [leading]
  for k in 1..sums.size {
    var total = I.from_int(0)
    for i in 0..k { total = total.sub(terms[i].mul(sums[k - i])) }
    terms.push(ring.div_count(ring.reduce(total), k))
  }

  terms.reversed()
}

// Equations whose coefficients are algebraic

// Eliminates the numbers from an equation in y, given their minimal polynomials and a term for each
// power of y. The result is the product of the related equations, of which there's one for each way
// to pick a root of every minimal polynomial. The top term mustn't be 0 in any of those.
pub fn of_equation<I: Integral>(minimals: [Polynomial<I>], terms: [Term<I>]) -> Polynomial<I> {
  spec degrees = minimals.map(minimal => minimal.degree())
  require not terms.is_empty()
  require every minimal in minimals { minimal.degree() >= 1 }
  claim result.degree() <= (terms.size - 1) * product_of(degrees)

  var related = 1
  for i, minimal in minimals {
    invariant related == product_of(degrees[..i])

    related *= minimal.degree()
  }

  (top, lower) = (terms[terms.size - 1], terms[..terms.size - 1])
  top_values = of_value(minimals[top.number], top.value)
  outline = Outline.of_equation(minimals, terms, top_values, related)
  ring = outline.ring()

  tower = Tower.new(minimals, ring)
  from_top = lower.reversed().map(term => (term.number, term.value.residues(ring)))
  scale = negated_reciprocal(top.value.residues(ring), top_values, tower.divisors[top.number], ring)

  // Newton's identities give the power sums of every related equation at once.
  var sums: List<I> = [I.from_int(related * lower.size)], latest_first = List<List<I>>()
  while sums.size <= related * lower.size {
    invariant sums.size <= related * lower.size + 1

    k = sums.size
    var total = tower.constant(0)
    for i, (number, factor) in from_top.first_items(k) {
      earlier = if i + 1 == k { tower.constant(k) } else { latest_first[i] }
      for j, part in tower.times(earlier, number, factor) { total[j] = total[j].add(part) }
    }

    latest_first.insert(0, tower.times(total, top.number, scale))
    latest_first.truncate(lower.size)
    sums.push(ring.reduce(dot(latest_first[0], tower.traces)))
  }

  from_power_sums(sums, outline.leading, ring)
}

pub spec fn product_of(numbers: [Int]) -> Int {
  claim if every n in numbers { n >= 1 } { result >= 1 }

  last = numbers.last() else return 1
  product_of(numbers[..numbers.size - 1]) * last
}

// Returns -1 / q at the divisor's roots, given a polynomial whose roots are q's values there. If
// c0 + c1 * q + c2 * q^2 + … is 0, then -1 / q is (c1 + c2 * q + …) / c0.
fn negated_reciprocal<I: Integral>(
  q: Polynomial<I>,
  values: Polynomial<I>,
  divisor: Polynomial<I>,
  ring: Residues<I>,
) -> Polynomial<I> {
  var total = Polynomial<I>.new([])
  for coefficient in reverse values.coefficients[1..] {
    total = ring.rem(total.mul(q).add(Polynomial.new([coefficient])), divisor)
  }

  ring.fraction(total, values.coefficient(0))
}

// Arithmetic on polynomials in several numbers, in which each number's power stays below its
// degree. Such a polynomial is a list with a residue for each product of powers, and along that
// list the first number's power changes fastest. `traces` has each product's sum over all the
// choices of roots.
type Tower<I: Integral> { divisors: List<Polynomial<I>>, traces: List<I>, ring: Residues<I> }

fn Tower.new(minimals: [Polynomial<I>], take ring: Residues<I>) -> Tower<I> {
  divisors = minimals.map(minimal => ring.monic(minimal))
  var traces: List<I> = [I.from_int(1)]
  for divisor in divisors {
    sums = power_sums(divisor, divisor.degree() - 1, ring)
    traces = sums.flat_map(sum => traces.map(trace => ring.reduce(trace.mul(sum))))
  }

  Tower { divisors, traces, ring }
}

fn Tower.constant(self, n: Int) -> List<I> {
  List.filled_by(@traces.size, i => I.from_int(if i == 0 { n } else { 0 }))
}

// Multiplies by a polynomial in just one of the numbers.
fn Tower.times(self, element: [I], number: Size, factor: Polynomial<I>) -> List<I> {
  var stride = 1
  for divisor in @divisors[..number] { stride *= divisor.degree() }

  degree = @divisors[number].degree()
  var product = @constant(0)
  for start in 0..element.size {
    if start / stride % degree != 0 { continue }
    row = Polynomial.new(List.filled_by(degree, i => element[start + i * stride]))
    for i, part in @ring.rem(row.mul(factor), @divisors[number]).coefficients {
      product[start + i * stride] = part
    }
  }

  product
}
