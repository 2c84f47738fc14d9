// Builds a polynomial for the result of an operation, by eliminating its operands. Each is a
// resultant, up to a constant factor. What it takes to work one out is in resultant/.

import ./integral { Integral, dot, negated, power, repeated_product }
import ./polynomial { Polynomial }
import ./reduced { Reduced, Term }
import ./resultant/outline { Outline }
import ./resultant/power_sums { from_power_sums, power_sums, value_power_sums }
import ./resultant/small_primes { by_primes }
import ./resultant/tower { equation_power_sums }
import ./variable { roots_scaled, stretch, translate }

// Those that can be written down directly

// Returns the primitive polynomial whose one root is numerator / denominator.
pub fn of_fraction<I: Integral>(numerator: I, denominator: I) -> Polynomial<I> {
  claim result.degree() <= 1

  Polynomial.new([negated(numerator), denominator]).primitive()
}

// Returns p(-x).
pub fn of_negation<I: Integral>(p: Polynomial<I>) -> Polynomial<I> {
  claim result.degree() <= p.degree()

  Polynomial.new(List.filled_by(p.degree() + 1, i => {
    if i % 2 == 0 { p.coefficients[i] } else { negated(p.coefficients[i]) }
  })).primitive()
}

// Returns the polynomial whose roots are the reciprocals of p's.
pub fn of_reciprocal<I: Integral>(p: Polynomial<I>) -> Polynomial<I> {
  claim result.degree() <= p.degree()

  Polynomial.new(p.coefficients.reversed()).primitive()
}

// Returns p(x^index), whose roots are the roots of p's.
pub fn of_root<I: Integral>(p: Polynomial<I>, index: Int) -> Polynomial<I> {
  claim result.degree() <= p.degree() * index

  Polynomial.new(List.filled_by(p.degree() * index + 1, i => {
    if i % index == 0 { p.coefficients[i / index] } else { I.from_int(0) }
  }))
}

// Returns the polynomial whose roots are (a + b * root) / c, for each root of p.
fn of_line<I: Integral>(p: Polynomial<I>, a: I, b: I, c: I) -> Polynomial<I> {
  claim result.degree() <= p.degree()

  var terms = roots_scaled(p.coefficients, b)
  translate(edit terms, negated(a))
  stretch(edit terms, c)
  Polynomial.new(terms).primitive()
}

// Those that are worked out from the sums of their roots' powers
//
// That takes about degree^2 multiplications, and no determinant of polynomials (Bostan, Flajolet,
// Salvy and Schost). The sums are fractions, which can be far longer than the resultant's
// coefficients, so they're kept as residues that are just long enough for those.

// Returns the resultant in y of p(y) and q(x - y), whose roots are each root of p plus each of q.
pub fn of_sum<I: Integral>(p: Polynomial<I>, q: Polynomial<I>) -> Polynomial<I> {
  claim result.degree() <= p.degree() * q.degree()

  degree = p.degree() * q.degree()
  if degree == 1 {
    constant = dot(p.coefficients, q.coefficients.reversed())
    return of_fraction(negated(constant), p.leading().mul(q.leading()))
  }

  outline = Outline.of_pair(p, q)
  ring = outline.ring()
  left = power_sums(ring.monic(p), degree, ring)
  right = power_sums(ring.monic(q), degree, ring)

  // Expand (a + b)^k by the binomial theorem.
  sums = List.filled_by(degree + 1, k => {
    var total = I.from_int(0), binomial = I.from_int(1)
    for i in 0..=k {
      total = total.add(binomial.mul(left[i]).mul(right[k - i]))
      binomial = binomial.mul(I.from_int(k - i)).floor_div(I.from_int(i + 1))
    }

    ring.reduce(total)
  })

  from_power_sums(sums, outline.leading, ring)
}

// Returns the resultant in y of p(y) and y^n * q(x / y), where n is q's degree. Its roots are each
// root of p times each of q.
pub fn of_product<I: Integral>(p: Polynomial<I>, q: Polynomial<I>) -> Polynomial<I> {
  claim result.degree() <= p.degree() * q.degree()

  degree = p.degree() * q.degree()
  if degree == 1 {
    return of_fraction(p.coefficient(0).mul(q.coefficient(0)), p.leading().mul(q.leading()))
  }

  outline = Outline.of_pair(p, q)
  ring = outline.ring()
  left = power_sums(ring.monic(p), degree, ring)
  right = power_sums(ring.monic(q), degree, ring)
  sums = List.filled_by(degree + 1, k => ring.reduce(left[k].mul(right[k])))
  from_power_sums(sums, outline.leading, ring)
}

// Returns the resultant in y of p(y) and x - y^exponent, whose roots are the powers of p's.
pub fn of_power<I: Integral>(p: Polynomial<I>, exponent: u64) -> Polynomial<I> {
  claim result.degree() <= p.degree()

  // Fractions skip the bound, which for a high power of 1 or -1 would fill the memory.
  if p.degree() == 1 {
    return of_fraction(power(negated(p.coefficient(0)), exponent), power(p.leading(), exponent))
  }

  outline = Outline.of_power(p, exponent)
  ring = outline.ring()

  // At every root of p, a power of y is equal to its remainder, which has a low degree.
  divisor = ring.monic(p)
  one = Polynomial<I>.from_ints([1])
  y = Polynomial<I>.from_ints([0, 1])
  step = repeated_product(one, y, exponent, (a, b) => ring.rem(a.mul(b), divisor))
  from_power_sums(value_power_sums(step, divisor, ring), outline.leading, ring)
}

// From this degree up, it's quicker to work modulo many small primes than one large power.
const high_degree = 16

// Returns the resultant in y of p(y) and x - q(y), whose roots are q's values at the roots of p.
pub fn of_value<I: Integral>(p: Polynomial<I>, q: Reduced<I>) -> Polynomial<I> {
  claim result.degree() <= p.degree()

  outline = Outline.of_value(p, q)
  if p.degree() >= high_degree {
    one = Reduced.new(Polynomial<I>.from_ints([1]), p)
    return by_primes(p, q, one, outline)
  }

  ring = outline.ring()
  from_power_sums(value_power_sums(q.residues(ring), ring.monic(p), ring), outline.leading, ring)
}

// Returns a polynomial whose roots are upper / lower at the roots of p. `lower` mustn't be 0 there.
// The ways to get it are tried from the cheapest up. The first three don't divide one polynomial by
// another, and the last two work for any ratio.
pub fn of_ratio<I: Integral>(
  p: Polynomial<I>,
  upper: Reduced<I>,
  lower: Reduced<I>,
) -> Polynomial<I> {
  require p.degree() >= 1
  claim result.degree() <= p.degree()

  // Taking a multiple of `lower` out of `upper` writes the ratio as (a + rest / lower) / c.
  above = upper.remainder.coefficient(lower.remainder.degree())
  below = lower.remainder.leading()
  rest = upper.remainder.times(below).sub(lower.remainder.times(above))
  (a, c) = (above.mul(lower.denominator), below.mul(upper.denominator))

  // If nothing is left, as in (4x + 2) / (6x + 3), it's a fraction.
  if rest.is_zero() { return of_fraction(a, c) }

  // If a constant is left, as in x / (x - 1), it's a line in 1 / lower.
  if rest.degree() == 0 {
    return of_line(of_reciprocal(of_value(p, lower)), a, rest.leading(), c)
  }

  // If `lower` is a constant, as in (x + 1) / 3, it's a multiple of `upper`.
  if lower.remainder.degree() == 0 {
    return of_line(of_value(p, upper), I.from_int(0), lower.denominator, below)
  }

  // As they stand, the two make the equation upper + lower * y = 0. Its root is -upper / lower, so
  // its resultant's roots have to be negated.
  terms = [Term { number: 0, value: upper }, Term { number: 0, value: lower }]
  if p.degree() < high_degree { return of_negation(of_equation([p], terms)) }

  // `by_primes` works out upper / lower itself, so there's nothing to negate. It only borrows the
  // equation's outline, which fits because negating the roots changes no coefficient's magnitude.
  by_primes(p, upper, lower, Outline.of_equation([p], terms, of_value(p, lower), p.degree()))
}

// Eliminates the numbers from an equation in y, given their minimal polynomials and a term for each
// power of y. The result is the product of the related equations, of which there's one for each way
// to pick a root of every minimal polynomial. The top term mustn't be 0 in any of those.
pub fn of_equation<I: Integral>(minimals: [Polynomial<I>], terms: [Term<I>]) -> Polynomial<I> {
  spec degrees = minimals.map(minimal => minimal.degree())
  require not terms.is_empty()
  require every minimal in minimals { minimal.degree() >= 1 }
  claim result.degree() <= (terms.size - 1) * product_of(degrees)

  var related = 1
  for i, minimal in minimals {
    invariant related == product_of(degrees[..i])

    related *= minimal.degree()
  }

  top = terms[terms.size - 1]
  top_values = of_value(minimals[top.number], top.value)
  outline = Outline.of_equation(minimals, terms, top_values, related)
  ring = outline.ring()
  sums = equation_power_sums(minimals, terms, top_values, outline.degree, ring)
  from_power_sums(sums, outline.leading, ring)
}

pub spec fn product_of(numbers: [Int]) -> Int {
  claim if every n in numbers { n >= 1 } { result >= 1 }

  last = numbers.last() else return 1
  product_of(numbers[..numbers.size - 1]) * last
}
