// Builds a polynomial for the result of an operation, by eliminating its operands.
//
// Each is a resultant, up to a constant factor. They're worked out from the sums of their roots'
// powers (Bostan, Flajolet, Salvy and Schost), which takes about degree^2 multiplications and no
// determinant of polynomials.

import ./integral { Integral, dot, negated, power, repeated_product }
import ./polynomial { Polynomial, stretch }

// Returns the resultant in y of p(y) and q(x - y), whose roots are each root of p plus each of q.
pub fn of_sum<I: Integral>(p: Polynomial<I>, q: Polynomial<I>) -> Polynomial<I> {
  claim result.degree() <= p.degree() * q.degree()

  degree = p.degree() * q.degree()
  scale = p.leading().mul(q.leading().floor_div(p.leading().gcd(q.leading())))
  left = power_sums(p, scale, degree)
  right = power_sums(q, scale, degree)

  // Expand (a + b)^k by the binomial theorem.
  sums = List.filled_by(degree + 1, k => {
    var total = I.from_int(0), binomial = I.from_int(1)
    for i in 0..=k {
      total = total.add(binomial.mul(left[i]).mul(right[k - i]))
      binomial = binomial.mul(I.from_int(k - i)).floor_div(I.from_int(i + 1))
    }

    total
  })

  from_power_sums(sums, scale)
}

// Returns the resultant in y of p(y) and y^n * q(x / y), where n is q's degree. Its roots are each
// root of p times each of q.
pub fn of_product<I: Integral>(p: Polynomial<I>, q: Polynomial<I>) -> Polynomial<I> {
  claim result.degree() <= p.degree() * q.degree()

  degree = p.degree() * q.degree()
  left = power_sums(p, p.leading(), degree)
  right = power_sums(q, q.leading(), degree)
  from_power_sums(
    List.filled_by(degree + 1, k => left[k].mul(right[k])),
    p.leading().mul(q.leading()),
  )
}

// Returns the resultant in y of p(y) and x - y^exponent, whose roots are the powers of p's.
pub fn of_power<I: Integral>(p: Polynomial<I>, exponent: u64) -> Polynomial<I> {
  claim result.degree() <= p.degree()

  // At every root of `monic`, a power of y is equal to its remainder, which has a low degree.
  monic = with_scaled_roots(p, p.leading())
  one = Polynomial<I>.from_ints([1])
  y = Polynomial<I>.from_ints([0, 1])
  step = repeated_product(one, y, exponent, (a, b) => remainder(a.mul(b), monic))

  low_sums = power_sums(p, p.leading(), p.degree() - 1)
  var sums: List<I> = [low_sums[0]], current = one
  for _ in 0..p.degree() {
    current = remainder(current.mul(step), monic)
    sums.push(dot(current.coefficients, low_sums))
  }

  from_power_sums(sums, power(p.leading(), exponent))
}

fn remainder<I: Integral>(dividend: Polynomial<I>, monic: Polynomial<I>) -> Polynomial<I> {
  var rest = copy dividend.coefficients
  while rest.size > monic.degree() and rest.pop() is some(top) {
    shift = rest.size - monic.degree()
    for i in 0..monic.degree() {
      rest[shift + i] = rest[shift + i].sub(top.mul(monic.coefficients[i]))
    }
  }

  Polynomial.new(rest)
}

// Returns p(x^index), whose roots are the roots of p's.
pub fn of_root<I: Integral>(p: Polynomial<I>, index: Int) -> Polynomial<I> {
  claim result.degree() <= p.degree() * index

  Polynomial.new(List.filled_by(p.degree() * index + 1, i => {
    if i % index == 0 { p.coefficients[i / index] } else { I.from_int(0) }
  }))
}

// Returns p(-x).
pub fn of_negation<I: Integral>(p: Polynomial<I>) -> Polynomial<I> {
  claim result.degree() <= p.degree()

  Polynomial.new(List.filled_by(p.degree() + 1, i => {
    if i % 2 == 0 { p.coefficients[i] } else { negated(p.coefficients[i]) }
  })).primitive()
}

// Returns the polynomial whose roots are the reciprocals of p's.
pub fn of_reciprocal<I: Integral>(p: Polynomial<I>) -> Polynomial<I> {
  claim result.degree() <= p.degree()

  Polynomial.new(p.coefficients.reversed()).primitive()
}

// Returns the monic polynomial whose roots are p's times a multiple of its leading coefficient.
fn with_scaled_roots<I: Integral>(p: Polynomial<I>, scale: I) -> Polynomial<I> {
  var terms = copy p.coefficients, factor = I.from_int(1)
  for i, coefficient in reverse p.coefficients {
    terms[i] = coefficient.mul(factor).floor_div(p.leading())
    factor = factor.mul(scale)
  }

  Polynomial.new(terms)
}

// For each k up to `highest`, returns the sum of (scale * root)^k over all of p's complex roots, by
// Newton's identities. The scale is a multiple of the leading coefficient, which makes them whole.
fn power_sums<I: Integral>(p: Polynomial<I>, scale: I, highest: Size) -> List<I> {
  from_top = with_scaled_roots(p, scale).coefficients.reversed()
  var sums: List<I> = [I.from_int(p.degree())]
  for k in 1..=highest {
    var total = if k <= p.degree() { from_top[k].mul(I.from_int(k)) } else { I.from_int(0) }
    for i in 1..min(k, from_top.size) { total = total.add(from_top[i].mul(sums[k - i])) }
    sums.push(negated(total))
  }

  sums
}

// Undoes `power_sums`, given as many of them as there are roots.
fn from_power_sums<I: Integral>(sums: [I], scale: I) -> Polynomial<I> {
  require not sums.is_empty()
  claim result.degree() < sums.size

  var terms: List<I> = [I.from_int(1)]
  for k in 1..sums.size {
    var total = I.from_int(0)
    for i in 0..k { total = total.add(terms[i].mul(sums[k - i])) }
    terms.push(total.floor_div(I.from_int(-k)))
  }

  terms.reverse()
  stretch(edit terms, scale)
  Polynomial.new(terms).primitive()
}
