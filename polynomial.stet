// Polynomials in one variable, with integer coefficients.

import big
import ./integral { Integral, exact_values, magnitude, negated }
import ./proofs/substitution { evaluate }

// The coefficients start with the constant term. The last one isn't 0, so the zero polynomial has
// none.
pub type Polynomial<I: Integral> { pub readonly coefficients: List<I> }

pub fn Polynomial.new(take coefficients: List<I>) -> Polynomial<I> {
  claim result.coefficients.size <= coefficients.size
  claim result.is_zero() or coefficients.any(n => n.sign() != 0)

  var kept = coefficients
  while kept.last() is some(last) and last.sign() == 0 { kept.truncate(kept.size - 1) }
  Polynomial { coefficients: kept }
}

pub fn Polynomial.from_ints(coefficients: [Int]) -> Polynomial<I> {
  Polynomial.new(coefficients.map(n => I.from_int(n)))
}

pub spec fn Polynomial.terms(self) -> [Int] { exact_values(@coefficients) }

// The zero polynomial's degree is -1.
pub fn Polynomial.degree(self) -> Int { @coefficients.size - 1 }

pub fn Polynomial.is_zero(self) -> Bool { @coefficients.is_empty() }

pub fn Polynomial.leading(self) -> I { @coefficients[@degree()] }

// Returns the coefficient of x^power, which is 0 beyond the degree.
pub fn Polynomial.coefficient(self, power: Size) -> I {
  if power > @degree() { I.from_int(0) } else { @coefficients[power] }
}

// Returns the coefficients below the leading one, up to the last that isn't 0. For the root of a
// fraction, that leaves just the constant.
pub fn Polynomial.lower_terms(self) -> [I] {
  last = @coefficients[..@degree()].find_last_where(n => n.sign() != 0) else -1
  @coefficients[..last + 1]
}

pub fn Polynomial.equals(self, other: Polynomial<I>) -> Bool {
  claim if I.is_proved { result == (@terms() == other.terms()) }

  if @degree() != other.degree() { return false }
  for i, coefficient in @coefficients {
    if coefficient.compare(other.coefficients[i]) != 0 { return false }
  }

  true
}

// Returns the sum of the coefficients' magnitudes.
pub fn Polynomial.norm(self) -> I {
  var total = I.from_int(0)
  for coefficient in @coefficients { total = total.add(magnitude(coefficient)) }
  total
}

pub fn Polynomial.add(self, other: Polynomial<I>) -> Polynomial<I> {
  size = max(@coefficients.size, other.coefficients.size)
  Polynomial.new(List.filled_by(size, i => @coefficient(i).add(other.coefficient(i))))
}

pub fn Polynomial.sub(self, other: Polynomial<I>) -> Polynomial<I> {
  size = max(@coefficients.size, other.coefficients.size)
  Polynomial.new(List.filled_by(size, i => @coefficient(i).sub(other.coefficient(i))))
}

pub fn Polynomial.mul(self, other: Polynomial<I>) -> Polynomial<I> {
  var product = List.filled(@coefficients.size + other.coefficients.size, I.from_int(0))
  for i, a in @coefficients {
    if a.sign() == 0 { continue }
    for j, b in other.coefficients { product[i + j] = product[i + j].add(a.mul(b)) }
  }

  Polynomial.new(product)
}

pub fn Polynomial.times(self, factor: I) -> Polynomial<I> {
  Polynomial.new(@coefficients.map(coefficient => coefficient.mul(factor)))
}

pub fn Polynomial.derivative(self) -> Polynomial<I> {
  Polynomial.new(
    List.filled_by(max(@degree(), 0), i => @coefficients[i + 1].mul(I.from_int(i + 1)))
  )
}

// Returns the largest k for which this is a polynomial in x^k, or 0 if it's a constant.
pub fn Polynomial.stride(self) -> Int {
  var stride = 0
  for power, coefficient in @coefficients {
    if coefficient.sign() != 0 { stride = stride.gcd(power) }
  }

  stride
}

// Replaces x^stride with x, in a polynomial in x^stride. If this is a number's minimal polynomial,
// the result is that of the number to that power.
pub fn Polynomial.deflated(self, stride: Int) -> Polynomial<I> {
  require stride >= 1
  claim result.degree() <= @degree()

  Polynomial.new(
    List.filled_by(@coefficients.size.ceil_div(stride), i => @coefficients[i * stride])
  )
}

// Returns the value at numerator / denominator, times denominator^degree to make it whole.
pub fn Polynomial.scaled_value(self, numerator: I, denominator: I) -> I {
  spec terms = @terms()
  spec n = numerator.exact_value()
  spec d = denominator.exact_value()
  claim if I.is_proved { result.exact_value() == evaluate(terms, n, d) }

  var value = I.from_int(0), scale = I.from_int(1)
  for i, coefficient in reverse @coefficients {
    invariant if I.is_proved { value.exact_value() == evaluate(terms[i..], n, d) }
    invariant if I.is_proved and i > 0 { scale.exact_value() == big.power(d, terms.size - i) }

    value = value.mul(numerator).add(coefficient.mul(scale))
    if i > 0 { scale = scale.mul(denominator) }
  }

  value
}

// Returns the polynomial with the same roots whose coefficients have no common factor, and whose
// leading one is positive.
pub fn Polynomial.primitive(self) -> Polynomial<I> {
  claim result.degree() <= @degree()

  if @is_zero() { return self }

  var common = I.from_int(0)
  for coefficient in reverse @coefficients { common = coefficient.gcd(common) }
  if @leading().sign() < 0 { common = negated(common) }
  Polynomial.new(@coefficients.map(coefficient => coefficient.floor_div(common)))
}

// Returns the quotient, or none unless it has integer coefficients and leaves no remainder.
pub fn Polynomial.exact_div(self, divisor: Polynomial<I>) -> Polynomial<I>? {
  require not divisor.is_zero()
  claim if result is some(quotient) { quotient.degree() <= @degree() }
  claim if result is not none { @is_zero() or divisor.degree() <= @degree() }

  if @is_zero() { return self }
  if divisor.degree() > @degree() { return none }

  var rest = copy @coefficients
  var quotient = List.filled(@degree() - divisor.degree() + 1, I.from_int(0))
  for shift in reverse 0..quotient.size {
    term = rest[shift + divisor.degree()].floor_div(divisor.leading())
    for i, coefficient in divisor.coefficients {
      rest[shift + i] = rest[shift + i].sub(term.mul(coefficient))
    }

    if rest[shift + divisor.degree()].sign() != 0 { return none }
    quotient[shift] = term
  }

  if rest.any(coefficient => coefficient.sign() != 0) { return none }
  Polynomial.new(quotient)
}

// Returns the quotient and the remainder modulo some integer, given a way to reduce a coefficient
// by it. The divisor's leading coefficient has to be 1.
pub fn Polynomial.div_rem_modulo(
  self,
  divisor: Polynomial<I>,
  reduce: fn(take I) -> I,
) -> (Polynomial<I>, Polynomial<I>) {
  lower = divisor.lower_terms()
  var rest = copy @coefficients
  var quotient = List.filled(max(rest.size - divisor.degree(), 0), I.from_int(0))
  while rest.size > divisor.degree() and rest.pop() is some(last) {
    term = reduce(last)
    if term.sign() == 0 { continue }

    shift = rest.size - divisor.degree()
    for i, coefficient in lower { rest[shift + i] = rest[shift + i].sub(term.mul(coefficient)) }
    quotient[shift] = term
  }

  (Polynomial.new(quotient), Polynomial.new(rest.map(n => reduce(n))))
}

// Prints as in "3x^2 - x + 5".
pub Polynomial<I: Integral> is Shown {
  fn text(self) -> Text {
    if @is_zero() { return "0" }

    var text = ""
    for power, coefficient in reverse @coefficients {
      if coefficient.sign() == 0 { continue }
      if power < @degree() {
        text.add(if coefficient.sign() < 0 { " - " } else { " + " })
      } else if coefficient.sign() < 0 {
        text.add("-")
      }

      digits = magnitude(coefficient).decimal()
      if digits != "1" or power == 0 { text.add(digits) }
      if power >= 1 { text.add("x") }
      if power >= 2 { text.add("^{power}") }
    }

    text
  }
}
