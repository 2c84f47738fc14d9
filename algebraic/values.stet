// Puts a number into polynomials.
//
// Each list of coefficients starts with the constant term. No result has a higher degree than the
// number, so there's no limit.

part of algebraic

// Returns the polynomial's value at this number.
pub fn Algebraic.value_of(self, coefficients: [Int]) -> Algebraic<I> {
  claim result.degree() <= @degree()

  @value_of_big(coefficients.map(n => I.from_int(n)))
}

pub fn Algebraic.value_of_big(self, coefficients: [I]) -> Algebraic<I> {
  claim result.degree() <= @degree()

  value = @reduce(coefficients)
  if value.remainder.degree() <= 0 {
    return quotient(value.remainder.coefficient(0), value.denominator)
  }

  single_out([minimal.of_value(@polynomial, value)], bits => value.enclosure(@enclosure(bits)))
}

// Returns the upper polynomial's value at this number, divided by the lower one's. It fails if the
// lower one is 0 there, even if the upper one is too.
pub fn Algebraic.ratio_of(self, upper: [Int], lower: [Int]) -> Algebraic<I> fails Undefined {
  claim if @sign_of(lower) returns sign { fails == (sign == 0) }
  claim if succeeds { result.degree() <= @degree() }

  @ratio_of_big(upper.map(n => I.from_int(n)), lower.map(n => I.from_int(n)))
}

pub fn Algebraic.ratio_of_big(self, upper: [I], lower: [I]) -> Algebraic<I> fails Undefined {
  claim if @sign_of_big(lower) returns sign { fails == (sign == 0) }
  claim if succeeds { result.degree() <= @degree() }

  divisor = @reduce(lower)
  if divisor.is_zero() { fail Undefined.division_by_zero }

  dividend = @reduce(upper)
  single_out([minimal.of_ratio(@polynomial, dividend, divisor)], bits => {
    near = @enclosure(bits)
    dividend.enclosure(near).mul(try divisor.enclosure(near).reciprocal())
  })
}

// Returns -1, 0 or 1, as the polynomial is negative, 0 or positive at this number.
pub fn Algebraic.sign_of(self, coefficients: [Int]) -> Int {
  claim (result == 0) == @reduce(coefficients.map(n => I.from_int(n))).is_zero()

  @sign_of_big(coefficients.map(n => I.from_int(n)))
}

pub fn Algebraic.sign_of_big(self, coefficients: [I]) -> Int {
  claim (result == 0) == @reduce(coefficients).is_zero()

  value = @reduce(coefficients)
  if value.is_zero() { return 0 }

  var bits = first_precision
  loop {
    interval = @enclosure(bits).image(value.remainder)
    if interval.low.sign() > 0 { return 1 }
    if interval.high.sign() < 0 { return -1 }
    bits *= 2
  }
}

fn Algebraic.reduce(self, coefficients: [I]) -> Reduced<I> {
  claim result.is_zero() or coefficients.any(n => n.sign() != 0)

  Reduced.new(Polynomial.new(copy coefficients), @polynomial)
}
