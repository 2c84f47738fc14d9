// Arithmetic, powers and roots.
//
// An operation on two numbers builds a polynomial whose degree is the product of theirs, and is
// refused if that's above the limit.

part of algebraic

pub fn Algebraic.add(self, other: Algebraic<I>, max_degree: DegreeLimit) -> Algebraic<I>
    fails DegreeTooHigh {
  claim (fails DegreeTooHigh) == (@degree() * other.degree() > max_degree)
  claim if succeeds { result.degree() <= max_degree }
  claim if I.is_proved and succeeds and result.degree() > 1 {
    result.interval.span().has_sum(@exact(), other.exact())
  }

  check_degree(i128(@degree()) * other.degree(), max_degree)
  @sum(other)
}

pub fn Algebraic.sub(self, other: Algebraic<I>, max_degree: DegreeLimit) -> Algebraic<I>
    fails DegreeTooHigh {
  claim (fails DegreeTooHigh) == (@degree() * other.degree() > max_degree)
  claim if succeeds { result.degree() <= max_degree }
  claim if I.is_proved and succeeds and result.degree() > 1 {
    result.interval.span().has_sum(@exact(), other.neg().exact())
  }

  check_degree(i128(@degree()) * other.degree(), max_degree)
  @sum(other.neg())
}

pub fn Algebraic.mul(self, other: Algebraic<I>, max_degree: DegreeLimit) -> Algebraic<I>
    fails DegreeTooHigh {
  claim (fails DegreeTooHigh) == (@degree() * other.degree() > max_degree)
  claim if succeeds { result.degree() <= max_degree }
  claim if I.is_proved and succeeds and result.degree() > 1 {
    result.interval.span().has_product(@exact(), other.exact())
  }

  check_degree(i128(@degree()) * other.degree(), max_degree)
  @product(other)
}

pub fn Algebraic.div(self, other: Algebraic<I>, max_degree: DegreeLimit) -> Algebraic<I>
    fails DegreeTooHigh | Undefined {
  claim (fails DegreeTooHigh) == (@degree() * other.degree() > max_degree)
  claim (fails Undefined) == (@degree() * other.degree() <= max_degree and other.sign() == 0)
  claim if succeeds { result.degree() <= max_degree }
  claim if I.is_proved and succeeds and result.degree() > 1 {
    result.interval.span().has_product(@exact(), other.reciprocal().exact())
  }

  check_degree(i128(@degree()) * other.degree(), max_degree)
  @product(other.reciprocal())
}

pub fn Algebraic.neg(self) -> Algebraic<I> {
  claim result.degree() <= @degree()
  claim if I.is_proved and result.degree() > 1 { result.interval.span().has_negation(@exact()) }

  single_out([resultant.of_negation(@polynomial)], bits => @enclosure(bits).neg())
}

pub fn Algebraic.abs(self) -> Algebraic<I> {
  if @sign() < 0 { @neg() } else { self }
}

pub fn Algebraic.reciprocal(self) -> Algebraic<I> fails Undefined {
  claim fails == (@sign() == 0)
  claim if succeeds { result.degree() <= @degree() }
  claim if I.is_proved and succeeds and result.degree() > 1 {
    result.interval.span().has_reciprocal(@exact())
  }

  if @sign() == 0 { fail Undefined.division_by_zero }
  single_out([resultant.of_reciprocal(@polynomial)], bits => @enclosure(bits).reciprocal())
}

// A power never has a higher degree than its base, so `x.pow(2)` works where `x.mul(x, …)` would be
// refused. 0^0 is 1.
pub fn Algebraic.pow(self, exponent: Int) -> Algebraic<I> fails Undefined {
  claim fails == (exponent < 0 and @sign() == 0)
  claim if succeeds { result.degree() <= @degree() }

  base = if exponent < 0 { @reciprocal() } else { self }
  count = u64(i128(exponent).abs())
  single_out([minimal.of_power(base.polynomial, count)], bits => base.enclosure(bits).pow(count))
}

pub fn Algebraic.sqrt(self, max_degree: DegreeLimit) -> Algebraic<I>
    fails DegreeTooHigh | Undefined {
  claim (fails DegreeTooHigh) == (@degree() * 2 > max_degree)
  claim (fails Undefined) == (@degree() * 2 <= max_degree and @sign() < 0)
  claim if succeeds { result.degree() <= max_degree }

  @root(2, max_degree)
}

// Returns the real root that has the same sign as this number. It builds a polynomial of `index`
// times the number's degree.
pub fn Algebraic.root(self, index: RootIndex, max_degree: DegreeLimit) -> Algebraic<I>
    fails DegreeTooHigh | Undefined {
  claim (fails DegreeTooHigh) == (@degree() * index > max_degree)
  claim (fails Undefined) == (@degree() * index <= max_degree and @sign() < 0 and index % 2 == 0)
  claim if succeeds { result.degree() <= max_degree }

  check_degree(i128(@degree()) * index, max_degree)
  is_negative = @sign() < 0
  if is_negative and index % 2 == 0 { fail Undefined.even_root_of_negative }

  size = @abs()
  single_out(irreducible_factors(resultant.of_root(@polynomial, index)), bits => {
    low = floor_root(size.enclosure(bits * index).low, index)
    interval = Interval { high: plus(low, 1), low, bits }
    if is_negative { interval.neg() } else { interval }
  })
}

fn Algebraic.sum(self, other: Algebraic<I>) -> Algebraic<I> {
  claim result.degree() <= @degree() * other.degree()
  claim if I.is_proved and result.degree() > 1 {
    result.interval.span().has_sum(@exact(), other.exact())
  }

  candidates = @candidates(other, resultant.of_sum(@polynomial, other.polynomial))
  single_out(candidates, bits => {
    interval = @enclosure(bits).add(other.enclosure(bits))
    prove if I.is_proved { interval.span().has_sum(@exact(), other.exact()) }
    interval
  })
}

fn Algebraic.product(self, other: Algebraic<I>) -> Algebraic<I> {
  claim result.degree() <= @degree() * other.degree()
  claim if I.is_proved and result.degree() > 1 {
    result.interval.span().has_product(@exact(), other.exact())
  }

  candidates = @candidates(other, resultant.of_product(@polynomial, other.polynomial))
  single_out(candidates, bits => {
    interval = @enclosure(bits).mul(other.enclosure(bits))
    prove if I.is_proved { interval.span().has_product(@exact(), other.exact()) }
    interval
  })
}

// Returns the irreducible factors of two numbers' resultant.
fn Algebraic.candidates(
  self,
  other: Algebraic<I>,
  eliminated: Polynomial<I>,
) -> List<Polynomial<I>> {
  claim every candidate in result { candidate.degree() <= eliminated.degree() }

  // A fraction only shifts or scales the other's roots, so there's just one factor to find.
  if @degree() == 1 or other.degree() == 1 { return [square_free(eliminated)] }
  irreducible_factors(eliminated)
}
