// Solves equations and curves whose coefficients are algebraic numbers.
//
// Each call returns every real root once, from the lowest up, with its multiplicity.

part of algebraic

// Solves an equation whose coefficients are any numbers, starting with the constant term. Zeros at
// the top are dropped. What counts against the limit is the equation's degree times that of every
// coefficient, equal ones included.
pub fn Algebraic.solve(coefficients: [Algebraic<I>], max_degree: DegreeLimit) -> List<Solution<I>>
    fails DegreeTooHigh | Undefined {
  claim every top in 0..coefficients.size {
    if is_top(coefficients, top) {
      (fails DegreeTooHigh) == (top * degree_product(coefficients[..top + 1]) > max_degree)
    }
  }

  claim (fails Undefined) == every x in coefficients { x.sign() == 0 }
  claim if succeeds {
    every found in result { found.root.degree() <= max_degree }
  }

  top = coefficients.find_last_where(x => x.sign() != 0) else fail Undefined.zero_polynomial
  kept = coefficients[..top + 1]
  check_degree(counted_degree(kept), max_degree)

  (numbers, terms) = as_terms(kept)
  solutions(numbers, terms)
}

// Solves a curve for y, with this number as x. The curve has a polynomial in x for each power of y,
// so x^2 + y^2 - 4 is [[-4, 0, 1], [], [1]]. It builds a polynomial of the number's degree times
// the highest power of y, before x is put in.
pub fn Algebraic.solve_curve(self, curve: [List<Int>], max_degree: DegreeLimit) -> List<Solution<I>>
    fails DegreeTooHigh | Undefined {
  claim (fails DegreeTooHigh) == any i in 0..curve.size {
    @degree() * i > max_degree and curve[i].any(n => I.from_int(n).sign() != 0)
  }

  claim (fails Undefined)
    == (not (fails DegreeTooHigh)
      and every p in curve { @reduce(p.map(n => I.from_int(n))).is_zero() })
  claim if succeeds {
    every found in result { found.root.degree() <= max_degree }
  }

  @solve_curve_big(curve.map(coefficients => coefficients.map(n => I.from_int(n))), max_degree)
}

pub fn Algebraic.solve_curve_big(
  self,
  curve: [List<I>],
  max_degree: DegreeLimit,
) -> List<Solution<I>> fails DegreeTooHigh | Undefined {
  claim (fails DegreeTooHigh) == any i in 0..curve.size {
    @degree() * i > max_degree and curve[i].any(n => n.sign() != 0)
  }

  claim (fails Undefined)
    == (not (fails DegreeTooHigh) and every p in curve { @reduce(p).is_zero() })
  claim if succeeds {
    every found in result { found.root.degree() <= max_degree }
  }

  if curve.find_last_where(coefficients => coefficients.any(n => n.sign() != 0)) is some(highest) {
    check_degree(i128(@degree()) * highest, max_degree)
  }

  terms = curve.map(coefficients => Term { number: 0, value: @reduce(coefficients) })
  top = terms.find_last_where(term => not term.value.is_zero()) else fail Undefined.zero_polynomial
  prove curve[top].any(n => n.sign() != 0)
  prove degree_product([self]) == @degree()
  solutions([self], terms[..top + 1])
}

// Finding the roots

// Writes each coefficient as a polynomial in one of some numbers, after multiplying them all by the
// fractions' least common denominator. A fraction is then a constant, in the first number.
fn as_terms<I: Integral>(coefficients: [Algebraic<I>]) -> (List<Algebraic<I>>, List<Term<I>>) {
  claim degree_product(result.0) <= degree_product(coefficients)
  claim result.1.size == coefficients.size

  var scale = I.from_int(1)
  for coefficient in coefficients {
    if coefficient.to_fraction() is some((_, denominator)) {
      scale = scale.mul(denominator.floor_div(denominator.gcd(scale)))
    }
  }

  var numbers: List<Algebraic<I>> = [Algebraic.from_int(0)], terms = List<Term<I>>()
  for i, coefficient in coefficients {
    invariant degree_product(numbers) <= degree_product(coefficients[..i])

    proof one_more_degree(coefficients[..i], coefficient)
    proof one_more_degree(numbers, coefficient)
    prove identical(coefficients[..i + 1], coefficients[..i] + [coefficient])
    if coefficient.to_fraction() is some((numerator, denominator)) {
      whole = numerator.mul(scale.floor_div(denominator))
      terms.push(Term { number: 0, value: numbers[0].reduce([whole]) })
    } else {
      number = numbers.find(coefficient) else numbers.size
      if number == numbers.size { numbers.push(coefficient) }
      terms.push(Term { number, value: coefficient.reduce([I.from_int(0), scale]) })
    }
  }

  (numbers, terms)
}

// Solves an equation whose terms are polynomials in these numbers, and whose top term isn't 0.
fn solutions<I: Integral>(numbers: [Algebraic<I>], terms: [Term<I>]) -> List<Solution<I>> {
  claim every found in result {
    found.root.degree() <= (terms.size - 1) * degree_product(numbers)
  }

  if terms.size == 1 { return [] }

  // The resultant has the roots of the related equations too, whose multiplicity here is 0.
  eliminated = resultant.of_equation(numbers.map(x => x.polynomial), terms)
  factors = irreducible_factors(eliminated)
  roots = factors.flat_map(factor => roots_of_factor(factor, isolate_roots))

  // Without this step, the search runs past its limit in an importer's program.
  prove every root in roots { root.degree() <= eliminated.degree() }

  var found = List<Solution<I>>()
  for root in roots {
    invariant every kept in found { kept.root.degree() <= eliminated.degree() }

    multiplicity = root.multiplicity_in(numbers, terms, factors)
    if multiplicity > 0 { found.push(Solution { root, multiplicity }) }
  }

  found.sort_with((a, b) => a.root.compare(b.root) < 0)
  found
}

// Every root of the equation, real or complex, is a root of one of its resultant's factors. So once
// this number is their only root in a disc, any that the equation has in there are this one.
fn Algebraic.multiplicity_in(
  self,
  numbers: [Algebraic<I>],
  terms: [Term<I>],
  factors: [Polynomial<I>],
) -> Size {
  var bits = first_precision
  loop {
    // Near a repeated root the value is as small as a power of the distance, and the coefficients'
    // errors have to be smaller still.
    near = numbers.map(number => number.enclosure(bits * terms.size))
    coefficients = terms.map(term => term.value.enclosure(near[term.number]))

    disc = Disc.around(@enclosure(bits), terms.size - 1)
    if disc.count_roots_within(coefficients) is some(count) {
      if count == 0 or disc.has_one_root(factors) { return count }
    }

    bits *= 2
  }
}

// The degree that counts against the limit

fn counted_degree<I: Integral>(coefficients: [Algebraic<I>]) -> i128 {
  spec top = coefficients.size - 1
  require not coefficients.is_empty()
  claim result == min(top * degree_product(coefficients), i128.max_value())

  var degree = i128(coefficients.size - 1)
  spec var exact = top
  for i, coefficient in coefficients {
    invariant exact == top * degree_product(coefficients[..i])
    invariant exact >= 0 and degree == min(exact, i128.max_value())

    proof one_more_degree(coefficients[..i], coefficient)
    prove identical(coefficients[..i + 1], coefficients[..i] + [coefficient])
    spec exact *= coefficient.degree()
    degree = degree.checked_mul(coefficient.degree()) else i128.max_value()
  }

  degree
}

spec fn is_top<I: Integral>(coefficients: [Algebraic<I>], top: Int) -> Bool {
  every i in top..coefficients.size { (coefficients[i].sign() != 0) == (i == top) }
}

spec fn degree_product<I: Integral>(numbers: [Algebraic<I>]) -> Int {
  resultant.product_of(numbers.map(x => x.degree()))
}

proof fn one_more_degree<I: Integral>(numbers: [Algebraic<I>], next: Algebraic<I>) {
  claim degree_product(numbers + [next]) == degree_product(numbers) * next.degree()
  claim degree_product(numbers) <= degree_product(numbers + [next])
}
