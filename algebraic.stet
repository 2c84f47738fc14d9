// Real algebraic numbers: the real roots of polynomials with integer coefficients, held exactly.
//
// This file has the types, and the calls that make a number or take one apart. The other calls are
// in the parts, each of which begins with its public ones.

pub module

part algebraic/arithmetic
part algebraic/values
part algebraic/solving
part algebraic/comparing
part algebraic/digits
part algebraic/printing
part algebraic/reading

import big { Integer }
import ./cell { Cell }
import ./disc { Disc }
import ./factoring/factor { irreducible_factors }
import ./integral { Integral, floor_root, negated, plus, power, power_of_two }
import ./interval { Interval }
import ./isolate { isolate_roots, isolates, most_roots }
import ./minimal
import ./narrow { narrow }
import ./notation { WrittenFraction, WrittenRoot, read_number }
import ./polynomial { Polynomial }
import ./proofs/descartes { Fraction }
import ./proofs/root { Root, floor_gives_rounding, floors_give_order, is_one_point, same_if_inside }
import ./reduced { Reduced, Term }
import ./resultant
import ./rounding { rounds_up, with_point }
import ./square_free { square_free }

// The one root that a polynomial has in an interval. The polynomial is primitive and irreducible,
// so it's the number's minimal polynomial, and equal numbers have the same one.
pub type Algebraic<I: Integral> { polynomial: Polynomial<I>, interval: Interval<I> }
  claim @polynomial.degree() >= 1
  claim isolates(@polynomial, @interval)
  claim if I.is_proved { @exact().is_isolated() }

// The real number that this stands for.
spec fn Algebraic.exact(self) -> Root {
  Root { terms: @polynomial.terms(), low: @interval.low_end(), high: @interval.high_end() }
}

// Is -1, 0 or 1, as the number is below, at or above n / d.
spec fn Algebraic.versus(self, n: Int, d: Int) -> Int { @exact().versus(Fraction { n, d }) }

// The numbers over Stet's own big integers.
pub type Real = Algebraic<Integer>

// The highest degree of polynomial that an operation may build.
pub type DegreeLimit = Int where it >= 1

// Which root to take: 2 for a square root, 3 for a cube root, and so on.
pub type RootIndex = Int where it >= 1

// A real root of an equation. Its multiplicity is odd if the equation's value changes sign there,
// and even if it only touches 0.
pub data Solution<I: Integral> { root: Algebraic<I>, multiplicity: Int }

// An operation was refused, since it would have had to build a polynomial of this degree. A degree
// that doesn't fit is given as the largest i128.
pub data DegreeTooHigh { degree: i128, max_degree: DegreeLimit }

DegreeTooHigh is Shown {
  fn text(self) -> LogLine {
    "this needs a polynomial of degree {@degree}, and max_degree is {@max_degree}"
  }
}

// An operation has no answer.
pub type Undefined = division_by_zero | even_root_of_negative | zero_polynomial

Undefined is Shown {
  fn text(self) -> LogLine {
    match self {
      :division_by_zero => "division by zero"
      :even_root_of_negative => "a negative number has no real root of an even index"
      :zero_polynomial => "every number is a root of the zero polynomial"
    }
  }
}

// A text is malformed, or it's well formed but doesn't name one number.
pub type Unreadable = malformed | no_such_root | several_roots

Unreadable is Shown {
  fn text(self) -> LogLine {
    match self {
      :malformed => "the text isn't in a form that a number prints as"
      :no_such_root => "the polynomial has no root with that sign and those digits"
      :several_roots => "several roots have that sign and those digits, so more places are needed"
    }
  }
}

// Making numbers

pub fn Algebraic.from_int(n: Int) -> Algebraic<I> { Algebraic.from_big(I.from_int(n)) }

pub fn Algebraic.from_big(n: I) -> Algebraic<I> { quotient(n, I.from_int(1)) }

pub fn Algebraic.from_fraction(numerator: Int, denominator: Int) -> Algebraic<I> fails Undefined {
  claim if I.is_proved { fails == (denominator == 0) }

  Algebraic.from_fraction_big(I.from_int(numerator), I.from_int(denominator))
}

pub fn Algebraic.from_fraction_big(numerator: I, denominator: I) -> Algebraic<I> fails Undefined {
  claim fails == (denominator.sign() == 0)

  if denominator.sign() == 0 { fail Undefined.division_by_zero }
  quotient(numerator, denominator)
}

// Returns each real root once, from the lowest up. The coefficients start with the constant term,
// so x^2 - 2 is [-2, 0, 1].
pub fn Algebraic.roots(coefficients: [Int], max_degree: DegreeLimit) -> List<Algebraic<I>>
    fails DegreeTooHigh | Undefined {
  claim (fails DegreeTooHigh)
    == any i in 0..coefficients.size { i > max_degree and I.from_int(coefficients[i]).sign() != 0 }
  claim (fails Undefined) == every n in coefficients { I.from_int(n).sign() == 0 }
  claim if succeeds {
    every root in result { root.degree() <= max_degree }
  }

  Algebraic.roots_big(coefficients.map(n => I.from_int(n)), max_degree)
}

pub fn Algebraic.roots_big(coefficients: [I], max_degree: DegreeLimit) -> List<Algebraic<I>>
    fails DegreeTooHigh | Undefined {
  claim (fails DegreeTooHigh)
    == any i in 0..coefficients.size { i > max_degree and coefficients[i].sign() != 0 }
  claim (fails Undefined) == every n in coefficients { n.sign() == 0 }
  claim if succeeds {
    every root in result { root.degree() <= max_degree }
  }

  polynomial = Polynomial.new(copy coefficients)
  if polynomial.is_zero() { fail Undefined.zero_polynomial }
  check_degree(polynomial.degree(), max_degree)

  var roots =
    irreducible_factors(polynomial).flat_map(factor => roots_of_factor(factor, isolate_roots))
  roots.sort_with((a, b) => a.compare(b) < 0)
  roots
}

// Taking them apart

// Returns the degree of the minimal polynomial, which is 1 for a rational number.
pub fn Algebraic.degree(self) -> Int { @polynomial.degree() }

// Returns the minimal polynomial's coefficients, starting with the constant term. They have no
// common factor, and the last is positive.
pub fn Algebraic.coefficients(self) -> List<I> { @polynomial.coefficients }

// Returns a fraction below the number and one above it, between which its polynomial has no other
// root. Equal numbers may give different ones.
pub fn Algebraic.bounds(self) -> (Algebraic<I>, Algebraic<I>) {
  denominator = @interval.denominator()
  (quotient(@interval.low, denominator), quotient(@interval.high, denominator))
}

// Returns the numerator and the positive denominator in lowest terms, or none if it's irrational.
pub fn Algebraic.to_fraction(self) -> (I, I)? {
  if @degree() == 1 { (negated(@polynomial.coefficient(0)), @polynomial.leading()) } else { none }
}

// What the parts share

// Every number is made here.
fn checked<I: Integral>(polynomial: Polynomial<I>, interval: Interval<I>) -> Algebraic<I>? {
  claim if result is some(number) { number.degree() == polynomial.degree() }
  claim if result is some(number) { identical(number.interval, interval) }

  if isolates(polynomial, interval) { Algebraic { polynomial, interval } } else { none }
}

// Returns the root of a primitive polynomial of degree 1.
fn rational<I: Integral>(line: Polynomial<I>) -> Algebraic<I> {
  claim result.degree() == line.degree()

  floor = negated(line.coefficient(0)).floor_div(line.leading())
  interval = Interval { low: floor, high: floor, bits: 0 }.widened()
  checked(line, interval) else panic("a number is less than 1 from its floor")
}

fn quotient<I: Integral>(numerator: I, denominator: I) -> Algebraic<I> {
  rational(resultant.of_fraction(numerator, denominator))
}

// Returns an irreducible polynomial's root if that's a fraction, and otherwise each root that
// `search` isolates.
fn roots_of_factor<I: Integral>(
  factor: Polynomial<I>,
  search: fn(Polynomial<I>) -> List<Interval<I>>,
) -> List<Algebraic<I>> {
  claim every root in result { root.degree() == factor.degree() }

  if factor.degree() == 1 { return [rational(factor)] }
  search(factor).map(interval => checked(factor, interval) else panic("it's isolated"))
}

// The binary places that a search starts with. It doubles them until they're enough.
const first_precision = 8

// Returns the number that `enclose` closes in on as it's asked for more binary places, which has to
// be a root of one of these irreducible polynomials. `enclose` gives none if it needs more places.
fn single_out<I: Integral>(
  candidates: [Polynomial<I>],
  enclose: fn(Size) -> Interval<I>?,
) -> Algebraic<I> {
  claim any candidate in candidates { result.degree() == candidate.degree() }

  var remaining = copy candidates, bits = first_precision
  loop {
    invariant every kept in remaining {
      any candidate in candidates { kept.degree() == candidate.degree() }
    }

    if remaining is [only] and only.degree() == 1 { return rational(only) }

    if enclose(bits)?.widened() is some(interval) {
      remaining.retain(candidate => most_roots(candidate, interval) > 0)
      if remaining.is_empty() { panic("the result is a root of one of the candidates") }
      if remaining is [only] and checked(only, interval) is some(number) { return number }
    }

    bits *= 2
  }
}

// Returns an interval around the number that's 1 / 2^bits wide.
fn Algebraic.enclosure(self, bits: Size) -> Interval<I> {
  claim if I.is_proved { result.span().has_root(@exact()) }

  low = @floor_times(power_of_two(bits))
  Interval { high: plus(low, 1), low, bits }
}

fn check_degree(degree: i128, max_degree: DegreeLimit) {
  if degree > max_degree { fail DegreeTooHigh { degree, max_degree } }
}
