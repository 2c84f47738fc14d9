// Laws that are proved of the package over big.Integer, whose arithmetic has exact claims. Nothing
// imports this file.

import big { Integer, is_rounded_quotient }
import ./algebraic { DegreeLimit, DegreeTooHigh, Real, RootIndex, Unreadable }
import ./factoring/factor { irreducible_factors }
import ./integral { Integral }
import ./interval { Interval }
import ./notation { WrittenRoot }
import ./numeral { Numeral }
import ./polynomial { Polynomial }
import ./proofs/descartes { Fraction }
import ./reduced { Reduced }
import ./resultant
import ./rounding { rounds_up }
import ./square_free { square_free }

// Most claims begin with `if I.is_proved`, so without this they could all say nothing.
pub proof fn claims_apply_to_big_integers(n: Integer) {
  claim Integer.is_proved and n.exact_value() == n.value()
}

// Every call that takes a degree limit is a Call or a Problem.
pub type Call = on_number(Operation) | roots(List<Int>) | roots_big(List<Integer>)
pub type Operation = add(Real) | sub(Real) | mul(Real) | div(Real) | sqrt | root(RootIndex)
pub type Problem = equation(List<Real>) | curve(List<List<Int>>) | curve_big(List<List<Integer>>)

// A call that's refused for its degree hasn't begun to build its polynomial, or to factor one.
pub fn refusal_comes_first(x: Real, call: Call, max_degree: DegreeLimit) {
  claim if fails DegreeTooHigh(_) {
    resultant.of_sum never called
      and resultant.of_product never called
      and resultant.of_root never called
      and resultant.of_negation never called
      and resultant.of_reciprocal never called
      and irreducible_factors never called
      and square_free never called
      and Polynomial.primitive never called
  }

  match call {
    :on_number(operation) => refusal_does_no_arithmetic(x, operation, max_degree)
    :roots(coefficients) => _ = Real.roots(coefficients, max_degree)
    :roots_big(coefficients) => _ = Real.roots_big(coefficients, max_degree)
  }
}

// An operation on a number that's refused for its degree hasn't done any arithmetic at all.
pub fn refusal_does_no_arithmetic(x: Real, operation: Operation, max_degree: DegreeLimit) {
  claim if fails DegreeTooHigh(_) {
    Integer.add never called
      and Integer.sub never called
      and Integer.mul never called
      and Integer.div_rem_floor never called
  }

  match operation {
    :add(y) => _ = x.add(y, max_degree)
    :sub(y) => _ = x.sub(y, max_degree)
    :mul(y) => _ = x.mul(y, max_degree)
    :div(y) => _ = x.div(y, max_degree)
    :sqrt => _ = x.sqrt(max_degree)
    :root(index) => _ = x.root(index, max_degree)
  }
}

// An equation or a curve that's refused for its degree hasn't had a number put into any polynomial,
// and hasn't begun to build its resultant, or to factor one.
pub fn refusal_comes_before_solving(x: Real, problem: Problem, max_degree: DegreeLimit) {
  claim if fails DegreeTooHigh(_) {
    Reduced.new never called
      and resultant.of_equation never called
      and irreducible_factors never called
  }

  match problem {
    :equation(coefficients) => _ = Real.solve(coefficients, max_degree)
    :curve(curve) => _ = x.solve_curve(curve, max_degree)
    :curve_big(curve) => _ = x.solve_curve_big(curve, max_degree)
  }
}

// Text that's malformed or above the limit is refused before any of its digits are made into a big
// integer, and before its polynomial is built.
pub fn refusal_comes_before_converting(text: Str, max_degree: DegreeLimit) {
  claim never uses Numeral.value except [algebraic.named_fraction, algebraic.named_root]
  claim never uses WrittenRoot.polynomial except [algebraic.named_root]
  claim if (fails DegreeTooHigh(_)) or (fails Unreadable.malformed) {
    algebraic.named_fraction never called and algebraic.named_root never called
  }

  _ = Real.parse(text, max_degree)
}

pub proof fn halves_lose_nothing(x: Interval<Integer>, a: Fraction) {
  claim if x.halves() returns (lower, upper) {
    x.span().has(a) == (lower.span().has(a) or upper.span().has(a))
  }
}

// Each way of rounding means what it does for big.Integer's division.
pub proof fn rounding_is_standard(rounding: Round, floor: Int, rest: Int, d: Int) {
  require 0 < rest < d

  spec versus_half = if 2 * rest < d { -1 } else if 2 * rest == d { 0 } else { 1 }
  spec goes_up = rounds_up(rounding, floor < 0, floor % 2 != 0, versus_half)
  claim is_rounded_quotient(if goes_up { floor + 1 } else { floor }, floor * d + rest, d, rounding)
}
