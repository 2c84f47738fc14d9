// Laws that are proved of the package over big.Integer, whose arithmetic has exact claims. Nothing
// imports this file.

import big { Integer, is_rounded_quotient }
import ./algebraic { DegreeLimit, DegreeTooHigh, Real, RootIndex }
import ./factoring/factor { irreducible_factors }
import ./interval { Interval }
import ./resultant
import ./rounding { rounds_up }

// Every call that takes a degree limit.
pub type Call =
  | add(Real)
  | sub(Real)
  | mul(Real)
  | div(Real)
  | sqrt
  | root(RootIndex)
  | roots(List<Int>)
  | roots_big(List<Integer>)

// A call that's refused for its degree hasn't begun to build its polynomial, or to factor one.
pub fn refusal_comes_first(x: Real, call: Call, max_degree: DegreeLimit) {
  claim if fails DegreeTooHigh(_) {
    resultant.of_sum never called
      and resultant.of_product never called
      and resultant.of_root never called
      and resultant.of_negation never called
      and resultant.of_reciprocal never called
      and irreducible_factors never called
  }

  match call {
    :add(y) => _ = x.add(y, max_degree)
    :sub(y) => _ = x.sub(y, max_degree)
    :mul(y) => _ = x.mul(y, max_degree)
    :div(y) => _ = x.div(y, max_degree)
    :sqrt => _ = x.sqrt(max_degree)
    :root(index) => _ = x.root(index, max_degree)
    :roots(coefficients) => _ = Real.roots(coefficients, max_degree)
    :roots_big(coefficients) => _ = Real.roots_big(coefficients, max_degree)
  }
}

// Says whether the interval has the fraction numerator / denominator.
spec fn has(interval: Interval<Integer>, numerator: Int, denominator: Int) -> Bool {
  scaled = numerator * big.power(2, interval.bits)
  interval.low.value() * denominator <= scaled <= interval.high.value() * denominator
}

pub proof fn negation_is_enclosed(x: Interval<Integer>, a: Int, d: Int) {
  require d > 0, has(x, a, d)
  claim has(x.neg(), -a, d)
}

pub proof fn sum_is_enclosed(x: Interval<Integer>, y: Interval<Integer>, a: Int, b: Int, d: Int) {
  require d > 0, x.bits == y.bits, has(x, a, d), has(y, b, d)
  claim has(x.add(y), a + b, d)
}

pub proof fn product_is_enclosed(
  x: Interval<Integer>,
  y: Interval<Integer>,
  a: Int,
  b: Int,
  d: Int,
) {
  require d > 0, x.bits == y.bits, has(x, a, d), has(y, b, d)
  claim if x.mul(y) returns product { has(product, a * b, d * d) }

  if x.mul(y) returns product {
    spec s = big.power(2, x.bits)
    spec low = product.low.value()
    spec high = product.high.value()
    spec xl = x.low.value()
    spec xh = x.high.value()
    spec yl = y.low.value()
    spec yh = y.high.value()
    prove x.denominator().value() == s
    prove low * s <= xl * yl, low * s <= xl * yh, low * s <= xh * yl, low * s <= xh * yh
    prove high * s >= xl * yl, high * s >= xl * yh, high * s >= xh * yl, high * s >= xh * yh
    above_the_corners(low, xl, xh, yl, yh, a, b, d, s)
    above_the_corners(-high, -xh, -xl, yl, yh, -a, b, d, s)
  }
}

// A product is least at a corner. The ends are in units of 1 / s, and a and b in units of 1 / d.
proof fn above_the_corners(
  bound: Int,
  xl: Int,
  xh: Int,
  yl: Int,
  yh: Int,
  a: Int,
  b: Int,
  d: Int,
  s: Int,
) {
  require d > 0, s > 0, xl * d <= a * s <= xh * d, yl * d <= b * s <= yh * d
  require bound * s <= xl * yl, bound * s <= xl * yh, bound * s <= xh * yl, bound * s <= xh * yh
  claim bound * (d * d) <= a * b * s
}

// The reciprocal of a / d is written as (a * d) / (a * a), which has a positive denominator.
pub proof fn reciprocal_is_enclosed(x: Interval<Integer>, a: Int, d: Int) {
  require d > 0, has(x, a, d)
  claim if x.reciprocal() is some(inverse) { a != 0 and has(inverse, a * d, a * a) }

  if x.reciprocal() is some(inverse) {
    spec s = big.power(2, x.bits)
    spec xl = x.low.value()
    spec xh = x.high.value()
    spec low = inverse.low.value()
    spec high = inverse.high.value()
    prove x.denominator().value() == s
    if xl > 0 {
      prove xh > 0, a > 0
      positive_reciprocal(low, high, xl, xh, a, d, s)
    } else {
      positive_reciprocal(-high, -low, -xh, -xl, -a, d, s)
    }
  }
}

// For positive numbers, the reciprocal of the high end is the lowest, and of the low end the
// highest.
proof fn positive_reciprocal(low: Int, high: Int, xl: Int, xh: Int, a: Int, d: Int, s: Int) {
  require d > 0, s > 0, a > 0, xl > 0, xl * d <= a * s <= xh * d
  require low * xh <= s * s <= high * xl
  claim low * (a * a) <= a * d * s <= high * (a * a)

  mul_monotonic(low * xh, s * s, d)
}

pub proof fn halves_lose_nothing(x: Interval<Integer>, a: Int, d: Int) {
  require d > 0
  claim if x.halves() returns (lower, upper) {
    has(x, a, d) == (has(lower, a, d) or has(upper, a, d))
  }
}

// Each way of rounding means what it does for big.Integer's division.
pub proof fn rounding_is_standard(rounding: Round, floor: Int, rest: Int, d: Int) {
  require 0 < rest < d

  spec versus_half = if 2 * rest < d { -1 } else if 2 * rest == d { 0 } else { 1 }
  spec goes_up = rounds_up(rounding, floor < 0, floor % 2 != 0, versus_half)
  claim is_rounded_quotient(if goes_up { floor + 1 } else { floor }, floor * d + rest, d, rounding)
}
