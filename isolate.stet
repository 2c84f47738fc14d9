// Finds intervals that each hold one root of a polynomial, by Descartes' rule of signs.

import big
import ./integral { Integral, exact_values, magnitude, nearest_div, negated, power_of_two, sign_of }
import ./interval { Interval }
import ./polynomial { Polynomial }
import ./proofs/descartes { changes_sign_once, crosses_once, has_nonzero_ends, never_returns_to }
import ./variable { roots_scaled_by_bits, stretch, translate }

// Returns true only if the polynomial has exactly one root in the interval, and changes its sign
// there. It's true of every small enough interval around a root that isn't repeated.
pub fn isolates<I: Integral>(polynomial: Polynomial<I>, interval: Interval<I>) -> Bool {
  claim if I.is_proved and result {
    crosses_once(polynomial.terms(), interval.low_end(), interval.high_end())
  } by {
    descartes.rule_of_signs(
      polynomial.terms(),
      interval.low_end().n,
      interval.high_end().n,
      big.power(2, interval.bits),
    )
  }

  at_low = polynomial.scaled_value(interval.low, interval.denominator())
  at_high = polynomial.scaled_value(interval.high, interval.denominator())
  polynomial.degree() >= 1
    and interval.low.compare(interval.high) < 0
    and at_low.sign() != 0
    and at_high.sign() != 0
    and most_roots(polynomial, interval) == 1
}

// Returns an upper bound on the number of roots strictly inside the interval. It's too high by an
// even number, so a bound of 0 or 1 is exact.
pub fn most_roots<I: Integral>(polynomial: Polynomial<I>, interval: Interval<I>) -> Size {
  spec d = big.power(2, interval.bits)
  spec opened =
    descartes.opened_out(polynomial.terms(), interval.low_end().n, interval.high_end().n, d)
  claim if I.is_proved and result == 1 and has_nonzero_ends(opened) { changes_sign_once(opened) }

  // Change the variable so that the interval runs from 0 to 1.
  var terms = roots_scaled_by_bits(polynomial.coefficients, interval.bits)
  translate(edit terms, interval.low)
  stretch(edit terms, interval.high.sub(interval.low))

  // Change it again so that the interval is all the positive numbers, where the rule applies.
  terms.reverse()
  translate(edit terms, I.from_int(1))
  sign_changes(terms)
}

fn sign_changes<I: Integral>(terms: [I]) -> Size {
  spec values = exact_values(terms)
  claim if I.is_proved and result == 1 and has_nonzero_ends(values) { changes_sign_once(values) }

  var changes = 0, latest = 0
  for i, term in terms {
    invariant if i == 0 { changes == 0 and latest == 0 }
    invariant if I.is_proved and i > 0 and values[i - 1] != 0 { latest == sign_of(values[i - 1]) }
    invariant if I.is_proved and i > 0 and values[0] != 0 {
      first = sign_of(values[0])
      match changes {
        0 => latest == first and every j in 0..i { sign_of(values[j]) != -first }
        1 => latest == -first and never_returns_to(values[..i], first)
        else => true
      }
    }

    sign = term.sign()
    if sign == 0 { continue }
    if sign == -latest { changes += 1 }
    latest = sign
  }

  changes
}

// Returns an interval around each real root, from the lowest up. The polynomial mustn't have a
// repeated root, or a rational one, which could fall on a cut.
pub fn isolate_roots<I: Integral>(polynomial: Polynomial<I>) -> List<Interval<I>> {
  bound = root_bound(polynomial)
  subdivide(polynomial, Interval { low: negated(bound), high: bound, bits: 0 })
}

// Does the same for just the roots in an interval.
pub fn isolate_roots_in<I: Integral>(
  polynomial: Polynomial<I>,
  interval: Interval<I>,
) -> List<Interval<I>> {
  if is_beyond_roots(polynomial, interval) { [] } else { subdivide(polynomial, interval) }
}

// Far beyond every root, the rule of signs would need huge integers to find nothing.
pub fn is_beyond_roots<I: Integral>(polynomial: Polynomial<I>, interval: Interval<I>) -> Bool {
  bound = root_bound(polynomial).shl(interval.bits)
  interval.low.compare(bound) >= 0 or interval.high.compare(negated(bound)) <= 0
}

fn subdivide<I: Integral>(polynomial: Polynomial<I>, whole: Interval<I>) -> List<Interval<I>> {
  var found = List<Interval<I>>()
  var waiting: List<(Interval<I>, Size)> = [(whole, most_roots(polynomial, whole))]
  while waiting.pop() is some((interval, count)) {
    match count {
      0 => {}
      1 => found.push(interval)
      else => {
        (lower, upper) = interval.halves()
        for half in [upper, lower] {
          kept = most_roots(polynomial, half)
          waiting.push((if kept == count { close_in(polynomial, half, count) } else { half }, kept))
        }
      }
    }
  }

  found
}

// Returns a part of an interval that keeps its whole `count` from `most_roots`. The counts of
// separate parts never add up to more than that, so the rest has no root. Where roots are close
// together, each step doubles the digits that are known (Sagraloff), and halving would add one bit.
fn close_in<I: Integral>(
  polynomial: Polynomial<I>,
  start: Interval<I>,
  count: Size,
) -> Interval<I> {
  var interval = copy start, leap = 4
  loop {
    // Newton's method is misled if an end runs through the roots, so the ends are tried too.
    var cuts: List<I> = [I.from_int(0), power_of_two(leap)]
    if newton_cut(polynomial, interval, count, leap) is some(cut) { cuts.insert(0, cut) }

    guesses = cuts.map(cut => interval.around_cut(cut, leap))
    interval =
      guesses.first_where(guess => most_roots(polynomial, guess) == count) else return interval
    leap *= 2
  }
}

// Cuts the interval into 2^leap pieces, and returns the cut where Newton's method expects a root
// that's repeated `count` times, or none if that isn't between the ends.
fn newton_cut<I: Integral>(
  polynomial: Polynomial<I>,
  interval: Interval<I>,
  count: Size,
  leap: Size,
) -> I? {
  value = polynomial.scaled_value(interval.low, interval.denominator())
  slope = polynomial.derivative().scaled_value(interval.low, interval.denominator())
  if value.sign() * slope.sign() >= 0 { return none }

  rise = magnitude(slope).mul(interval.high.sub(interval.low))
  cut = nearest_div(magnitude(value).mul(I.from_int(count)).shl(leap), rise)
  if cut.sign() > 0 and cut.compare(power_of_two(leap)) < 0 { cut } else { none }
}

// Returns a number above every root's magnitude. Fujiwara showed that twice the largest of
// |coefficient / leading|^(1 / k) will do, where k is how far that term's power is below the degree.
fn root_bound<I: Integral>(polynomial: Polynomial<I>) -> I {
  leading_bits = polynomial.leading().bit_length()
  var bits = 0
  for i in 0..polynomial.degree() {
    ratio_bits = polynomial.coefficients[i].bit_length() - leading_bits + 1
    bits = max(bits, ratio_bits.ceil_div(polynomial.degree() - i))
  }

  power_of_two(bits + 1)
}
