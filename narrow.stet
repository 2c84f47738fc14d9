// Closes in on a root by Abbott's quadratic interval refinement. Once it's near, each step doubles
// the digits that are known, where halving the interval would add one bit.

import ./integral { Integral, magnitude, nearest_div }
import ./interval { Interval }
import ./polynomial { Polynomial }

// Returns a part of the interval that has the root, and is at most 1 / 2^bits wide. The polynomial
// has to have just one root in the interval, and change its sign there.
pub fn narrow<I: Integral>(
  polynomial: Polynomial<I>,
  start: Interval<I>,
  bits: Size,
) -> Interval<I> {
  var bracket = Bracket.new(polynomial, start), leap = 2
  loop {
    missing = bits - bracket.interval.precision()
    if missing <= 0 { return bracket.interval }

    guess = Bracket.new(polynomial, bracket.secant_guess(min(leap, missing + 2)))
    if guess.has_root() {
      bracket = guess
      leap *= 2
    } else {
      (lower, upper) = bracket.interval.halves()
      bracket = Bracket.new(polynomial, lower)
      if not bracket.has_root() { bracket = Bracket.new(polynomial, upper) }
      leap = max(leap / 2, 2)
    }
  }
}

// An interval, with the polynomial's scaled values at its ends.
data Bracket<I: Integral> { interval: Interval<I>, at_low: I, at_high: I }

fn Bracket.new(polynomial: Polynomial<I>, take interval: Interval<I>) -> Bracket<I> {
  at_low = polynomial.scaled_value(interval.low, interval.denominator())
  at_high = polynomial.scaled_value(interval.high, interval.denominator())
  Bracket { interval, at_low, at_high }
}

fn Bracket.has_root(self) -> Bool { @at_low.sign() != @at_high.sign() }

// Cuts the interval into 2^leap pieces, and returns those that touch the cut nearest to where a
// straight line between the ends would cross zero.
fn Bracket.secant_guess(self, leap: Size) -> Interval<I> {
  drop = @at_low.sub(@at_high)
  cut = nearest_div(magnitude(@at_low).shl(leap), magnitude(drop))
  @interval.around_cut(cut, leap)
}
