// Intervals whose ends are fractions with a power of two below, so that they never need reducing.

import big
import ./integral { Integral, ceil_div, negated, plus, power_of_two, repeated_product }
import ./polynomial { Polynomial }
import ./proofs/descartes { Fraction }
import ./proofs/span { Span, corners_bound_products, ends_bound_reciprocals }

// The numbers from low / 2^bits to high / 2^bits.
pub data Interval<I: Integral> { low: I, high: I, bits: Size }

pub fn Interval.denominator(self) -> I { power_of_two(@bits) }

pub spec fn Interval.span(self) -> Span {
  Span { low: @low.exact_value(), high: @high.exact_value(), d: big.power(2, @bits) }
}

pub spec fn Interval.low_end(self) -> Fraction {
  Fraction { n: @low.exact_value(), d: big.power(2, @bits) }
}

pub spec fn Interval.high_end(self) -> Fraction {
  Fraction { n: @high.exact_value(), d: big.power(2, @bits) }
}

// Returns how many binary places are known: the interval is less than 1 / 2^precision wide.
pub fn Interval.precision(self) -> Int { @bits - @high.sub(@low).bit_length() }

// Returns the interval with each end moved out by 1 / 2^bits, so that all of this one is strictly
// inside it.
pub fn Interval.widened(self) -> Interval<I> {
  claim if I.is_proved { result.span().has_all(@span()) }

  Interval { low: plus(@low, -1), high: plus(@high, 1), bits: @bits }
}

pub fn Interval.halves(self) -> (Interval<I>, Interval<I>) {
  middle = @low.add(@high)
  bits = @bits + 1
  (
    Interval { low: @low.shl(1), high: middle, bits },
    Interval { low: middle, high: @high.shl(1), bits },
  )
}

// Cuts the interval into 2^leap pieces, and returns the one or two that touch a cut. The cuts are
// numbered from 0 at the low end to 2^leap at the high end.
pub fn Interval.around_cut(self, cut: I, leap: Size) -> Interval<I> {
  first = if cut.sign() == 0 { cut } else { plus(cut, -1) }
  last = if cut.compare(power_of_two(leap)) == 0 { cut } else { plus(cut, 1) }

  origin = @low.shl(leap)
  piece_width = @high.sub(@low)
  Interval {
    low: origin.add(first.mul(piece_width)),
    high: origin.add(last.mul(piece_width)),
    bits: @bits + leap,
  }
}

// Arithmetic
//
// Each result has the answer for every number in the operands. It keeps their denominator, so its
// ends are rounded outward.

pub fn Interval.neg(self) -> Interval<I> {
  claim if I.is_proved { result.span().has_negations(@span()) }

  Interval { low: negated(@high), high: negated(@low), bits: @bits }
}

pub fn Interval.add(self, other: Interval<I>) -> Interval<I> {
  require @bits == other.bits
  claim if I.is_proved { result.span().has_sums(@span(), other.span()) }

  Interval { low: @low.add(other.low), high: @high.add(other.high), bits: @bits }
}

pub fn Interval.mul(self, other: Interval<I>) -> Interval<I> {
  require @bits == other.bits
  claim if I.is_proved { result.span().has_products(@span(), other.span()) } by {
    corners_bound_products(result.span(), @span(), other.span())
  }

  (least_at_low, most_at_low) = in_order(@low.mul(other.low), @low.mul(other.high))
  (least_at_high, most_at_high) = in_order(@high.mul(other.low), @high.mul(other.high))
  Interval {
    low: in_order(least_at_low, least_at_high).0.floor_div(@denominator()),
    high: ceil_div(in_order(most_at_low, most_at_high).1, @denominator()),
    bits: @bits,
  }
}

fn in_order<I: Integral>(take a: I, take b: I) -> (I, I) {
  if a.compare(b) <= 0 { (a, b) } else { (b, a) }
}

pub fn Interval.pow(self, exponent: u64) -> Interval<I> {
  one = Interval { low: @denominator(), high: @denominator(), bits: @bits }
  repeated_product(one, self, exponent, (a, b) => a.mul(b))
}

// Returns an interval that has the polynomial's value at every number in this one.
pub fn Interval.image(self, polynomial: Polynomial<I>) -> Interval<I> {
  var value = Interval { low: I.from_int(0), high: I.from_int(0), bits: @bits }
  for coefficient in reverse polynomial.coefficients {
    term = coefficient.shl(@bits)
    value = value.mul(self).add(Interval { low: term, high: term, bits: @bits })
  }

  value
}

// Returns none if the interval has 0 in it.
pub fn Interval.reciprocal(self) -> Interval<I>? {
  claim if I.is_proved and result is some(inverse) { inverse.span().has_reciprocals(@span()) } by {
    if result is some(found) { ends_bound_reciprocals(found.span(), @span()) }
  }

  if @low.sign() * @high.sign() <= 0 { return none }

  one = @denominator().mul(@denominator())
  Interval { low: one.floor_div(@high), high: ceil_div(one, @low), bits: @bits }
}
