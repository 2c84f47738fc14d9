// Intervals whose ends are fractions with a power of two below, so that they never need reducing.

import ./integral { Integral, plus, power_of_two }

// The numbers from low / 2^bits to high / 2^bits.
pub data Interval<I: Integral> { low: I, high: I, bits: Size }

pub fn Interval.denominator(self) -> I { power_of_two(@bits) }

// Returns how many binary places are known: the interval is less than 1 / 2^precision wide.
pub fn Interval.precision(self) -> Int { @bits - @high.sub(@low).bit_length() }

// Returns the interval with each end moved out by 1 / 2^bits, so that all of this one is strictly
// inside it.
pub fn Interval.widened(self) -> Interval<I> {
  Interval { low: plus(@low, -1), high: plus(@high, 1), bits: @bits }
}

pub fn Interval.halves(self) -> (Interval<I>, Interval<I>) {
  middle = @low.add(@high)
  bits = @bits + 1
  (
    Interval { low: @low.shl(1), high: middle, bits },
    Interval { low: middle, high: @high.shl(1), bits },
  )
}
