// Finds the roots that begin with some digits, without telling apart any that don't. That could
// take far longer, if two of them are very close.

import ./integral { Integral, ceil_div, plus }
import ./interval { Interval }
import ./isolate { is_beyond_roots, isolate_roots_in, most_roots }
import ./polynomial { Polynomial }
import ./variable { roots_scaled }

// The numbers between low / scale and (low + 1) / scale. If the scale is a power of ten, they're
// those that have one sign and the same digits to that place.
pub data Cell<I: Integral> { low: I, scale: I }

pub fn Cell.is_inside(self, interval: Interval<I>) -> Bool {
  rough = @rounded_out(interval.bits)
  rough.low.compare(interval.low) >= 0 and rough.high.compare(interval.high) <= 0
}

// Returns an upper bound on the number of roots in the cell, which is exact if it's 0 or 1.
pub fn Cell.most_roots(self, polynomial: Polynomial<I>) -> Size {
  most_roots(@magnify(polynomial), @magnified())
}

// Returns an interval around each root in the cell, or around one root that may be just outside it.
// The polynomial mustn't have a repeated root, or a rational one.
pub fn Cell.isolate_roots_near(self, polynomial: Polynomial<I>) -> List<Interval<I>> {
  // A rough interval is usually enough. It's quicker to search if the cell has many places, and it
  // doesn't give the number huge bounds, which would slow each later call.
  var bits = 8
  while bits < @scale.bit_length() {
    rough = @rounded_out(bits)
    if is_beyond_roots(polynomial, rough) { return [] }

    count = most_roots(polynomial, rough)
    if count <= 1 { return List.filled(count, rough) }
    bits *= 2
  }

  isolate_roots_in(@magnify(polynomial), @magnified()).map(part => @shrink(polynomial, part))
}

fn Cell.rounded_out(self, bits: Size) -> Interval<I> {
  Interval {
    low: @low.shl(bits).floor_div(@scale),
    high: ceil_div(plus(@low, 1).shl(bits), @scale),
    bits,
  }
}

// The cell's ends aren't binary fractions, so to search just the cell, everything is multiplied by
// the scale.
fn Cell.magnified(self) -> Interval<I> { Interval { low: @low, high: plus(@low, 1), bits: 0 } }

fn Cell.magnify(self, polynomial: Polynomial<I>) -> Polynomial<I> {
  Polynomial.new(roots_scaled(polynomial.coefficients, @scale))
}

// Divides an interval around a magnified root by the scale. Its ends are rounded inward, so that it
// gains no root, and finely enough that it keeps its own.
fn Cell.shrink(self, polynomial: Polynomial<I>, part: Interval<I>) -> Interval<I> {
  var bits = @scale.bit_length() + 2
  loop {
    inner = Interval {
      low: ceil_div(part.low.shl(bits), @scale),
      high: part.high.shl(bits).floor_div(@scale),
      bits: part.bits + bits,
    }

    at_low = polynomial.scaled_value(inner.low, inner.denominator())
    at_high = polynomial.scaled_value(inner.high, inner.denominator())
    if at_low.sign() != at_high.sign() { return inner }
    bits *= 2
  }
}
