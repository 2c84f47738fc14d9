// A sign and digits, cut off at some place, as a number prints them and a text gives them.

import big
import ./integral { Integral, ceil_div, negated, plus, power }
import ./interval { Interval }
import ./isolate { is_beyond_roots, isolate_roots_in, most_roots }
import ./notation { Signed }
import ./numeral { Numeral }
import ./polynomial { Polynomial }
import ./rounding { with_point }
import ./variable { roots_scaled }

// The numbers that have one sign and the same digits to this many places. They're between
// low / scale and (low + 1) / scale.
pub type Cell<I: Integral> { pub readonly low: I, pub readonly scale: I, places: Size }
  claim if I.is_proved { @scale.exact_value() == big.power(10, @places) }

// `low_at` is given the scale, and returns the cell's low end times that.
pub fn Cell.new(places: Size, low_at: fn(I) -> I) -> Cell<I> {
  scale = power(I.from_int(10), u64(places))
  Cell { low: low_at(scale), scale, places }
}

// Returns the cell that has these digits before and after the point.
pub fn Cell.from_digits(whole: Signed, places: Numeral) -> Cell<I> {
  Cell.new(places.digits.size, scale => {
    mirrored_if(whole.is_negative, whole.magnitude.value<I>().mul(scale).add(places.value()))
  })
}

pub fn Cell.is_negative(self) -> Bool { @low.sign() < 0 }

// A negative cell keeps its sign even if every digit is 0.
pub Cell<I: Integral> is Shown {
  fn text(self) -> Text {
    digits = with_point(mirrored_if(@is_negative(), @low), @places)
    if @is_negative() { "-{digits}" } else { digits }
  }
}

// Turns a cell's `low` into the integer that its digits spell, or back. Digits are cut off toward
// 0, so a negative cell has those of its high end: -1.4... runs from -15 to -14 tenths.
fn mirrored_if<I: Integral>(is_negative: Bool, take n: I) -> I {
  if is_negative { negated(plus(n, 1)) } else { n }
}

// Returns this cell's sign and digits up to the first place where the other's differ, or none if
// they never do.
pub fn Cell.apart_from(self, other: Cell<I>) -> Cell<I>? {
  require @places == other.places

  if @low.compare(other.low) == 0 { return none }
  needed = @places.partition_point(places => @low_to(places).compare(other.low_to(places)) == 0)
  Cell.new(needed, _ => @low_to(needed))
}

// Returns what `low` would be if the digits were cut off at fewer places.
fn Cell.low_to(self, places: Size) -> I {
  @low.floor_div(power(I.from_int(10), u64(@places - places)))
}

// The roots in a cell
//
// These don't tell apart any roots that have other digits. That could take far longer, if two of
// them are very close.

pub fn Cell.is_inside(self, interval: Interval<I>) -> Bool {
  rough = @rounded_out(interval.bits)
  rough.low.compare(interval.low) >= 0 and rough.high.compare(interval.high) <= 0
}

// Returns an upper bound on the number of roots in the cell, which is exact if it's 0 or 1.
pub fn Cell.most_roots(self, polynomial: Polynomial<I>) -> Size {
  most_roots(@magnify(polynomial), @magnified())
}

// Returns an interval around each root in the cell, or around one root that may be just outside it.
// The polynomial mustn't have a repeated root, or a rational one.
pub fn Cell.isolate_roots_near(self, polynomial: Polynomial<I>) -> List<Interval<I>> {
  // A rough interval is usually enough. It's quicker to search if the cell has many places, and it
  // doesn't give the number huge bounds, which would slow each later call.
  var bits = 8
  while bits < @scale.bit_length() {
    rough = @rounded_out(bits)
    if is_beyond_roots(polynomial, rough) { return [] }

    count = most_roots(polynomial, rough)
    if count <= 1 { return List.filled(count, rough) }
    bits *= 2
  }

  isolate_roots_in(@magnify(polynomial), @magnified()).map(part => @shrink(polynomial, part))
}

fn Cell.rounded_out(self, bits: Size) -> Interval<I> {
  Interval {
    low: @low.shl(bits).floor_div(@scale),
    high: ceil_div(plus(@low, 1).shl(bits), @scale),
    bits,
  }
}

// The cell's ends aren't binary fractions, so to search just the cell, everything is multiplied by
// the scale.
fn Cell.magnified(self) -> Interval<I> { Interval { low: @low, high: plus(@low, 1), bits: 0 } }

fn Cell.magnify(self, polynomial: Polynomial<I>) -> Polynomial<I> {
  Polynomial.new(roots_scaled(polynomial.coefficients, @scale))
}

// Divides an interval around a magnified root by the scale. Its ends are rounded inward, so that it
// gains no root, and finely enough that it keeps its own.
fn Cell.shrink(self, polynomial: Polynomial<I>, part: Interval<I>) -> Interval<I> {
  var bits = @scale.bit_length() + 2
  loop {
    inner = Interval {
      low: ceil_div(part.low.shl(bits), @scale),
      high: part.high.shl(bits).floor_div(@scale),
      bits: part.bits + bits,
    }

    at_low = polynomial.scaled_value(inner.low, inner.denominator())
    at_high = polynomial.scaled_value(inner.high, inner.denominator())
    if at_low.sign() != at_high.sign() { return inner }
    bits *= 2
  }
}
