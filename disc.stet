// Counts the complex roots in a disc, with their multiplicities, by Rouché's theorem. Write the
// polynomial in powers of the distance from the center. If one term outweighs all the others on the
// rim, its power is the number of roots inside (Pellet's test). That still holds if the
// coefficients are only known roughly, so long as the term outweighs their errors too.

import ./integral { Integral, magnitude }
import ./interval { Interval }
import ./polynomial { Polynomial }
import ./variable { roots_scaled_by_bits, stretch, translate }

// The complex numbers that are less than radius / 2^bits from center / 2^bits.
pub data Disc<I: Integral> { center: I, radius: I, bits: Size }

// Returns a disc around an interval, in which a root that's repeated up to `degree` times can be
// counted once it's small enough. A term only outweighs the others if such a root is within about
// 0.69 / degree of the radius from the center.
pub fn Disc.around(interval: Interval<I>, degree: Int) -> Disc<I> {
  radius = interval.high.sub(interval.low).mul(I.from_int(2 * degree))
  Disc { center: interval.low, radius, bits: interval.bits }
}

// Returns none if it can't tell.
pub fn Disc.count_roots(self, polynomial: Polynomial<I>) -> Size? {
  @dominant_power(polynomial.coefficients, error: I.from_int(0))
}

// Returns the count that holds for any coefficients in these intervals, or none if it can't tell.
pub fn Disc.count_roots_within(self, coefficients: [Interval<I>]) -> Size? {
  require every coefficient in coefficients { coefficient.bits == coefficients[0].bits }

  widths = roots_scaled_by_bits(coefficients.map(each => each.high.sub(each.low)), @bits)
  error = Polynomial.new(widths).scaled_value(magnitude(@center).add(@radius), I.from_int(1))
  @dominant_power(coefficients.map(each => each.low), error)
}

// Says whether there's certainly just one root in the disc, among all of these polynomials' roots.
pub fn Disc.has_one_root(self, polynomials: [Polynomial<I>]) -> Bool {
  var total = 0
  for polynomial in polynomials { total += @count_roots(polynomial) else return false }
  total == 1
}

fn Disc.dominant_power(self, coefficients: [I], error: I) -> Size? {
  // Change the variable so that the disc has its center at 0, and a radius of 1.
  var terms = roots_scaled_by_bits(coefficients, @bits)
  translate(edit terms, @center)
  stretch(edit terms, @radius)

  var total = copy error
  for term in terms { total = total.add(magnitude(term)) }
  terms.find_where(term => magnitude(term).shl(1).compare(total) > 0)
}
