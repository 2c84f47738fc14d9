// What it means for an interval to have the true result of an operation: the operands are in some
// intervals, and it has the result for all the fractions in those.

import ./descartes { Fraction }
import ./root { Root }

spec fn times(a: Fraction, b: Fraction) -> Fraction { Fraction { n: a.n * b.n, d: a.d * b.d } }

// The reciprocal of n / d is written as (n * d) / (n * n), which has a positive denominator.
spec fn reciprocal(a: Fraction) -> Fraction { Fraction { n: a.n * a.d, d: a.n * a.n } }

// The numbers from low / d to high / d.
pub spec data Span { low: Int, high: Int, d: Int }

pub spec fn Span.has(self, a: Fraction) -> Bool {
  opaque
  a.d > 0 and @low * a.d <= a.n * @d <= @high * a.d
}

pub spec fn Span.has_all(self, x: Span) -> Bool {
  every a: Fraction {
    if x.has(a) { @has(a) }
  }
}

pub spec fn Span.has_root(self, root: Root) -> Bool {
  opaque
  @d > 0
    and root.versus(Fraction { n: @low, d: @d }) >= 0
    and root.versus(Fraction { n: @high, d: @d }) <= 0
}

pub spec fn Span.has_negations(self, x: Span) -> Bool {
  every a: Fraction {
    if x.has(a) { @has(Fraction { n: -a.n, d: a.d }) }
  }
}

// Any two fractions can be written with the same denominator.
pub spec fn Span.has_sums(self, x: Span, y: Span) -> Bool {
  every a: Fraction, b: Fraction {
    if a.d == b.d and x.has(a) and y.has(b) { @has(Fraction { n: a.n + b.n, d: a.d }) }
  }
}

pub spec fn Span.has_products(self, x: Span, y: Span) -> Bool {
  every a: Fraction, b: Fraction {
    if a.d == b.d and x.has(a) and y.has(b) { @has(times(a, b)) }
  }
}

pub spec fn Span.has_reciprocals(self, x: Span) -> Bool {
  every a: Fraction {
    if x.has(a) { @has(reciprocal(a)) }
  }
}

pub spec fn Span.has_negation(self, x: Root) -> Bool {
  any near: Span { near.has_root(x) and @has_negations(near) }
}

pub spec fn Span.has_sum(self, x: Root, y: Root) -> Bool {
  any near_x: Span, near_y: Span {
    near_x.has_root(x) and near_y.has_root(y) and @has_sums(near_x, near_y)
  }
}

pub spec fn Span.has_product(self, x: Root, y: Root) -> Bool {
  any near_x: Span, near_y: Span {
    near_x.has_root(x) and near_y.has_root(y) and @has_products(near_x, near_y)
  }
}

pub spec fn Span.has_reciprocal(self, x: Root) -> Bool {
  any near: Span { near.has_root(x) and @has_reciprocals(near) }
}

pub proof fn widening_keeps_results(wide: Span, tight: Span) {
  about wide.has_all(tight)
  claim if wide.has_all(tight) {
    every x: Root, y: Root {
      if tight.has_sum(x, y) { wide.has_sum(x, y) }
    }
  }

  claim if wide.has_all(tight) {
    every x: Root, y: Root {
      if tight.has_product(x, y) { wide.has_product(x, y) }
    }
  }
}

pub proof fn corners_bound_products(product: Span, x: Span, y: Span) {
  require x.d > 0, y.d == x.d, product.d == x.d
  require product.low * x.d <= x.low * y.low <= product.high * x.d
  require product.low * x.d <= x.low * y.high <= product.high * x.d
  require product.low * x.d <= x.high * y.low <= product.high * x.d
  require product.low * x.d <= x.high * y.high <= product.high * x.d
  claim product.has_products(x, y)

  prove every a: Fraction, b: Fraction {
    if a.d == b.d and x.has(a) and y.has(b) { product.has(times(a, b)) }
  } by {
    above_the_corners(product.low, x.low, x.high, y.low, y.high, a.n, b.n, a.d, x.d)
    above_the_corners(-product.high, -x.high, -x.low, y.low, y.high, -a.n, b.n, a.d, x.d)
  }
}

// A product is least at a corner. The ends are in units of 1 / s, and a and b in units of 1 / d.
proof fn above_the_corners(
  bound: Int,
  xl: Int,
  xh: Int,
  yl: Int,
  yh: Int,
  a: Int,
  b: Int,
  d: Int,
  s: Int,
) {
  require d > 0, s > 0, xl * d <= a * s <= xh * d, yl * d <= b * s <= yh * d
  require bound * s <= xl * yl, bound * s <= xl * yh, bound * s <= xh * yl, bound * s <= xh * yh
  claim bound * (d * d) <= a * b * s
}

pub proof fn ends_bound_reciprocals(inverse: Span, x: Span) {
  require x.d > 0, inverse.d == x.d, x.low > 0 or x.high < 0
  require if x.low > 0 {
    inverse.low * x.high <= x.d * x.d <= inverse.high * x.low
  } else {
    inverse.high * x.low <= x.d * x.d <= inverse.low * x.high
  }

  claim inverse.has_reciprocals(x)

  prove every a: Fraction {
    if x.has(a) { inverse.has(reciprocal(a)) }
  } by {
    if x.low > 0 {
      positive_reciprocal(inverse.low, inverse.high, x.low, x.high, a.n, a.d, x.d)
    } else {
      positive_reciprocal(-inverse.high, -inverse.low, -x.high, -x.low, -a.n, a.d, x.d)
    }
  }
}

// For positive numbers, the reciprocal of the high end is the lowest, and of the low end the
// highest.
proof fn positive_reciprocal(low: Int, high: Int, xl: Int, xh: Int, a: Int, d: Int, s: Int) {
  require d > 0, s > 0, a > 0, xl > 0, xl * d <= a * s <= xh * d
  require low * xh <= s * s <= high * xl
  claim low * (a * a) <= a * d * s <= high * (a * a)

  mul_monotonic(low * xh, s * s, d)
}
