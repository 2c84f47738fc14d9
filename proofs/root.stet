// The real number that a polynomial and an interval stand for. As Dedekind showed, a number is
// fixed by which fractions are below it, so that's how claims speak of one.

import ../rounding { rounds_up }
import ./descartes { Fraction, crosses_once, sign_at, sign_at_unreduced }

// The point between two fractions at which a polynomial changes its sign.
pub spec data Root { terms: List<Int>, low: Fraction, high: Fraction }

pub spec fn Root.is_isolated(self) -> Bool {
  opaque
  crosses_once(@terms, @low, @high)
}

// Is -1, 0 or 1, as the root is below, at or above the fraction.
pub spec fn Root.versus(self, x: Fraction) -> Int {
  if x.is_at_most(@low) { return 1 }
  if @high.is_at_most(x) { return -1 }

  sign = sign_at(@terms, x)
  if sign == 0 { 0 } else if sign == sign_at(@terms, @low) { 1 } else { -1 }
}

pub spec fn Root.is_below(self, other: Root) -> Bool {
  any x: Fraction { x.d > 0 and @versus(x) < other.versus(x) }
}

// Says that no fraction tells the two apart.
pub spec fn Root.is_same_as(self, other: Root) -> Bool {
  every x: Fraction { x.d <= 0 or @versus(x) == other.versus(x) }
}

// Says that the root times a positive scale has this floor.
pub spec fn Root.has_floor(self, floor: Int, scale: Int) -> Bool {
  @versus(Fraction { n: floor, d: scale }) >= 0 and @versus(Fraction { n: floor + 1, d: scale }) < 0
}

// Says that the root times a positive scale rounds to `whole`.
pub spec fn Root.rounds_to(self, whole: Int, scale: Int, rounding: Round) -> Bool {
  is_negative = @versus(Fraction { n: 0, d: 1 }) < 0
  side = @versus(Fraction { n: whole, d: scale })
  lower_half = @versus(Fraction { n: 2 * whole - 1, d: 2 * scale })
  upper_half = @versus(Fraction { n: 2 * whole + 1, d: 2 * scale })

  is_floor = @has_floor(whole, scale)
  is_ceiling = side <= 0 and @versus(Fraction { n: whole - 1, d: scale }) > 0
  is_nearest = lower_half >= 0 and upper_half <= 0
  match rounding {
    :floor => is_floor
    :ceiling => is_ceiling
    :down => if is_negative { is_ceiling } else { is_floor }
    :up => if is_negative { is_floor } else { is_ceiling }
    :half_down => is_nearest and if is_negative { upper_half != 0 } else { lower_half != 0 }
    :half_up => is_nearest and if is_negative { lower_half != 0 } else { upper_half != 0 }
    :half_even => is_nearest and (whole % 2 == 0 or (lower_half != 0 and upper_half != 0))
  }
}

// `versus` describes one point: as a fraction rises it goes from 1 to -1, and is 0 at most once.
pub proof fn is_one_point(root: Root, a: Fraction, b: Fraction) {
  require root.is_isolated()
  claim if a.is_at_most(b) { root.versus(a) >= root.versus(b) }
  claim if a.is_below(b) { root.versus(a) == 1 or root.versus(b) == -1 }

  // If a is past the interval, so is any b above it.
  fractions_are_ordered(root.high, a, b)
  if a.is_at_most(b) and b.is_at_most(a) {
    sign_at_unreduced(root.terms, a, b.d)
    sign_at_unreduced(root.terms, b, a.d)
  }
}

proof fn fractions_are_ordered(a: Fraction, b: Fraction, c: Fraction) {
  claim if a.is_at_most(b) and b.is_at_most(c) { a.is_at_most(c) }
}

// One fraction settles the order of two roots, and no other can contradict it.
proof fn is_told_apart(lower: Root, upper: Root, between: Fraction) {
  require lower.is_isolated(), upper.is_isolated(), between.d > 0
  claim if lower.versus(between) < upper.versus(between) {
    lower.is_below(upper) and not upper.is_below(lower)
  }

  if lower.versus(between) < upper.versus(between) {
    prove every x: Fraction { x.d <= 0 or lower.versus(x) <= upper.versus(x) } by {
      is_one_point(lower, between, x)
      is_one_point(upper, x, between)
    }
  }
}

// If two roots have different floors at some scale, they're in the same order as those.
pub proof fn floors_give_order(x: Root, y: Root, floors: (Int, Int), scale: Int) {
  spec are_floors = scale > 0 and x.has_floor(floors.0, scale) and y.has_floor(floors.1, scale)
  spec applies = x.is_isolated() and y.is_isolated() and are_floors and floors.0 != floors.1
  claim if applies { x.is_below(y) == (floors.0 < floors.1) }
  claim if applies { y.is_below(x) == (floors.1 < floors.0) }

  if applies {
    spec lower = if floors.0 < floors.1 { x } else { y }
    spec upper = if floors.0 < floors.1 { y } else { x }
    spec between = Fraction { n: max(floors.0, floors.1), d: scale }
    is_one_point(lower, Fraction { n: min(floors.0, floors.1) + 1, d: scale }, between)
    is_told_apart(lower, upper, between)
  }
}

// A root's floor, and its side of the half above that, are all that rounding needs to know.
pub proof fn floor_gives_rounding(root: Root, floor: Int, scale: Int, rounding: Round) {
  spec applies = root.is_isolated() and scale > 0 and root.has_floor(floor, scale)
  spec below = Fraction { n: floor, d: scale }
  spec half = Fraction { n: 2 * floor + 1, d: 2 * scale }
  spec goes_up =
    root.versus(below) != 0 and rounds_up(rounding, floor < 0, floor % 2 != 0, root.versus(half))
  claim if applies {
    root.rounds_to(if goes_up { floor + 1 } else { floor }, scale, rounding)
  }

  if applies {
    spec zero = Fraction { n: 0, d: 1 }
    spec above = Fraction { n: floor + 1, d: scale }
    is_one_point(root, zero, below)
    is_one_point(root, above, zero)
    is_one_point(root, Fraction { n: 2 * floor - 1, d: 2 * scale }, below)
    is_one_point(root, below, half)
    is_one_point(root, above, Fraction { n: 2 * floor + 3, d: 2 * scale })
  }
}

// Two roots of one polynomial are the same just when one is inside the other's interval.
pub proof fn same_if_inside(root: Root, other: Root) {
  require root.is_isolated(), other.is_isolated()
  claim if root.terms == other.terms {
    root.is_same_as(other) == (root.versus(other.low) == 1 and root.versus(other.high) == -1)
  }

  // The other root is inside its own interval, so any root that's the same is too.
  prove other.versus(other.low) == 1, other.versus(other.high) == -1

  if root.terms == other.terms and root.versus(other.low) == 1 and root.versus(other.high) == -1 {
    spec low = if root.low.is_at_most(other.low) { other.low } else { root.low }
    spec high = if other.high.is_at_most(root.high) { other.high } else { root.high }
    sign_gives_side(root, low)
    sign_gives_side(root, high)
    prove low.is_below(high)

    // The sign changes where the two intervals overlap, so it starts the same in both.
    prove sign_at(root.terms, root.low) == sign_at(other.terms, other.low)
    prove every x: Fraction { x.d <= 0 or root.versus(x) == other.versus(x) } by {
      is_one_point(root, x, other.low)
      is_one_point(root, other.high, x)
      is_one_point(other, x, root.low)
      is_one_point(other, root.high, x)
    }
  }
}

proof fn sign_gives_side(root: Root, x: Fraction) {
  require root.is_isolated(), root.low.is_at_most(x), x.is_at_most(root.high)
  claim (root.versus(x) == 1) == (sign_at(root.terms, x) == sign_at(root.terms, root.low))
  claim (root.versus(x) == 0) == (sign_at(root.terms, x) == 0)

  spec end = if x.is_at_most(root.low) { root.low } else { root.high }
  sign_at_unreduced(root.terms, x, end.d)
  sign_at_unreduced(root.terms, end, x.d)
}
