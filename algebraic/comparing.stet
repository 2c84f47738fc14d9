// Decides whether numbers are equal, and which is the greater.

part of algebraic

pub Algebraic<I: Integral> is Equal {
  fn equals(self, other: Self) -> Bool { @is_same_root(other) }
}

// Returns -1, 0 or 1, as this number is less than, equal to or greater than the other.
pub fn Algebraic.compare(self, other: Algebraic<I>) -> Int {
  claim (result == 0) == (self == other)
  claim if I.is_proved { (result == -1) == @exact().is_below(other.exact()) }
  claim if I.is_proved { (result == 0) == @exact().is_same_as(other.exact()) }
  claim if I.is_proved { (result == 1) == other.exact().is_below(@exact()) }

  if @is_same_root(other) { return 0 }

  // They differ, so their binary digits do too, somewhere.
  var bits = first_precision
  loop {
    scale = power_of_two<I>(bits)
    (floor, other_floor) = (@floor_times(scale), other.floor_times(scale))
    spec floors = (floor.exact_value(), other_floor.exact_value())
    proof floors_give_order(@exact(), other.exact(), floors, scale.exact_value())

    order = floor.compare(other_floor)
    if order != 0 { return order }
    bits *= 2
  }
}

// Returns -1 if the number is negative, 0 if it's 0, and 1 if it's positive.
pub fn Algebraic.sign(self) -> Int {
  claim if I.is_proved { result == @versus(0, 1) }

  @compare_fraction(I.from_int(0), I.from_int(1))
}

// The other's interval has only one root of the polynomial, so if this root is in there, it's that
// one.
fn Algebraic.is_same_root(self, other: Algebraic<I>) -> Bool {
  claim if result {
    @degree() == other.degree() and every i, coefficient in @polynomial.coefficients {
      coefficient.compare(other.polynomial.coefficients[i]) == 0
    }
  }

  claim if I.is_proved {
    result
      == (@exact().is_same_as(other.exact()) and @polynomial.terms() == other.polynomial.terms())
  } by {
    same_if_inside(@exact(), other.exact())
  }

  denominator = other.interval.denominator()
  @polynomial.equals(other.polynomial)
    and @compare_fraction(other.interval.low, denominator) > 0
    and @compare_fraction(other.interval.high, denominator) < 0
}

// Compares the number with a fraction whose denominator is positive.
fn Algebraic.compare_fraction(self, numerator: I, denominator: I) -> Int {
  spec d = denominator.exact_value()
  claim if I.is_proved and d > 0 { result == @versus(numerator.exact_value(), d) }

  scaled = numerator.shl(@interval.bits)
  if scaled.compare(@interval.low.mul(denominator)) <= 0 { return 1 }
  if scaled.compare(@interval.high.mul(denominator)) >= 0 { return -1 }

  // Within the interval, the polynomial keeps the sign that it starts with until the root.
  sign = @polynomial.scaled_value(numerator, denominator).sign()
  sign * @polynomial.scaled_value(@interval.low, @interval.denominator()).sign()
}

// Says whether the number has the cell's sign and digits. Of a cell's two ends only the one nearer
// to 0 does, and 0 itself has no minus sign.
fn Algebraic.is_in(self, cell: Cell<I>) -> Bool {
  spec low = cell.low.exact_value()
  spec d = cell.scale.exact_value()
  claim if I.is_proved {
    result
      == ((@versus(0, 1) < 0) == (low < 0)
        and @exact().rounds_to(if low < 0 { low + 1 } else { low }, d, :down))
  } by {
    is_one_point(@exact(), Fraction { n: 0, d: 1 }, Fraction { n: low, d })
  }

  high = plus(cell.low, 1)
  if cell.is_negative() {
    @sign() < 0
      and @compare_fraction(high, cell.scale) <= 0
      and @compare_fraction(cell.low, cell.scale) > 0
  } else {
    @compare_fraction(cell.low, cell.scale) >= 0 and @compare_fraction(high, cell.scale) < 0
  }
}
