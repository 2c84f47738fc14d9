// Rounds a number to an integer, or to decimal digits.

part of algebraic

pub fn Algebraic.floor(self) -> I {
  claim if I.is_proved { @exact().rounds_to(result.exact_value(), 1, :floor) }

  @floor_times(I.from_int(1))
}

pub fn Algebraic.ceil(self) -> I {
  claim if I.is_proved { @exact().rounds_to(result.exact_value(), 1, :ceiling) }

  @round(:ceiling)
}

pub fn Algebraic.round(self, rounding: Round) -> I {
  claim if I.is_proved { @exact().rounds_to(result.exact_value(), 1, rounding) }

  @round_times(I.from_int(1), rounding)
}

// Returns the number in decimal, with this many digits after the point. By default the rest are cut
// off, so each digit is the number's own. A result of zero has no minus sign.
pub fn Algebraic.digits(self, places: Size, rounding: Round = :down) -> Text {
  claim if I.is_proved {
    any units: I {
      @exact().rounds_to(units.exact_value(), big.power(10, places), rounding)
        and result == with_point(units, places)
    }
  }

  with_point(@round_times(power(I.from_int(10), u64(places)), rounding), places)
}

// Rounds the number times a positive scale.
fn Algebraic.round_times(self, scale: I, rounding: Round) -> I {
  spec d = scale.exact_value()
  claim if I.is_proved and d > 0 { @exact().rounds_to(result.exact_value(), d, rounding) }

  floor = @floor_times(scale)
  proof floor_gives_rounding(@exact(), floor.exact_value(), d, rounding)
  if @compare_fraction(floor, scale) == 0 { return floor }

  is_odd = floor.floor_mod(I.from_int(2)).sign() != 0
  versus_half = @compare_fraction(plus(floor.add(floor), 1), scale.add(scale))
  if rounds_up(rounding, floor.sign() < 0, is_odd, versus_half) { plus(floor, 1) } else { floor }
}

// Returns the floor of the number times a positive scale.
fn Algebraic.floor_times(self, scale: I) -> I {
  claim @compare_fraction(result, scale) >= 0 and @compare_fraction(plus(result, 1), scale) < 0
  claim if I.is_proved and scale.exact_value() > 0 {
    @exact().has_floor(result.exact_value(), scale.exact_value())
  }

  // Exact comparisons have the last word, so a slip in the estimate can't give a wrong digit.
  var floor = @estimate_times(scale)
  loop {
    if @compare_fraction(plus(floor, 1), scale) >= 0 {
      floor = plus(floor, 1)
    } else if @compare_fraction(floor, scale) < 0 {
      floor = plus(floor, -1)
    } else {
      return floor
    }
  }
}

// Returns the floor of the number times a positive scale, or 1 less.
fn Algebraic.estimate_times(self, scale: I) -> I {
  if @to_fraction() is some((numerator, denominator)) {
    return numerator.mul(scale).floor_div(denominator)
  }

  near = narrow(@polynomial, @interval, scale.bit_length())
  near.low.mul(scale).floor_div(near.denominator())
}
