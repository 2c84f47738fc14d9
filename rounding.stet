// The decisions in rounding a number and writing its digits.

import ./integral { Integral, magnitude }

// Says whether a number that's strictly between two integers goes to the upper one. `versus_half`
// is -1, 0 or 1, as the number is below, at or above the point halfway between them.
pub fn rounds_up(rounding: Round, is_negative: Bool, is_floor_odd: Bool, versus_half: Int) -> Bool {
  match rounding {
    :floor => false
    :ceiling => true
    :down => is_negative
    :up => not is_negative
    :half_down => versus_half > 0 or (versus_half == 0 and is_negative)
    :half_up => versus_half > 0 or (versus_half == 0 and not is_negative)
    :half_even => versus_half > 0 or (versus_half == 0 and is_floor_odd)
  }
}

// Writes units / 10^places in decimal.
pub fn with_point<I: Integral>(units: I, places: Size) -> Text {
  if places == 0 { return units.decimal() }

  sign = if units.sign() < 0 { "-" } else { "" }
  digits = magnitude(units).decimal().pad_start(places + 1, '0')
  point = digits.size - places
  "{sign}{digits[..point]}.{digits[point..]}"
}
