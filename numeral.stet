// The integer that a run of decimal digits stands for.

import ./integral { Integral, power }

pub data Numeral { digits: [u8] } where every byte in digits { '0' <= byte <= '9' }

// An Int can hold any number that has this many digits.
const int_digits = 18

// Works by halves, since a digit at a time would take time in the square of their count.
pub fn Numeral.value<I: Integral>(self) -> I {
  if @digits.size <= int_digits { return I.from_int(Int(@capped_value())) }

  middle = @digits.size / 2
  joined_value(Numeral { digits: @digits[..middle] }, Numeral { digits: @digits[middle..] })
}

// Returns the value of one numeral's digits followed by another's.
pub fn joined_value<I: Integral>(first: Numeral, second: Numeral) -> I {
  first.value<I>().mul(power(I.from_int(10), u64(second.digits.size))).add(second.value())
}

// Returns the largest i128 if the value is above that.
pub fn Numeral.capped_value(self) -> i128 {
  var total: i128 = 0
  for byte in @digits {
    digit = byte - '0'
    if total > (i128.max_value() - digit) / 10 { return i128.max_value() }
    total = total * 10 + digit
  }

  total
}

pub fn Numeral.is_zero(self) -> Bool { @capped_value() == 0 }
