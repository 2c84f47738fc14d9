// The integer that a run of decimal digits stands for.

import big
import ./integral { Integral, power }

pub data Numeral { digits: [u8] } where every byte in digits { '0' <= byte <= '9' }

pub spec fn Numeral.exact(self) -> Int { value_of_digits(@digits, 10) }

// An Int can hold any number that has this many digits.
const int_digits = 18

// Works by halves, since a digit at a time would take time in the square of their count.
pub fn Numeral.value<I: Integral>(self) -> I {
  decreases @digits.size
  claim if I.is_proved { result.exact_value() == @exact() }

  if @digits.size <= int_digits { return I.from_int(Int(@capped_value())) }

  middle = @digits.size / 2
  (first, second) = (Numeral { digits: @digits[..middle] }, Numeral { digits: @digits[middle..] })
  proof digits_join(first.digits, second.digits)

  // allow(deep-input): a size can only be halved 56 times.
  first.value<I>().mul(second.scale()).add(second.value())
}

// Returns 10 to the power of the count of digits.
pub fn Numeral.scale<I: Integral>(self) -> I { power(I.from_int(10), u64(@digits.size)) }

proof fn digits_join(first: [u8], second: [u8]) {
  claim value_of_digits(first + second, 10)
    == value_of_digits(first, 10) * big.power(10, second.size) + value_of_digits(second, 10)
}

// Returns the largest i128 if the value is above that.
pub fn Numeral.capped_value(self) -> i128 {
  claim result == min(@exact(), i128.max_value())

  var total: i128 = 0
  for i, byte in @digits {
    invariant total == value_of_digits(@digits[..i], 10)

    proof valued_on(@digits, 10, i + 1)
    digit = byte - '0'
    if total > (i128.max_value() - digit) / 10 { return i128.max_value() }
    total = total * 10 + digit
  }

  total
}

pub fn Numeral.is_zero(self) -> Bool { @capped_value() == 0 }
