import big { Integer }
import ./helpers { Basic, int }

test "digits have the value that they were written from" (n: Integer, zeros: u8) {
  text = "0".repeat(zeros) + n.abs().decimal()
  numeral = Numeral { digits: text.bytes }
  expect numeral.value<Integer>() == n.abs() and numeral.value<Basic>().inner == n.abs()
  expect numeral.capped_value() == (n.abs().to_i128() else i128.max_value())
  expect numeral.is_zero() == n.is_zero()
}

test "there can be any count of digits" {
  count = each(1, 18, 19, 36, 37, 38, 5_001, 20_000)
  n = each(int(10).pow(count).sub_int(1), int(7).pow(count))
  text = n.decimal()
  expect Numeral { digits: text.bytes }.value<Integer>() == n
}

test "a value is capped only if it's above the largest i128" {
  offset = each(-11..=11)
  text = Integer.from_i128(i128.max_value()).add_int(offset).decimal()
  expect Numeral { digits: text.bytes }.capped_value() == i128.max_value() + min(offset, 0)
}
