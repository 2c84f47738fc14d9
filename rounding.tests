import ./helpers { int }

test with_point {
  int(1414), 3  => "1.414"
  int(-1414), 0 => "-1414"
  int(-14), 3   => "-0.014"
  int(414), 3   => "0.414"
  int(0), 2     => "0.00"
}

test "the point goes between the quotient and the remainder" (units: i32) {
  places = each(1..13)
  (size, one) = (Int(units).abs(), 10.pow(places))
  sign = if units < 0 { "-" } else { "" }
  expect with_point(int(units), places) == "{sign}{size / one}.{(size % one).zero_pad(places)}"
}
