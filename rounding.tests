import ./helpers { int }

test with_point {
  int(1414), 3  => "1.414"
  int(-1414), 0 => "-1414"
  int(-14), 3   => "-0.014"
  int(414), 3   => "0.414"
  int(0), 2     => "0.00"
}
