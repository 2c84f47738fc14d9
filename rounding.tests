test with_point {
  "1414", 3  => "1.414"
  "-1414", 0 => "-1414"
  "-14", 3   => "-0.014"
  "414", 3   => "0.414"
  "0", 2     => "0.00"
}
