import ./helpers { Small, int }

test "a power's interval has the power of every point" (a: Small, b: Small) {
  (exponent, bits) = (each(0..7), each(0, 2))
  raised = Interval { low: int(min(a, b)), high: int(max(a, b)), bits }.pow(u64(exponent))
  for point in min(a, b)..=max(a, b) {
    exact = int(point).pow(exponent).shl(raised.bits)
    expect raised.low.shl(bits * exponent).compare(exact) <= 0
    expect raised.high.shl(bits * exponent).compare(exact) >= 0
  }
}
