import ./helpers { Small, Terms, int, poly }

test "a power's interval has the power of every point" (a: Small, b: Small) {
  (exponent, bits) = (each(0..7), each(0, 2))
  raised = Interval { low: int(min(a, b)), high: int(max(a, b)), bits }.pow(u64(exponent))
  for point in min(a, b)..=max(a, b) {
    exact = int(point).pow(exponent).shl(raised.bits)
    expect raised.low.shl(bits * exponent).compare(exact) <= 0
    expect raised.high.shl(bits * exponent).compare(exact) >= 0
  }
}

test "a polynomial's image has its value at every point" (a: Small, b: Small, terms: Terms) {
  (p, bits) = (poly(terms), each(0, 2))
  image = Interval { low: int(min(a, b)), high: int(max(a, b)), bits }.image(p)
  shift = bits * max(p.degree(), 0)
  for point in min(a, b)..=max(a, b) {
    exact = p.scaled_value(int(point), int(1 << bits)).shl(image.bits)
    expect image.low.shl(shift).compare(exact) <= 0 and image.high.shl(shift).compare(exact) >= 0
  }
}
