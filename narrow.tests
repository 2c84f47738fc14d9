import ./helpers { Small, Terms, int, irreducible, poly }
import ./isolate { isolate_roots }
import ./sturm { count_roots }

test "narrowing keeps the same root" (constant: Small, terms: Terms, leading: Small, bits: u8) {
  if terms.is_empty() { return }
  p = irreducible(constant, terms, leading)
  for start in isolate_roots(p) {
    end = narrow(p, start, bits)
    expect count_roots(p.coefficients, end.low, end.high, end.denominator()) == 1
    expect end.high.sub(end.low).shl(bits).compare(end.denominator()) <= 0
    expect start.low.shl(end.bits).compare(end.low.shl(start.bits)) <= 0
    expect end.high.shl(start.bits).compare(start.high.shl(end.bits)) <= 0
  }
}

test "a root that falls on a cut is kept" {
  end = narrow(poly([-9, 0, 1]), Interval { low: int(0), high: int(8), bits: 0 }, 40)
  three = int(3).shl(end.bits)
  expect end.low.compare(three) <= 0 and three.compare(end.high) <= 0
}
