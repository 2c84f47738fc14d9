import big { Integer }
import ./helpers { FewTerms, Metered, Small, Terms, between, int, irreducible, poly }
import ./resultant { of_fraction, of_product, of_sum }
import ./sturm { count_all_roots, count_roots }

fn expect_all_isolated(p: Polynomial<Integer>) {
  intervals = isolate_roots(p)
  expect intervals.size == count_all_roots(p.coefficients)
  for i, interval in intervals {
    expect isolates(p, interval)
    expect count_roots(p.coefficients, interval.low, interval.high, interval.denominator()) == 1
    if i > 0 {
      before = intervals[i - 1]
      expect before.high.shl(interval.bits).compare(interval.low.shl(before.bits)) <= 0
    }
  }
}

test "an interval isolates a root only if it holds just one, away from its ends" {
  three_roots = poly([0, -4, 0, 1])
  expect isolates(three_roots, between(3, 5, bits: 1))
  expect not isolates(three_roots, between(5, 3, bits: 1))
  expect not isolates(three_roots, between(-3, 3))
  expect not isolates(three_roots, between(3, 4))
  expect not isolates(three_roots, between(0, 3))
  expect not isolates(three_roots, between(-1, 2))
  expect not isolates(poly([1, -2, 1]), between(0, 2))
}

test "the bound on roots is never low" (constant: Small, terms: Terms, low: Small, width: u8) {
  if terms.is_empty() or width == 0 { return }
  p = irreducible(constant, terms, 0)
  interval = between(low, low + width, bits: 2)
  actual = count_roots(p.coefficients, interval.low, interval.high, int(4))
  excess = most_roots(p, interval) - actual
  expect excess >= 0 and excess % 2 == 0
}

test "every real root gets its own interval" (constant: Small, terms: Terms, leading: Small) {
  if not terms.is_empty() { expect_all_isolated(irreducible(constant, terms, leading)) }
}

test "a search of an interval finds just its roots" (
  constant: Small,
  terms: FewTerms,
  low: i8,
  width: u8,
) {
  p = irreducible(constant, terms, 0)
  searched = between(low, Int(low) + width + 1, bits: 2)
  intervals = isolate_roots_in(p, searched)
  expect intervals.size == count_roots(p.coefficients, searched.low, searched.high, int(4))
  expect intervals.all(interval => isolates(p, interval))
}

test "roots that are huge, tiny or very close are isolated" {
  expect_all_isolated(poly([Int.min_value(), 0, 1]))
  expect_all_isolated(poly([-2, 0, Int.max_value()]))

  // Mignotte's x^9 - 2(1000x - 1)^2 has two roots that are about 10^-16 apart.
  expect_all_isolated(poly([-2, 4000, -2_000_000, 0, 0, 0, 0, 0, 0, 1]))
}

// The roots of an irreducible polynomial, shrunk and moved to around sixths / 6. Some of those
// points are cuts between halves, and some aren't.
data Cluster { constant: Small, terms: FewTerms, sixths: Small, is_far: Bool }

fn Cluster.shape(self) -> Polynomial<Integer> { irreducible(@constant, @terms, 0) }

// The roots share about this many bits, which are before the point if the cluster is far.
fn Cluster.polynomial(self, bits: Size) -> Polynomial<Integer> {
  scale = int(1).shl(bits)
  far = of_sum(@shape(), of_fraction(scale.mul_int(@sixths), int(6)))
  if @is_far { far } else { of_product(far, of_fraction(int(1), scale)) }
}

test "close roots are told apart in fewer steps than they share bits" (cluster: Cluster) {
  shared_bits = 3_000
  p = cluster.polynomial(shared_bits)
  intervals = isolate_roots(Polynomial.new(p.coefficients.map(c => Metered.new(c))))
  expect intervals.size == count_all_roots(cluster.shape().coefficients)
  for interval in intervals { expect interval.low.steps < shared_bits }
}

test "each root of a cluster gets its own interval" (cluster: Cluster, shared_bits: u8) {
  expect_all_isolated(cluster.polynomial(shared_bits))
}
