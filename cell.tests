import big { Integer }
import ./helpers { Small, Terms, int, irreducible, poly }
import ./isolate { isolates }
import ./resultant { of_fraction, of_product, of_sum }
import ./sturm { count_roots }

// Counts the roots that are in both the interval and the cell.
fn count_shared(p: Polynomial<Integer>, interval: Interval<Integer>, cell: Cell<Integer>) -> Int {
  var low = interval.low.mul(cell.scale), high = interval.high.mul(cell.scale)
  (start, end) = (cell.low.shl(interval.bits), cell.low.add_int(1).shl(interval.bits))
  if low.compare(start) < 0 { low = start }
  if high.compare(end) > 0 { high = end }
  max(count_roots(p.coefficients, low, high, cell.scale.shl(interval.bits)), 0)
}

test "each root in a cell gets its own interval" (constant: Small, terms: Terms, sixths: Small) {
  if terms.is_empty() { return }

  // The roots gather around sixths / 6, which may be the end of a cell or inside one.
  shrunk = of_product(irreducible(constant, terms, 0), of_fraction(int(1), int(10).pow(each(1, 9))))
  p = of_sum(shrunk, of_fraction(int(sixths), int(6)))
  scale = int(10).pow(each(1, 6, 9))
  for step in -1..=1 {
    cell = Cell { low: scale.mul_int(sixths).floor_div(int(6)).add_int(step), scale }
    intervals = cell.isolate_roots_near(p)
    expect intervals.sum(interval => count_shared(p, interval, cell))
      == count_roots(p.coefficients, cell.low, cell.low.add_int(1), scale)

    for i, interval in intervals {
      expect isolates(p, interval)
      for before in intervals[..i] {
        expect before.high.shl(interval.bits).compare(interval.low.shl(before.bits)) <= 0
      }
    }
  }
}

test "a cell is inside an interval just when both its ends are" {
  (low, start, width) = (each(-11..11), each(-4..4), each(1, 2))
  interval = Interval { low: int(start), high: int(start + width), bits: 2 }
  expect Cell { low: int(low), scale: int(10) }.is_inside(interval)
    == (4 * low >= 10 * start and 4 * (low + 1) <= 10 * (start + width))
}

test "a cell far beyond every root is refused without a search" {
  // The rule of signs would need integers of 200 million digits here.
  p = poly([-2].list() + List.filled(1_999, 0) + [1])
  cell = Cell { low: int(each(-1, 1)).shl(330_000), scale: int(each(10, 1_000_000)) }
  expect cell.isolate_roots_near(p).is_empty()
}
