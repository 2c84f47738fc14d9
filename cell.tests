import big { Integer }
import ./helpers { Small, Terms, int, irreducible, poly }
import ./isolate { isolates }
import ./resultant { of_fraction, of_product, of_sum }
import ./sturm { count_roots }

fn cell_from(low: Integer, places: Size) -> Cell<Integer> { Cell<Integer>.new(places, _ => low) }

fn written(text: Str) -> Cell<Integer> {
  (whole, some(places)) = text.trim_prefix("-").cut('.') else panic("it has a point")
  signed = Signed { is_negative: text.starts_with("-"), magnitude: Numeral { digits: whole.bytes } }
  Cell.from_digits(signed, Numeral { digits: places.bytes })
}

test "a cell prints the digits that it's read from, which are those of its end nearer to 0" {
  (text, low) = each(("1.4", 14), ("-1.4", -15), ("0.00", 0), ("-0.00", -1), ("-9.99", -1_000))
  expect written(text).low == int(low) and "{written(text)}" == text
}

fn digits_apart(own: Str, other: Str) -> Text? { "{try written(own).apart_from(written(other))}" }

test digits_apart {
  "1.41421", "1.41521"   => some("1.414")
  "-1.41421", "-1.41420" => some("-1.41421")
  "0.49999", "0.50000"   => some("0.4")
  "-0.00001", "-0.00010" => some("-0.0000")
  "1.41421", "1.41421"   => none
}

// Counts the roots that are in both the interval and the cell.
fn count_shared(p: Polynomial<Integer>, interval: Interval<Integer>, cell: Cell<Integer>) -> Int {
  var low = interval.low.mul(cell.scale), high = interval.high.mul(cell.scale)
  (start, end) = (cell.low.shl(interval.bits), cell.low.add_int(1).shl(interval.bits))
  if low.compare(start) < 0 { low = start }
  if high.compare(end) > 0 { high = end }
  max(count_roots(p.coefficients, low, high, cell.scale.shl(interval.bits)), 0)
}

test "each root in a cell gets its own interval" (constant: Small, terms: Terms, sixths: Small) {
  if terms.is_empty() { return }

  // The roots gather around sixths / 6, which may be the end of a cell or inside one.
  shrunk = of_product(irreducible(constant, terms, 0), of_fraction(int(1), int(10).pow(each(1, 9))))
  p = of_sum(shrunk, of_fraction(int(sixths), int(6)))
  places = each(1, 6, 9)
  scale = int(10).pow(places)
  for step in -1..=1 {
    cell = cell_from(scale.mul_int(sixths).floor_div(int(6)).add_int(step), places)
    intervals = cell.isolate_roots_near(p)
    expect intervals.sum(interval => count_shared(p, interval, cell))
      == count_roots(p.coefficients, cell.low, cell.low.add_int(1), scale)

    for i, interval in intervals {
      expect isolates(p, interval)
      for before in intervals[..i] {
        expect before.high.shl(interval.bits).compare(interval.low.shl(before.bits)) <= 0
      }
    }
  }
}

test "a cell is inside an interval just when both its ends are" {
  (low, start, width) = (each(-11..11), each(-4..4), each(1, 2))
  interval = Interval { low: int(start), high: int(start + width), bits: 2 }
  expect cell_from(int(low), places: 1).is_inside(interval)
    == (4 * low >= 10 * start and 4 * (low + 1) <= 10 * (start + width))
}

test "a cell far beyond every root is refused without a search" {
  // The rule of signs would need integers of 200 million digits here.
  p = poly([-2].list() + List.filled(1_999, 0) + [1])
  cell = cell_from(int(each(-1, 1)).shl(330_000), places: each(1, 6))
  expect cell.isolate_roots_near(p).is_empty()
}
