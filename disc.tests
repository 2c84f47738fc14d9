import big { Integer }
import ./helpers { Small, between, int, poly, product }

// A real root, or a pair of complex ones if `imaginary` isn't 0.
data Point { real: Small, imaginary: Small }
type Points = List<Point> where it.size <= 4

fn Point.polynomial(self) -> Polynomial<Integer> {
  if @imaginary == 0 { return poly([-@real, 1]) }
  poly([@real * @real + @imaginary * @imaginary, -2 * @real, 1])
}

fn disc(center: Int, radius: Int, bits: Size = 0) -> Disc<Integer> {
  Disc { center: int(center), radius: int(radius), bits }
}

test "a count is never wrong, even from rough coefficients" (
  points: Points,
  center: i8,
  radius: u8,
  below: [Small; 9],
  above: [Small; 9],
) {
  if radius == 0 { return }

  // The disc is in quarters.
  inside =
    points.filter(p => (4 * p.real - center).pow(2) + (4 * p.imaginary).pow(2) < Int(radius).pow(2))
  p = product(points.map(point => point.polynomial()))
  expected = inside.sum(point => point.polynomial().degree())
  if disc(center, radius, bits: 2).count_roots(p) is some(count) { expect count == expected }

  rough = List.filled_by(p.degree() + 1, i => {
    exact = p.coefficients[i]
    Interval { low: exact.sub_int(below[i].abs()), high: exact.add_int(above[i].abs()), bits: 0 }
  })

  if disc(center, radius, bits: 2).count_roots_within(rough) is some(count) {
    expect count == expected
  }
}

test "a root of any multiplicity is counted, wherever it is in the interval" {
  (multiplicity, root) = (each(1, 2, 3, 20), each(6, 7))
  p = product(List.filled(multiplicity, poly([-root, 1])))
  expect Disc.around(between(6, 7), multiplicity).count_roots(p) == multiplicity
}

test "there's no count if a root may be on the rim" {
  expect disc(0, 2).count_roots(poly([-2, 1])) is none

  // The root is from -4 to -2, and then from -4 to -3.
  expect disc(-3, 1).count_roots_within([between(2, 4), between(1, 1)]) is none
  expect disc(-3, 2).count_roots_within([between(3, 4), between(1, 1)]) == 1

  // The root is from -8 to -4, and an error in the slope counts for most at the far side.
  expect disc(-8, 3).count_roots_within([between(8, 8), between(1, 2)]) is none
  expect disc(-1, 4).count_roots_within([between(8, 8), between(1, 2)]) is none
  expect disc(-1, 2).count_roots_within([between(8, 8), between(1, 2)]) == 0
}

test "a root isn't alone if a complex one is beside it" {
  (line, pair) = (poly([0, 1]), poly([1, 0, 100]))
  expect not disc(0, 1).has_one_root([line, pair]) and not disc(0, 1).has_one_root([line.mul(pair)])
  expect disc(0, 1, bits: 5).has_one_root([line, pair])
  expect not disc(0, 1, bits: 5).has_one_root([pair])
  expect not disc(0, 1).has_one_root([line, poly([1, 0, 1])])
}
