import ./helpers { Small, Terms, int, irreducible, poly }

test "a remainder is short, and differs by a multiple of the minimal polynomial" (
  written: List<Small>,
  constant: Small,
  terms: Terms,
  leading: Small,
) {
  minimal = irreducible(constant, terms, leading)
  reduced = Reduced.new(poly(written), minimal)
  expect reduced.remainder.degree() < minimal.degree() and reduced.denominator.sign() == 1
  expect poly(written).times(reduced.denominator).sub(reduced.remainder).exact_div(minimal)
    is not none
}

test "a denominator grows only when it has to" {
  // This is 1 + x + … + x^30, where x^10 is 21 / 20.
  minimal = poly([-21].list() + List.filled(9, 0) + [20])
  expect Reduced.new(poly(List.filled(31, 1)), minimal).denominator == int(20 * 20 * 20)
}

test "an enclosure is rounded outward" {
  // Where 3x^2 is 2, x^3 is 2x / 3.
  cube = Reduced.new(poly([0, 0, 0, 1]), poly([-2, 0, 3]))
  around = cube.enclosure(Interval { low: int(13), high: int(14), bits: 4 })
  expect around == Interval { low: int(8), high: int(10), bits: 4 }
}
