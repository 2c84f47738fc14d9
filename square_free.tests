import ./helpers { Capped, Small, int, poly, product }

type Roots = List<Small> where it.size <= 10

test "the square-free part keeps each root once" (roots: Roots, scale: Int) {
  if scale == 0 { return }
  repeated = product(roots.map(root => poly([-root, 11]))).times(int(scale))
  once = product(Set.of(roots).map(root => poly([-root, 11])))
  expect square_free(repeated) == once.primitive()
}

test "a repeated root is removed when it's next to a power of two" {
  // At that power x - root is 1 or -1, so a gcd that's taken there would miss it.
  line = Polynomial.new([int(-1).shl(each(1..70)).add_int(each(-1, 1)), int(1)])
  expect square_free(line.mul(line)) == line
}

test "the square-free part is right when the trial prime hides a factor, or repeats one" {
  (hidden, plain) = (poly([1, trial_prime]), poly([2, 1]))
  expect square_free(product([hidden, hidden, plain])) == hidden.mul(plain)
  expect square_free(poly([-trial_prime, 0, 1])) == poly([-trial_prime, 0, 1])
}

test "finding that no root is repeated takes no long integer" {
  p = Polynomial<Capped>.from_ints(List.filled_by(400, i => Int.max_value() - i * i))
  expect square_free(p).equals(p)
}

// The values of these two at 2^10, the first base that's tried, have the common factor 1025.
expect gcd(poly([1, 1]), poly([1026, 1])) == poly([1])

// There the second of these is 1056, which divides the value of the first.
expect gcd(poly([0, 0, -1, 1]), poly([32, 1])) == poly([1])
