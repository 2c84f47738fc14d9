import big { Integer }
import ./helpers { Capped, Small, int, poly, product }

type Coefficients = List<Int> where it.size <= 8
type Roots = List<Small> where it.size <= 10

fn value_at(p: Polynomial<Integer>, x: Int) -> Integer { p.scaled_value(int(x), int(1)) }

expect "{poly([5, -1, 3, 0])}" == "3x^2 - x + 5"
expect "{poly([-1, 0, 0, -1])}" == "-x^3 - 1"
expect "{poly([0, 0])}" == "0"
expect poly([5, -1, 3]).derivative() == poly([-1, 6])
expect poly([5, 0, 0, 0, 1, 0, 3]).stride() == 2 and poly([5]).stride() == 0
expect poly([5, 0, 0, 0, 1, 0, 3]).deflated(2) == poly([5, 0, 1, 3])
expect poly([]).deflated(3) == poly([])
expect poly([4, 0, -6]).primitive() == poly([-2, 0, 3])
expect poly([5, -1, 3]).scaled_value(int(2), int(7)) == int(5 * 49 - 2 * 7 + 3 * 4)

test "arithmetic agrees with that on values" (a: Coefficients, b: Coefficients, x: Int) {
  p = poly(a)
  q = poly(b)
  expect value_at(p.add(q), x) == value_at(p, x).add(value_at(q, x))
  expect value_at(p.sub(q), x) == value_at(p, x).sub(value_at(q, x))
  expect value_at(p.mul(q), x) == value_at(p, x).mul(value_at(q, x))
  expect p.equals(q) == p.sub(q).is_zero()
}

test "division undoes multiplication, and refuses a remainder" (a: Coefficients, b: Coefficients) {
  p = poly(a)
  q = poly(b)
  if q.is_zero() { return }
  expect p.mul(q).exact_div(q) == p
  if q.degree() >= 1 { expect p.mul(q).add(poly([1])).exact_div(q) is none }
}

expect poly([1, 1]).exact_div(poly([2, 2])) is none

test "the square-free part keeps each root once" (roots: Roots, scale: Int) {
  if scale == 0 { return }
  repeated = product(roots.map(root => poly([-root, 11]))).times(int(scale))
  once = product(Set.of(roots).map(root => poly([-root, 11])))
  expect repeated.square_free() == once.primitive()
}

test "a repeated root is removed when it's next to a power of two" {
  // At that power x - root is 1 or -1, so a gcd that's taken there would miss it.
  line = Polynomial.new([int(-1).shl(each(1..70)).add_int(each(-1, 1)), int(1)])
  expect line.mul(line).square_free() == line
}

test "the square-free part is right when the trial prime hides a factor, or repeats one" {
  (hidden, plain) = (poly([1, trial_prime]), poly([2, 1]))
  expect product([hidden, hidden, plain]).square_free() == hidden.mul(plain)
  expect poly([-trial_prime, 0, 1]).square_free() == poly([-trial_prime, 0, 1])
}

test "finding that no root is repeated takes no long integer" {
  p = Polynomial<Capped>.from_ints(List.filled_by(400, i => Int.max_value() - i * i))
  expect p.square_free().equals(p)
}

// The values of these two at 2^10, the first base that's tried, have the common factor 1025.
expect gcd(poly([1, 1]), poly([1026, 1])) == poly([1])

// There the second of these is 1056, which divides the value of the first.
expect gcd(poly([0, 0, -1, 1]), poly([32, 1])) == poly([1])
