import big { Integer }
import ./helpers { int, poly }

type Coefficients = List<Int> where it.size <= 8

fn value_at(p: Polynomial<Integer>, x: Int) -> Integer { p.scaled_value(int(x), int(1)) }

expect "{poly([5, -1, 3, 0])}" == "3x^2 - x + 5"
expect "{poly([-1, 0, 0, -1])}" == "-x^3 - 1"
expect "{poly([0, 0])}" == "0"
expect poly([5, -1, 3]).derivative() == poly([-1, 6])
expect poly([5, 0, 0, 0, 1, 0, 3]).stride() == 2 and poly([5]).stride() == 0
expect poly([5, 0, 0, 0, 1, 0, 3]).deflated(2) == poly([5, 0, 1, 3])
expect poly([]).deflated(3) == poly([])
expect poly([4, 0, -6]).primitive() == poly([-2, 0, 3])
expect poly([5, -1, 3]).scaled_value(int(2), int(7)) == int(5 * 49 - 2 * 7 + 3 * 4)

test "arithmetic agrees with that on values" (a: Coefficients, b: Coefficients, x: Int) {
  p = poly(a)
  q = poly(b)
  expect value_at(p.add(q), x) == value_at(p, x).add(value_at(q, x))
  expect value_at(p.sub(q), x) == value_at(p, x).sub(value_at(q, x))
  expect value_at(p.mul(q), x) == value_at(p, x).mul(value_at(q, x))
  expect p.equals(q) == p.sub(q).is_zero()
}

test "division undoes multiplication, and refuses a remainder" (a: Coefficients, b: Coefficients) {
  p = poly(a)
  q = poly(b)
  if q.is_zero() { return }
  expect p.mul(q).exact_div(q) == p
  if q.degree() >= 1 { expect p.mul(q).add(poly([1])).exact_div(q) is none }
}

expect poly([1, 1]).exact_div(poly([2, 2])) is none
