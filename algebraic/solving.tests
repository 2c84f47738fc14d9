import ../helpers { Basic, Small, Terms, int, poly }

fn solution(root: Real, multiplicity: Int) -> Solution<big.Integer> {
  Solution { root, multiplicity }
}

// Adds a root to a list that's in order, or adds to its multiplicity.
fn include(edit expected: List<Solution<big.Integer>>, root: Real, multiplicity: Int) {
  at = expected.count(each => each.root.compare(root) < 0)
  if at < expected.size and expected[at].root == root {
    expected[at].multiplicity += multiplicity
  } else {
    expected.insert(at, solution(root, multiplicity))
  }
}

// Curves

test "a line touches the folium of Descartes at one point, and crosses it at another" {
  folium: List<List<Int>> = [[0, 0, 0, 1], [0, -3], [], [1]]
  (x, y) = (whole(4).root(3, limit), whole(2).root(3, limit))
  expect x.solve_curve(folium, 9) == [solution(y.mul(whole(-2), limit), 1), solution(y, 2)]
  expect x.solve_curve(folium, 8) fails DegreeTooHigh { degree: 9, max_degree: 8 }
  expect whole(0).solve_curve(folium, 9) == [solution(whole(0), 3)]
}

test "a line crosses one circle twice, and misses a smaller one" {
  found = ninth_degree().solve_curve([[-4, 0, 1], [], [1]], 18)
  expect found.map(each => (each.root.digits(20), each.root.degree(), each.multiplicity))
    == [("-1.68006623748860646918", 18, 1), ("1.68006623748860646918", 18, 1)]
  expect ninth_degree().solve_curve([[-1, 0, 1], [], [1]], 18).is_empty()
}

test "a curve's degree counts as written, even if its top is 0 at that x" {
  x = root_of(2)
  expect x.solve_curve([[-1], [0, 1], [-2, 0, 1]], 4) == [solution(x.reciprocal(), 1)]
  expect x.solve_curve([[-1], [0, 1], [-2, 0, 1]], 3) fails DegreeTooHigh {
    degree: 4,
    max_degree: 3,
  }

  expect x.solve_curve([[-2, 0, 1], [-2, 0, 1]], 2) fails Undefined.zero_polynomial
  expect x.solve_curve([[-2, 0, 1], [-2, 0, 1]], 1) fails DegreeTooHigh { degree: 2, max_degree: 1 }

  // Polynomials that are written as 0 don't count.
  expect x.solve_curve([[0, -1], [1], [], [0, 0]], 2) == [solution(x, 1)]
}

test "a curve that comes down to a constant has no roots, unless that's 0" {
  x = root_of(2)
  expect x.solve_curve([[0, 1]], 1).is_empty() and x.solve_curve([[5], [-2, 0, 1]], 2).is_empty()
  expect x.solve_curve([], 1) fails Undefined.zero_polynomial
  expect x.solve_curve([[], [0, 0]], 1) fails Undefined.zero_polynomial
  expect x.solve_curve([[-2, 0, 1]], 1) fails Undefined.zero_polynomial
}

test "a hyperbola has no point on its asymptote, where the axes have every point" {
  hyperbola: List<List<Int>> = [[-1], [0, 1]]
  expect whole(0).solve_curve(hyperbola, limit).is_empty()
  expect root_of(2).solve_curve(hyperbola, limit).map(point => "{point.root}")
    == ["0.707106... (a root of 2x^2 - 1)"]
  expect whole(0).solve_curve([[], [0, 1]], limit) fails Undefined.zero_polynomial
}

test "a root that a related curve shares has only its own multiplicity" {
  // This is (y - x)^2 (y + x)(y - 1), and at -√2 the first two swap their roots.
  curve: List<List<Int>> = [[0, 0, 0, -1], [0, 0, 1, 1], [0, 1, -1], [-1, -1], [1]]
  x = root_of(2)
  expect x.solve_curve(curve, 8) == [solution(x.neg(), 1), solution(whole(1), 1), solution(x, 2)]
  expect x.neg().solve_curve(curve, 8)
    == [solution(x.neg(), 2), solution(whole(1), 1), solution(x, 1)]
}

test "a related curve's root doesn't count, however nearly it fits" {
  scale = int(10).pow(each(1, 30, 300))
  tiny = root_of(2).div(Real.from_big(scale), limit)

  // The related line's root is -tiny.
  line: List<List<big.Integer>> = [[int(0), int(-1)], [scale]]
  expect root_of(2).solve_curve_big(line, 2) == [solution(tiny, 1)]

  // This is y(y^2 + tiny). The related curve has three real roots, beside this one's complex pair.
  cubic: List<List<big.Integer>> = [[], [int(0), int(1)], [], [scale]]
  expect root_of(2).solve_curve_big(cubic, 6) == [solution(whole(0), 1)]
}

// A factor of a curve, (lower * y - upper)^multiplicity.
data Branch { upper: Short, lower: Short, multiplicity: Repeats }
type Repeats = Int where 1 <= it <= 3
type Branches = List<Branch> where it.size <= 3

fn curve_product(
  a: [Polynomial<big.Integer>],
  b: [Polynomial<big.Integer>],
) -> List<Polynomial<big.Integer>> {
  var total = List.filled(a.size + b.size - 1, poly([]))
  for i, p in a {
    for j, q in b { total[i + j] = total[i + j].add(p.mul(q)) }
  }

  total
}

test "a curve has just the roots of its factors" (a: Sample, branches: Branches, square: Short) {
  x = a.number()

  // One factor is y^2 - square, whose roots may be real in only some of the related curves.
  var curve: List<Polynomial<big.Integer>> = [poly(square.map(n => -n)), poly([]), poly([1])]
  var expected = List<Solution<big.Integer>>(), is_zero = false
  if step_by_step(x, square).sign() >= 0 {
    root = step_by_step(x, square).sqrt(limit)
    for each in [root, root.neg()] { include(edit expected, each, 1) }
  }

  for branch in branches {
    for _ in 0..branch.multiplicity {
      curve = curve_product(curve, [poly(branch.upper.map(n => -n)), poly(branch.lower)])
    }

    (upper, lower) = (step_by_step(x, branch.upper), step_by_step(x, branch.lower))
    if lower.sign() != 0 {
      include(edit expected, upper.div(lower, limit), branch.multiplicity)
    } else if upper.sign() == 0 {
      is_zero = true
    }
  }

  written = curve.map(p => p.coefficients)
  if is_zero {
    expect x.solve_curve_big(written, limit) fails Undefined.zero_polynomial
    return
  }

  found = x.solve_curve_big(written, limit)
  expect found == expected
  for each in found { expect_one_root(each.root) }
}

// Equations with any numbers as coefficients

test "an equation has its own root, and none of a related one" {
  equation = [root_of(3).neg(), root_of(2).neg(), whole(0), whole(0), whole(0), whole(1)]
  expect Real.solve(equation, 20).map(s => (s.root.digits(20), s.root.degree(), s.multiplicity))
    == [("1.28871667711369453481", 20, 1)]
  expect Real.solve(equation, 19) fails DegreeTooHigh { degree: 20, max_degree: 19 }
}

test "equal coefficients each count against the limit" {
  x = root_of(2)
  expect Real.solve([x, x], 4) == [solution(whole(-1), 1)]
  expect Real.solve([x, x], 3) fails DegreeTooHigh { degree: 4, max_degree: 3 }

  // These have one polynomial, but they're different numbers.
  expect Real.solve([x.neg(), x], 4) == [solution(whole(1), 1)]
}

test "a degree that's too large to report is given as the largest that fits" {
  highest = Int.max_value()
  expect Real.solve(List.filled(each(121, 200), root_of(2)), highest) fails DegreeTooHigh {
    degree: 0x7fff_ffff_ffff_ffff_ffff_ffff_ffff_ffff,
    ..,
  }

  refusal = DegreeTooHigh { degree: i128(119) * (1 << 60) * (1 << 60), max_degree: highest }
  _ = Real.solve(List.filled(120, root_of(2)), highest) catch DegreeTooHigh(e) {
    expect e == refusal
    return
  }

  panic("it wasn't refused")
}

test "touching is told from crossing, and from missing" {
  (x, tiny) = (root_of(2), whole(10).pow(-50))
  slope = x.mul(whole(-2), limit)
  expect Real.solve([whole(2), slope, whole(1)], 4) == [solution(x, 2)]
  expect Real.solve([whole(2).add(tiny.pow(2), limit), slope, whole(1)], 4).is_empty()
  expect Real.solve([whole(2).sub(tiny.pow(2), limit), slope, whole(1)], 4)
    == [solution(x.sub(tiny, limit), 1), solution(x.add(tiny, limit), 1)]
}

test "an equation in fractions has its multiplicities too" {
  expected = [solution(whole(-2), 3), solution(whole(1), 2)]
  expect Real.solve([8, -4, -10, 1, 4, 1].map(whole), 5) == expected
  expect Real.solve([8, -4, -10, 1, 4, 1].map(n => Real.from_fraction(n, 12)), 5) == expected
}

test "zeros at an equation's top are dropped, however they were reached" {
  zero = root_of(2).mul(root_of(2), limit).sub(whole(2), limit)
  expect Real.solve([whole(-3), whole(2), zero], 1) == [solution(Real.from_fraction(3, 2), 1)]
  expect Real.solve([root_of(2)], 1).is_empty() and Real.solve([root_of(2), zero], 1).is_empty()
  expect Real.solve([], 1) fails Undefined.zero_polynomial
  expect Real.solve([zero, zero, zero], 1) fails Undefined.zero_polynomial
}

test "a line's root is a quotient" (a: Sample, b: Sample) {
  (x, y) = (a.number(), b.number())
  if y.sign() != 0 {
    expect Real.solve([x.neg(), y], limit) == [solution(x.div(y, limit), 1)]
  }
}

test "a quadratic's roots are those of the formula" (a: Sample, b: Sample, scale: Small) {
  // The equation is y^2 + 2py + q, times a fraction.
  (p, q, factor) = (a.number(), b.number(), Real.from_fraction(2 * scale + 1, 6))
  equation = [q, p.mul(whole(2), limit), whole(1)].map(x => x.mul(factor, limit))
  discriminant = p.pow(2).sub(q, limit)

  var expected = List<Solution<big.Integer>>()
  if discriminant.sign() >= 0 {
    root = discriminant.sqrt(limit)
    for offset in [root, root.neg()] { include(edit expected, offset.sub(p, limit), 1) }
  }

  expect Real.solve(equation, limit) == expected
}

type Cubic = List<Short> where it.size <= 4

test "an equation has the same roots as the curve that it came from" (a: Sample, curve: Cubic) {
  x = a.number()
  coefficients = curve.map(p => x.value_of(p))
  if coefficients.all(c => c.sign() == 0) { return }
  expect Real.solve(coefficients, 243) == x.solve_curve(curve.map(p => p.map(n => Int(n))), 9)
}

test "a root that's repeated four times is found, among irrational coefficients" {
  // This is (y - ∛2)^4 (y + ∛2)^2.
  x = whole(2).root(3, limit)
  equation = List.filled_by(7, i => x.pow(6 - i).mul(whole([1, -2, -1, 4, -1, -2, 1][i]), limit))
  expect Real.solve(equation, 486) == [solution(x.neg(), 2), solution(x, 4)]
}

test "values, ratios, curves and equations are the same with another integer type" (
  a: Sample,
  upper: Terms,
  b: Sample,
) {
  (x, y) = (a.number(), b.number())
  (basic_x, basic_y) = (with_basic(x), with_basic(y))
  wide = upper.map(n => Basic { inner: int(n) })
  expect "{basic_x.value_of_big(wide)}" == "{x.value_of(upper)}"
  expect basic_x.sign_of_big(wide) == x.sign_of(upper)
  expect "{basic_x.ratio_of(upper, [1, 0, 1])}" == "{x.ratio_of(upper, [1, 0, 1])}"

  curve: List<List<Int>> = [upper.map(n => Int(n)), [0, 1], [1]]
  expect "{basic_x.solve_curve(curve, limit)}" == "{x.solve_curve(curve, limit)}"
  expect "{Algebraic.solve([basic_x, basic_y, with_basic(whole(3))], limit)}"
    == "{Real.solve([x, y, whole(3)], limit)}"
}
