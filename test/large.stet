// Runs the package on large inputs. The expected digits come from Python's decimal and mpmath.

import algebraic { DegreeTooHigh, Real, Unreadable }
import ./answer { check }

const limit = 256

fn sum_of_square_roots(squares: [Int]) -> Real {
  var total = Real.from_int(0)
  for square in squares { total = total.add(Real.from_int(square).sqrt(limit), limit) }
  total
}

fn is_malformed(text: Str) -> Bool {
  _ = Real.parse(text, limit) catch Unreadable(reason) { return reason == :malformed }
  false
}

fn refused_degree(text: Str) -> i128? {
  _ = Real.parse(text, limit) catch DegreeTooHigh(refusal) { return refusal.degree }
  none
}

fn check_long_texts() {
  fraction = Real.from_fraction(-7, 3).pow(200_000)
  check("reading a fraction of 260,000 digits", Real.parse("{fraction}", 1) == fraction)

  root_2 = Real.from_int(2).sqrt(limit)
  check(
    "reading a million places",
    Real.parse("{root_2.digits(1_000_000)}... (a root of x^2 - 2)", 2) == root_2,
  )

  digits = "7".repeat(20_000_000)
  text = "{digits}.{digits}... (a root of {digits}x^{digits} - {digits})"
  check("100 MB above the limit", refused_degree(text) == i128.max_value())
  check("100 MB that's malformed at its end", is_malformed(text.trim_suffix(")")))

  terms = List.filled_by(1_000_000, i => "x^{1_000_001 - i}").join(" + ")
  check(
    "a million terms above the limit",
    refused_degree("1.0... (a root of {terms})") == 1_000_001,
  )
}

fn main() {
  check_long_texts()

  two = Real.from_int(2)
  check("100,000 digits of √2", two.sqrt(limit).digits(100_000).ends_with("83770081805610147523"))
  check(
    "the 200th root of 2",
    two.root(200, limit).digits(30) == "1.003471748509502787004774310869",
  )

  var nested = Real.from_int(0)
  for _ in 0..8 { nested = nested.add(two, limit).sqrt(limit) }
  check("eight nested roots", nested.digits(30) == "1.999962350565202285313980875457")
  check("reading eight nested roots", Real.parse("{nested}", limit) == nested)

  // These are the hardest polynomials to factor, since they split finely modulo every prime.
  seven = sum_of_square_roots([2, 3, 5, 7, 11, 13, 17])
  check("seven square roots' degree", seven.degree() == 128)
  check("seven square roots' digits", seven.digits(1000).ends_with("64890355016268707441"))
  check("seven square roots in reverse", seven == sum_of_square_roots([17, 13, 11, 7, 5, 3, 2]))
  check("reading seven square roots", Real.parse("{seven}", limit) == seven)

  // Half of this number's 128 roots begin with 0.000000, and the nearest is 16.244938... / 10^10.
  small = seven.div(Real.from_int(10).pow(10), limit)
  check("printing among crowded roots", "{small}".starts_with("0.0000000019... "))
  check("reading among crowded roots", Real.parse("{small}", limit) == small)

  check(
    "a value of degree 128",
    seven.value_of([0, 1, 1]).digits(30) == "382.866631122365008413512560789261",
  )
  check(
    "a ratio of degree 128",
    seven.ratio_of([0, 2], [1, 0, 1]).digits(30) == "0.104570819362890497443608195547",
  )

  heights = seven.solve_curve([[-900, 0, 1], [], [1]], limit).map(point => point.root.digits(30))
  height = "23.156138154441435140342185716599"
  check("a curve of degree 256", heights == ["-{height}", height])

  equation = [-2, 3, -5, 7, 11, 13].list().map(n => {
    Real.from_int(n.abs()).sqrt(limit).mul(Real.from_int(n.sign()), limit)
  })

  check(
    "an equation of degree 320",
    Real.solve(equation, 320).map(each => each.root.digits(30))
      == ["0.585159258729556158600175207495"],
  )

  ninth = Real.roots([-1, -1, 0, 0, 0, 0, 0, 0, 0, 1], limit)[0]
  check(
    "a polynomial with 50,000 terms",
    ninth.value_of(List.filled(50_000, 1))
      .digits(30)
      .ends_with("996.592239996149920837533127236742"),
  )

  difference = sum_of_square_roots([2, 3, 5, 28]).sub(sum_of_square_roots([2, 3, 5, 7]), limit)
  check("a degree of 256 that falls to 2", difference == Real.from_int(7).sqrt(limit))

  a = two.root(9, limit).add(Real.from_int(1), limit)
  b = Real.from_int(3).root(11, limit).sub(two, limit)
  check("a product of degree 99", a.mul(b, limit).digits(30) == "-1.861587937361985284487454934074")
  check(
    "a quotient of degree 99",
    a.div(b, limit).digits(30) == "-2.324170902982926481611496730143",
  )
}
