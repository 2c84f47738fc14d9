// A tour of the package, through some problems in geometry.

import algebraic { DegreeTooHigh, Real }

const limit = 64

fn whole(n: Int) -> Real { Real.from_int(n) }

// Two ladders of lengths 3 and 2 lean across an alley from opposite walls, and cross at a height of
// 1. How wide is the alley?
fn alley_width() -> Real {
  // The longer one meets its wall at a height h, where h^4 - 2h^3 - 5h^2 + 10h - 5 = 0.
  heights = Real.roots([-5, 10, -5, -2, 1], limit)
  height = heights.last() else panic("the equation has real roots")
  whole(9).sub(height.pow(2), limit).sqrt(limit)
}

// Gauss's formula for 2 cos(2π / 17), which shows how to draw a regular 17-gon with a compass.
fn gauss_formula() -> Real {
  root_17 = whole(17).sqrt(limit)
  twice_root = root_17.mul(whole(2), limit)
  a = whole(34).sub(twice_root, limit).sqrt(limit)
  b = whole(34).add(twice_root, limit).sqrt(limit)
  inner = root_17.mul(whole(3), limit).add(whole(17), limit).sub(a, limit)
  c = inner.sub(b.mul(whole(2), limit), limit).sqrt(limit)
  sum = root_17.sub(whole(1), limit).add(a, limit).add(c.mul(whole(2), limit), limit)
  sum.div(whole(8), limit)
}

// Returns the length of a path whose legs have these squared lengths.
fn path_length(squares: [Int]) -> Real {
  var total = whole(0)
  for square in squares { total = total.add(whole(square).sqrt(limit), limit) }
  total
}

// Where does a vertical line meet the folium of Descartes, x^3 - 3xy + y^3 = 0?
fn print_folium_points(x: Real) {
  // There's a polynomial in x for each power of y.
  for point in x.solve_curve([[0, 0, 0, 1], [0, -3], [], [1]], limit) {
    verb = if point.multiplicity % 2 == 0 { "touches" } else { "crosses" }
    Console.print("The line x = {x.digits(6)} {verb} the folium at y = {point.root}")
  }
}

fn main() {
  edge = whole(2).root(3, limit)
  Console.print("A cube of volume 2 has an edge of {edge.digits(40)}")
  Console.print("The alley's width is {alley_width()}")

  // The largest root of this polynomial is 2 cos(2π / 17) too.
  cosines = Real.roots([1, -4, -10, 10, 15, -6, -7, 1, 1], limit)
  Console.print("Gauss's formula for the 17-gon is exact: {gauss_formula() == cosines[7]}")

  // Floating point can't tell these two lengths apart.
  n = 1_000_000_000_000
  (left, right) = (path_length([n - 1, n + 1]), path_length([n, n]))
  Console.print("One path is {left.digits(24)} long, and another {right}")
  Console.print("They're equal: {left == right}, and the first one's floor is {left.floor()}")

  print_folium_points(edge.pow(2))

  // Another program could have left this text in a file.
  saved = "{alley_width()}"
  Console.print("The alley's width is read back as {Real.parse(saved, limit).digits(20)}")

  _ = edge.root(100, limit) catch DegreeTooHigh(refusal) {
    Console.print("The edge's 100th root is refused: {refusal}")
  }
}
