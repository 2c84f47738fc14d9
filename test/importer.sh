#!/bin/sh
# A program whose claims mention our numbers proves ours again, with its own integer type. That can
# fail though every proof passes here.
set -e

package=$PWD
scratch=$(mktemp -d)
trap 'rm -rf "$scratch"' EXIT

stet new "$scratch/importer" tool empty
cd "$scratch/importer"
stet add "$package" local/algebraic
rm -f src/main.tests
cat > src/main.stet <<'END'
import big
import local/algebraic { Algebraic, Real }
import local/algebraic/integral { Integral }

data Wide { value: i128 }

Wide is Integral {
  fn from_int(n: Int) -> Wide { Wide { value: n } }
  fn to_int(self) -> Int? { Int.of(@value) }
  fn decimal(self) -> Text { "{@value}" }
  fn sign(self) -> Int { Int(@value > 0) - Int(@value < 0) }
  fn add(self, other: Wide) -> Wide { Wide { value: @value + other.value } }
  fn sub(self, other: Wide) -> Wide { Wide { value: @value - other.value } }
  fn mul(self, other: Wide) -> Wide { Wide { value: @value * other.value } }
  fn floor_div(self, divisor: Wide) -> Wide { Wide { value: @value.floor_div(divisor.value) } }
}

fn total_degree(n: Int) -> Int {
  claim if succeeds { 2 <= result <= 4 }

  Real.from_int(n).sqrt(2).degree() + Algebraic<Wide>.from_int(n).sqrt(2).degree()
}

fn highest_degree<I: Integral>(x: Algebraic<I>) -> Int {
  claim if succeeds { result <= 4 }

  y = x.ratio_of([1], [1, 1]).value_of([0, 1, 1])
  found = Algebraic.solve([y, x], 4) + y.solve_curve([[0, 1], [], [1]], 4)
  if found.last() is some(solution) { solution.root.degree() } else { 0 }
}

fn degree_read<I: Integral>(text: Str) -> Int {
  claim if succeeds { result <= 2 }

  Algebraic<I>.parse(text, 2).degree()
}

fn main() {
  Console.print("{degree_read<big.Integer>("22/7")} {degree_read<Wide>("22/7")}")
  Console.print("{total_degree(2)}")
  Console.print("{highest_degree(Real.from_int(2))} {highest_degree(Algebraic<Wide>.from_int(2))}")
}
END
stet prove --thorough
