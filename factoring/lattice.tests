import big { Integer }
import ../helpers { Small, int }

type Weights = List<Int> where it.size <= 6

// The lattice's vectors are any integers, followed by their weighted sum.
fn knapsack(weights: [Int]) -> List<List<Integer>> {
  List.filled_by(weights.size, k => {
    List.filled_by(weights.size, i => int(Int(i == k))) + [int(weights[k])]
  })
}

test "reduction keeps the lattice, and its running totals stay right" (weights: Weights) {
  before = Lattice.new(knapsack(weights))
  var after = copy before
  after.reduce()

  // The same volume, with every vector still in the lattice, means the same lattice.
  expect after.volumes.last() == before.volumes.last()
  expect after.basis.all(vector => dot(weights.map(int), vector) == vector[weights.size])
  expect after == Lattice.new(after.basis)
}

test "only the one short vector is kept" {
  weights = [1_000_000_007, 314_159_265_358, 271_828_182_845, 314_159_265_358 - 1_000_000_007]
  [vector] = keep_short(knapsack(weights), int(3)) else panic("expected one vector")
  expect vector.map(entry => entry.mul(vector[0])) == [1, -1, 0, 1, 0].map(int)
  expect keep_short(knapsack(weights), int(2)).is_empty()
}

test "any vector within the bound is kept" (weights: [i8; 4], picks: [Small; 4]) {
  basis = knapsack(weights.map(weight => Int(weight)))
  vector =
    picks.map(pick => int(pick)) + [dot(picks.map(pick => int(pick)), basis.map(row => row[4]))]
  kept = keep_short(basis, dot(vector, vector))

  // It adds no volume to the vectors that span it.
  expect Lattice.new(kept + [vector]).volumes.last() == int(0)
}
