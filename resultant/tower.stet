// Finds the power sums of an equation whose coefficients are polynomials in several numbers.

import ../integral { Integral, dot }
import ../polynomial { Polynomial }
import ../reduced { Term }
import ../residues { Residues }
import ./power_sums { power_sums }

// For each k up to `count`, returns the sum of root^k over the roots of all the related equations,
// which have that many between them. The roots of `top_values` are the top term's values.
pub fn equation_power_sums<I: Integral>(
  minimals: [Polynomial<I>],
  terms: [Term<I>],
  top_values: Polynomial<I>,
  count: Size,
  ring: Residues<I>,
) -> List<I> {
  claim result.size == count + 1

  (top, lower) = (terms[terms.size - 1], terms[..terms.size - 1])
  tower = Tower.new(minimals, ring)
  from_top = lower.reversed().map(term => (term.number, term.value.residues(ring)))
  scale = negated_reciprocal(top.value.residues(ring), top_values, tower.divisors[top.number], ring)

  // Newton's identities give the power sums of every related equation at once.
  var sums: List<I> = [I.from_int(count)], latest_first = List<List<I>>()
  while sums.size <= count {
    k = sums.size
    var total = tower.constant(0)
    for i, (number, factor) in from_top.first_items(k) {
      earlier = if i + 1 == k { tower.constant(k) } else { latest_first[i] }
      for j, part in tower.times(earlier, number, factor) { total[j] = total[j].add(part) }
    }

    latest_first.insert(0, tower.times(total, top.number, scale))
    latest_first.truncate(lower.size)
    sums.push(ring.reduce(dot(latest_first[0], tower.traces)))
  }

  sums
}

// Returns -1 / q at the divisor's roots, given a polynomial whose roots are q's values there. If
// c0 + c1 * q + c2 * q^2 + … is 0, then -1 / q is (c1 + c2 * q + …) / c0.
fn negated_reciprocal<I: Integral>(
  q: Polynomial<I>,
  values: Polynomial<I>,
  divisor: Polynomial<I>,
  ring: Residues<I>,
) -> Polynomial<I> {
  var total = Polynomial<I>.new([])
  for coefficient in reverse values.coefficients[1..] {
    total = ring.rem(total.mul(q).add(Polynomial.new([coefficient])), divisor)
  }

  ring.fraction(total, values.coefficient(0))
}

// Arithmetic on polynomials in several numbers, in which each number's power stays below its
// degree. Such a polynomial is a list with a residue for each product of powers, and along that
// list the first number's power changes fastest. `traces` has each product's sum over all the
// choices of roots.
type Tower<I: Integral> { divisors: List<Polynomial<I>>, traces: List<I>, ring: Residues<I> }

fn Tower.new(minimals: [Polynomial<I>], take ring: Residues<I>) -> Tower<I> {
  divisors = minimals.map(minimal => ring.monic(minimal))
  var traces: List<I> = [I.from_int(1)]
  for divisor in divisors {
    sums = power_sums(divisor, divisor.degree() - 1, ring)
    traces = sums.flat_map(sum => traces.map(trace => ring.reduce(trace.mul(sum))))
  }

  Tower { divisors, traces, ring }
}

fn Tower.constant(self, n: Int) -> List<I> {
  List.filled_by(@traces.size, i => I.from_int(if i == 0 { n } else { 0 }))
}

// Multiplies by a polynomial in just one of the numbers.
fn Tower.times(self, element: [I], number: Size, factor: Polynomial<I>) -> List<I> {
  // This number's powers are this far apart in the list.
  var spacing = 1
  for divisor in @divisors[..number] { spacing *= divisor.degree() }

  degree = @divisors[number].degree()
  var product = @constant(0)
  for start in 0..element.size {
    if start / spacing % degree != 0 { continue }
    row = Polynomial.new(List.filled_by(degree, i => element[start + i * spacing]))
    for i, part in @ring.rem(row.mul(factor), @divisors[number]).coefficients {
      product[start + i * spacing] = part
    }
  }

  product
}
