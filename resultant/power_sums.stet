// Goes between a polynomial's coefficients and the sums of its roots' powers, as residues.

import ../integral { Integral, dot, negated }
import ../polynomial { Polynomial }
import ../residues { Residues }

// For each k up to `highest`, returns the sum of root^k over all the complex roots of a monic
// polynomial, by Newton's identities.
pub fn power_sums<I: Integral>(p: Polynomial<I>, highest: Size, ring: Residues<I>) -> List<I> {
  from_top = p.coefficients.reversed()
  var sums: List<I> = [I.from_int(p.degree())]
  for k in 1..=highest {
    var total = if k <= p.degree() { from_top[k].mul(I.from_int(k)) } else { I.from_int(0) }
    for i in 1..min(k, from_top.size) { total = total.add(from_top[i].mul(sums[k - i])) }
    sums.push(ring.reduce(negated(total)))
  }

  sums
}

// For each k up to a monic polynomial's degree, returns the sum of q(root)^k over its roots.
pub fn value_power_sums<I: Integral>(
  q: Polynomial<I>,
  divisor: Polynomial<I>,
  ring: Residues<I>,
) -> List<I> {
  low_sums = power_sums(divisor, divisor.degree() - 1, ring)
  var sums: List<I> = [low_sums[0]], current = Polynomial<I>.from_ints([1])
  for _ in 0..divisor.degree() {
    current = ring.rem(current.mul(q), divisor)
    sums.push(ring.reduce(dot(current.coefficients, low_sums)))
  }

  sums
}

// Undoes `power_sums`, given as many of them as there are roots, and a leading coefficient that
// makes the others whole.
pub fn from_power_sums<I: Integral>(sums: [I], leading: I, ring: Residues<I>) -> Polynomial<I> {
  require not sums.is_empty()
  claim result.degree() < sums.size

  Polynomial.new(coefficients_from(sums, leading, ring)).primitive()
}

pub fn coefficients_from<I: Integral>(sums: [I], leading: I, ring: Residues<I>) -> List<I> {
  require not sums.is_empty()
  claim result.size == sums.size

  var terms: List<I> = [leading]
  for k in 1..sums.size {
    var total = I.from_int(0)
    for i in 0..k { total = total.sub(terms[i].mul(sums[k - i])) }
    terms.push(ring.div_count(ring.reduce(total), k))
  }

  terms.reversed()
}
