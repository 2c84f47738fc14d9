// Builds the resultant for a value or a ratio modulo many small primes, in machine integers.

import ../chinese { from_residues }
import ../integral { Integral, dot, negated }
import ../modular { polynomial_modulo }
import ../polynomial { Polynomial }
import ../reduced { Reduced }
import ../residues { Residues }
import ../word { Word, modulo }
import ./outline { Outline }
import ./power_sums { coefficients_from, power_sums }

// Returns the polynomial whose roots are upper / lower at the roots of p.
pub fn by_primes<I: Integral>(
  p: Polynomial<I>,
  upper: Reduced<I>,
  lower: Reduced<I>,
  outline: Outline<I>,
) -> Polynomial<I> {
  claim result.degree() <= p.degree()

  coefficients = from_residues(p.degree() + 1, outline.bits, outline.denominator, prime => {
    ring = Residues.of_prime(Word { value: prime })
    divisor = ring.monic(polynomial_modulo(p, prime))
    ratio = ring.ratio(value_modulo(upper, prime), value_modulo(lower, prime), divisor)
    sums = leaping_power_sums(ratio, divisor, ring)
    coefficients_from(sums, modulo(outline.leading, prime), ring)
  })

  Polynomial.new(coefficients).primitive()
}

fn value_modulo<I: Integral>(q: Reduced<I>, prime: Int) -> Polynomial<Word> {
  ring = Residues.of_prime(Word { value: prime })
  ring.fraction(polynomial_modulo(q.remainder, prime), modulo(q.denominator, prime))
}

// Does the job of `value_power_sums` in degree^2.5 multiplications rather than degree^3, by Shoup's
// baby steps and giant steps. It works out only the first √degree powers of q, and then leaps by
// that many at a time. That's only for Words, since it multiplies two full-sized residues where one
// may have been short.
fn leaping_power_sums(
  q: Polynomial<Word>,
  divisor: Polynomial<Word>,
  ring: Residues<Word>,
) -> List<Word> {
  degree = divisor.degree()
  var powers = List<Polynomial<Word>>(), leap = Polynomial<Word>.from_ints([1])
  for _ in 0..=degree.isqrt() {
    next = ring.rem(q.mul(leap), divisor)
    powers.push(replace(edit leap, next))
  }

  // After j leaps, weights[i] is the sum of root^i * leap(root)^j.
  var weights = power_sums(divisor, degree - 1, ring), sums = List<Word>()
  for k in 0..=degree {
    if k > 0 and k % powers.size == 0 { weights = weighted_by(weights, leap, divisor, ring) }
    sums.push(ring.reduce(dot(powers[k % powers.size].coefficients, weights)))
  }

  sums
}

// Given the sum of root^i * f(root) for each i below a monic polynomial's degree, returns the same
// for f times the factor.
fn weighted_by(
  weights: [Word],
  factor: Polynomial<Word>,
  divisor: Polynomial<Word>,
  ring: Residues<Word>,
) -> List<Word> {
  lower = divisor.lower_terms()
  var extended = copy weights
  for start in 0..factor.degree() {
    extended.push(ring.reduce(negated(dot(lower, extended[start..]))))
  }

  var totals = List.filled(weights.size, Word.from_int(0))
  for power, coefficient in factor.coefficients {
    if coefficient.sign() == 0 { continue }
    for i, weight in extended[power..power + totals.size] {
      totals[i] = totals[i].add(coefficient.mul(weight))
    }
  }

  totals.map(total => ring.reduce(total))
}
