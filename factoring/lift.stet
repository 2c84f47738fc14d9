// Hensel lifting, which turns a factor modulo a prime into one modulo a power of that prime.

import ../integral { Integral, power }
import ../modular { Modular }
import ../polynomial { Polynomial }

// Returns the monic factor modulo prime^exponent that agrees with `factor` modulo the prime.
pub fn lift<I: Integral>(
  polynomial: Polynomial<I>,
  factor: Polynomial<I>,
  prime: Int,
  exponent: Int,
) -> Polynomial<I> {
  field = Modular { modulus: I.from_int(prime) }
  two = Polynomial<I>.from_ints([2])
  var lifted = copy factor, inverse = field.inverse(field.div(polynomial, factor), factor)

  // Each pass is a step of Newton's method, which doubles the digits that are right, both in the
  // factor and in the inverse of the other factors' product.
  for digits in doublings(exponent) {
    ring = Modular { modulus: power(field.modulus, u64(digits)) }
    (others, error) = ring.div_rem(polynomial, lifted)
    check = ring.rem(inverse.mul(ring.rem(others, lifted)), lifted)
    inverse = ring.rem(inverse.mul(two.sub(check)), lifted)
    lifted = ring.reduce(lifted.add(ring.rem(inverse.mul(error), lifted)))
  }

  lifted
}

// Returns steps from 1 up to the target, each of which is at most twice the one before.
fn doublings(target: Int) -> List<Int> {
  var steps = List<Int>(), step = target
  while step > 1 {
    steps.push(step)
    step = step.ceil_div(2)
  }

  steps.reversed()
}
