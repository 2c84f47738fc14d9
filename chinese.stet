// Builds long integers from their residues modulo many small primes, by the Chinese remainder
// theorem. The work for each prime can then be done in machine integers.

import ./integral { Integral, centered_mod }
import ./modular { Modular, next_prime }
import ./word { Word, modulo }

// Returns `count` integers whose magnitudes are at most 2^bits, given a way to find them modulo a
// prime. That's never asked about a factor of `denominator`, or a prime that's below `count`.
pub fn from_residues<I: Integral>(
  count: Size,
  bits: Size,
  denominator: I,
  residues_at: fn(Int) -> List<Word>,
) -> List<I> {
  claim result.size == count

  var images = List<Image>(), prime = max(count, 1 << word_prime_bits)
  while images.size * word_prime_bits <= bits {
    prime = next_prime(prime)
    if modulo(denominator, prime).sign() == 0 { continue }
    images.push(Image { prime, residues: residues_at(prime) })
  }

  (sums, modulus) = (combine(images, I.from_int(1)), product<I>(images))
  List.filled_by(count, i => centered_mod(sums[i], modulus))
}

// Each prime is above 2^word_prime_bits. Larger ones would leave a Word less room for sums of
// products.
const word_prime_bits = 24

data Image { prime: Int, residues: List<Word> }

// Returns integers that have these residues once they're multiplied by `others`, which stands for
// the product of the primes that aren't here. It works by halves, since a prime at a time would
// take time in the square of their count.
fn combine<I: Integral>(images: [Image], others: I) -> List<I> {
  require not images.is_empty()
  decreases images.size

  if images is [only] {
    inverse = Modular { modulus: Word { value: only.prime } }.reciprocal(modulo(others, only.prime))
    return only.residues.map(residue => I.from_int(residue.mul(inverse).value % only.prime))
  }

  (left, right) = (images[..images.size / 2], images[images.size / 2..])
  (left_product, right_product) = (product<I>(left), product<I>(right))

  // allow(deep-input): a size can only be halved 56 times.
  from_left = combine(left, others.mul(right_product).floor_mod(left_product))
  from_right = combine(right, others.mul(left_product).floor_mod(right_product))
  List.filled_by(from_left.size, i => {
    from_left[i].mul(right_product).add(from_right[i].mul(left_product))
  })
}

fn product<I: Integral>(images: [Image]) -> I {
  require not images.is_empty()
  decreases images.size

  if images is [only] { return I.from_int(only.prime) }

  // allow(deep-input): a size can only be halved 56 times.
  product<I>(images[..images.size / 2]).mul(product(images[images.size / 2..]))
}
