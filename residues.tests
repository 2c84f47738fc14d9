import big { Integer }
import ./helpers { int }

// The first four primes that `Residues.new` tries as the base of its modulus.
pub fn first_base_primes() -> (Int, Int, Int, Int) {
  first = next_prime(1 << base_prime_bits)
  second = next_prime(first)
  third = next_prime(second)
  (first, second, third, next_prime(third))
}

test "an integer within the bound is its own residue" {
  (bits, sign) = (each(0..40), each(-1, 1))
  n = int(sign).shl(bits)
  expect Residues.new(int(1), 1, bits).reduce(n) == n
}

test "a division is undone by multiplying" (n: Integer, divisor: Integer, bits: u8) {
  if divisor.is_zero() { return }
  count = each(1, 6, first_base_primes().0, 300)
  ring = Residues.new(divisor, count, bits)
  expect ring.reduce(ring.reciprocal(divisor).mul(divisor)) == int(1)
  expect ring.reduce(ring.div_count(n, count).mul_int(count)) == ring.reduce(n)
}
