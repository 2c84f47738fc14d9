import big { Integer }
import ./helpers { int }

test "an integer within the bound is its own residue" {
  (bits, sign) = (each(0..40), each(-1, 1))
  n = int(sign).shl(bits)
  expect Residues.new(int(1), 1, bits).reduce(n) == n
}

test "a division is undone by multiplying" (n: Integer, divisor: Integer, bits: u8) {
  if divisor.is_zero() { return }
  count = each(1, 6, 257, 300)
  ring = Residues.new(divisor, count, bits)
  expect ring.reduce(ring.reciprocal(divisor).mul(divisor)) == int(1)
  expect ring.reduce(ring.div_count(n, count).mul_int(count)) == ring.reduce(n)
}
