import big { Integer }
import ./helpers { int }

// The first prime that `from_residues` tries.
pub fn first_word_prime() -> Int { next_prime(1 << word_prime_bits) }

fn rebuilt(numbers: [Integer], bits: Size, denominator: Integer) -> List<Integer> {
  from_residues(numbers.size, bits, denominator, prime => {
    expect not denominator.floor_mod(int(prime)).is_zero()
    numbers.map(n => modulo(n, prime))
  })
}

test "integers are built from their residues" (numbers: List<Integer>, spare_bits: u8) {
  bits = numbers.map(n => n.bit_length()).max() else 0
  expect rebuilt(numbers, bits + spare_bits, int(1)) == numbers
}

test "an integer at the bound keeps its sign" {
  bits = each(0..100)
  ends = [int(1).shl(bits), int(-1).shl(bits)].list()
  expect rebuilt(ends, bits, int(1)) == ends
}

test "the denominator's factors are passed over" {
  first = first_word_prime()
  denominator = int(first).mul_int(next_prime(next_prime(first)))
  expect rebuilt([int(-7).pow(51)], 150, denominator) == [int(-7).pow(51)]
}
