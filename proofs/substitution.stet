// What each change of variable does to a polynomial's values. A polynomial here is a list of terms
// that starts with the constant, and its degree is one less than their number.

import big { power }

// The value at n / d of the polynomial with these coefficients, times d^degree.
pub spec fn evaluate(terms: [Int], n: Int, d: Int) -> Int {
  if terms.is_empty() { return 0 }
  terms[0] * big.power(d, terms.size - 1) + n * evaluate(terms[1..], n, d)
}

// Replaces x with x * factor.
pub spec fn stretched(terms: [Int], factor: Int) -> [Int] {
  range_list(0, terms.size).map(i => terms[i] * power(factor, i))
}

// Replaces x with x / divisor, and multiplies by divisor^degree.
pub spec fn shrunk(terms: [Int], divisor: Int) -> [Int] {
  range_list(0, terms.size).map(i => terms[i] * power(divisor, terms.size - 1 - i))
}

// The remainder on dividing by x - offset, followed by the quotient's terms.
pub spec fn divided(terms: [Int], offset: Int) -> [Int] {
  claim result.size == terms.size

  if terms.size <= 1 { return terms }
  quotient = divided(terms[1..], offset)
  [terms[0] + quotient[0] * offset] + quotient
}

// Replaces x with x + offset.
pub spec fn translated(terms: [Int], offset: Int) -> [Int] {
  decreases terms.size
  claim result.size == terms.size

  if terms.size <= 1 { return terms }
  division = divided(terms, offset)
  [division[0]] + translated(division[1..], offset)
}

proof fn powers_multiply(a: Int, b: Int, exponent: Int) {
  claim power(a * b, exponent) == power(a, exponent) * power(b, exponent)

  if exponent > 0 { powers_multiply(a, b, exponent - 1) }
}

pub proof fn exponents_multiply(base: Int, m: Int, n: Int) {
  require m >= 0, n >= 0
  claim power(base, m * n) == power(power(base, m), n)

  if n > 0 {
    exponents_multiply(base, m, n - 1)
    big.exponents_add(base, m, m * (n - 1))
  }
}

pub proof fn value_at_unreduced(terms: [Int], n: Int, d: Int, common: Int) {
  claim evaluate(terms, n * common, d * common)
    == evaluate(terms, n, d) * power(common, terms.size - 1)

  if terms.size > 1 {
    value_at_unreduced(terms[1..], n, d, common)
    powers_multiply(d, common, terms.size - 1)
  }
}

pub proof fn value_of_shrunk(terms: [Int], divisor: Int, n: Int, d: Int) {
  claim evaluate(shrunk(terms, divisor), n, d) == evaluate(terms, n, d * divisor)

  if not terms.is_empty() {
    prove shrunk(terms, divisor)[1..] == shrunk(terms[1..], divisor)
    value_of_shrunk(terms[1..], divisor, n, d)
    powers_multiply(d, divisor, terms.size - 1)
  }
}

pub proof fn value_of_stretched(terms: [Int], factor: Int, n: Int, d: Int) {
  claim evaluate(stretched(terms, factor), n, d) == evaluate(terms, n * factor, d)

  value_of_stretched_tail(terms, 0, factor, n, d)
}

proof fn value_of_stretched_tail(terms: [Int], start: Int, factor: Int, n: Int, d: Int) {
  require 0 <= start <= terms.size
  decreases terms.size - start
  claim evaluate(stretched(terms, factor)[start..], n, d)
    == evaluate(terms[start..], n * factor, d) * power(factor, start)

  if start < terms.size { value_of_stretched_tail(terms, start + 1, factor, n, d) }
}

pub proof fn value_of_reversed(terms: [Int], n: Int, d: Int) {
  claim evaluate(terms.reversed(), n, d) == evaluate(terms, d, n)

  if not terms.is_empty() {
    value_of_reversed(terms[1..], n, d)
    value_with_leading(terms[1..].reversed(), terms[0], n, d)
  }
}

proof fn value_with_leading(terms: [Int], leading: Int, n: Int, d: Int) {
  claim evaluate(terms + [leading], n, d)
    == evaluate(terms, n, d) * d + leading * power(n, terms.size)

  if not terms.is_empty() { value_with_leading(terms[1..], leading, n, d) }
}

pub proof fn value_of_translated(terms: [Int], offset: Int, n: Int, d: Int) {
  decreases terms.size
  claim evaluate(translated(terms, offset), n, d) == evaluate(terms, n + offset * d, d)

  if terms.size > 1 {
    value_of_translated(divided(terms, offset)[1..], offset, n, d)
    division_multiplies_back(terms, offset, n, d)
  }
}

proof fn division_multiplies_back(terms: [Int], offset: Int, n: Int, d: Int) {
  require not terms.is_empty()

  spec division = divided(terms, offset)
  claim evaluate(terms, n + offset * d, d)
    == division[0] * power(d, terms.size - 1) + n * evaluate(division[1..], n + offset * d, d)

  if terms.size > 1 { division_multiplies_back(terms[1..], offset, n, d) }
}
