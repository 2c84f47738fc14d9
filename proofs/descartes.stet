// Descartes' rule of signs, in the case that the package relies on: if the terms change their sign
// once, then so does the polynomial.

import big { power }
import ../integral { sign_of }
import ./substitution { evaluate, shrunk, stretched, translated }

// Proofs have no real numbers, so they speak of all the fractions n / d.
pub spec data Fraction { n: Int, d: Int }

pub spec fn Fraction.is_below(self, other: Fraction) -> Bool {
  @d > 0 and other.d > 0 and @n * other.d < other.n * @d
}

pub spec fn Fraction.is_at_most(self, other: Fraction) -> Bool {
  @d > 0 and other.d > 0 and @n * other.d <= other.n * @d
}

pub spec fn sign_at(terms: [Int], x: Fraction) -> Int { sign_of(evaluate(terms, x.n, x.d)) }

// Says that the polynomial has one sign from `low` up to some point, and the other from there to
// `high`. So that point is a root, and no other fraction between them is.
pub spec fn crosses_once(terms: [Int], low: Fraction, high: Fraction) -> Bool {
  start = sign_at(terms, low)
  low.is_below(high)
    and start != 0
    and sign_at(terms, high) == -start
    and every a: Fraction, b: Fraction {
      if low.is_at_most(a) and a.is_below(b) and b.is_at_most(high) {
        sign_at(terms, a) == start or sign_at(terms, b) == -start
      }
    }
}

// Changes the variable so that the numbers from high / d down to low / d become the positive ones.
pub spec fn opened_out(terms: [Int], low: Int, high: Int, d: Int) -> [Int] {
  translated(stretched(translated(shrunk(terms, d), low), high - low).reversed(), 1)
}

// Says that no term has this sign once an earlier one has had the opposite.
pub spec fn never_returns_to(terms: [Int], sign: Int) -> Bool {
  every j in 0..terms.size {
    every i in 0..j { sign_of(terms[i]) != -sign or sign_of(terms[j]) != sign }
  }
}

pub spec fn has_nonzero_ends(terms: [Int]) -> Bool {
  not terms.is_empty() and terms[0] != 0 and terms[terms.size - 1] != 0
}

pub spec fn changes_sign_once(terms: [Int]) -> Bool {
  has_nonzero_ends(terms)
    and sign_of(terms[terms.size - 1]) == -sign_of(terms[0])
    and never_returns_to(terms, sign_of(terms[0]))
}

pub proof fn rule_of_signs(terms: [Int], low: Int, high: Int, d: Int) {
  require d > 0, low < high, evaluate(terms, low, d) != 0, evaluate(terms, high, d) != 0

  spec opened = opened_out(terms, low, high, d)
  spec from = Fraction { n: low, d }
  spec to = Fraction { n: high, d }
  claim has_nonzero_ends(opened)
  claim if changes_sign_once(opened) { crosses_once(terms, from, to) }

  opening_keeps_signs(terms, low, high, d, from)
  opening_keeps_signs(terms, low, high, d, to)
  signs_at_the_ends(opened, (high - low) * d)
  if changes_sign_once(opened) {
    prove every a: Fraction, b: Fraction {
      if from.is_at_most(a) and a.is_below(b) and b.is_at_most(to) {
        sign_at(terms, a) == sign_at(terms, from) or sign_at(terms, b) == -sign_at(terms, from)
      }
    } by {
      opening_keeps_signs(terms, low, high, d, a)
      opening_keeps_signs(terms, low, high, d, b)
      one_positive_root(
        opened,
        Fraction { n: high * b.d - b.n * d, d: b.n * d - low * b.d },
        Fraction { n: high * a.d - a.n * d, d: a.n * d - low * a.d },
      )
    }
  }
}

// x becomes the ratio of its distances from the two ends.
proof fn opening_keeps_signs(terms: [Int], low: Int, high: Int, d: Int, x: Fraction) {
  require d > 0, low < high

  spec to_high = high * x.d - x.n * d
  spec to_low = x.n * d - low * x.d
  claim sign_of(evaluate(opened_out(terms, low, high, d), to_high, to_low)) == sign_at(terms, x)

  spec width = high - low
  spec whole = to_high + to_low
  spec from_zero = translated(shrunk(terms, d), low)
  spec up_to_one = stretched(from_zero, width)
  substitution.value_of_translated(up_to_one.reversed(), 1, to_high, to_low)
  substitution.value_of_reversed(up_to_one, whole, to_low)
  substitution.value_of_stretched(from_zero, width, to_low, whole)
  substitution.value_of_translated(shrunk(terms, d), low, to_low * width, whole)
  substitution.value_of_shrunk(terms, d, to_low * width + low * whole, whole)
  sign_at_unreduced(terms, x, width * d)
}

pub proof fn sign_at_unreduced(terms: [Int], x: Fraction, common: Int) {
  require common > 0
  claim sign_of(evaluate(terms, x.n * common, x.d * common)) == sign_at(terms, x)

  substitution.value_at_unreduced(terms, x.n, x.d, common)
}

proof fn sign_of_multiple(n: Int, times: Int) {
  require times > 0
  claim sign_of(n * times) == sign_of(n)
}

// The constant gives the sign at 0, and the leading term gives it at infinity.
proof fn signs_at_the_ends(terms: [Int], positive: Int) {
  require not terms.is_empty(), positive > 0
  claim sign_of(evaluate(terms, 0, positive)) == sign_of(terms[0])
  claim sign_of(evaluate(terms, positive, 0)) == sign_of(terms[terms.size - 1])
}

// Here `a` may be 0, and `b` may be infinite.
proof fn one_positive_root(terms: [Int], a: Fraction, b: Fraction) {
  require changes_sign_once(terms), a.n >= 0, a.d >= 0, b.n >= 0, b.d >= 0, a.n * b.d < b.n * a.d
  claim sign_at(terms, a) == sign_of(terms[0]) or sign_at(terms, b) == -sign_of(terms[0])

  if a.n == 0 {
    // At 0 it has the constant's sign.
    signs_at_the_ends(terms, a.d)
  } else if b.d == 0 {
    signs_at_the_ends(terms, b.n)
  } else {
    // Put both over one denominator.
    sign_at_unreduced(terms, a, b.d)
    sign_at_unreduced(terms, b, a.d)
    moves_away(terms, sign_of(terms[0]), a.n * b.d, b.n * a.d, a.d * b.d)
  }
}

// Once the polynomial has lost its first sign, it only gets further from it.
proof fn moves_away(terms: [Int], sign: Int, a: Int, b: Int, d: Int) {
  require sign == 1 or sign == -1, 0 < a < b, d > 0
  require not terms.is_empty(), sign_of(terms[terms.size - 1]) == -sign
  require never_returns_to(terms, sign)

  spec at_a = sign * evaluate(terms, a, d)
  spec at_b = sign * evaluate(terms, b, d)
  claim if at_a <= 0 { at_b <= at_a and at_b < 0 }
  claim if every term in terms { sign_of(term) != sign } { at_a <= 0 }

  if terms.size > 1 {
    moves_away(terms[1..], sign, a, b, d)
    sign_of_multiple(terms[0], power(d, terms.size - 1))
  }
}
