// Works out how large a resultant can be, before it's built.
//
// The bounds come from Landau's inequality: a polynomial's norm is at least its leading coefficient
// times the product of each max(1, |root|).

import ../integral { Integral, power }
import ../polynomial { Polynomial }
import ../reduced { Reduced, Term }
import ../residues { Residues }

// What's known of a resultant beforehand. With this leading coefficient, the others are whole and
// at most 2^bits. Building it only divides by factors of `denominator`, and by counts up to its
// degree.
pub data Outline<I: Integral> { degree: Int, leading: I, denominator: I, bits: Size }

// Returns residues that allow those divisions, and are just long enough for the coefficients.
pub fn Outline.ring(self) -> Residues<I> { Residues.new(@denominator, @degree, @bits) }

// This is for a sum or a product. For each pair of roots a and b it has a factor x - (a + b) or
// x - ab, whose norm is below 4 * max(1, |a|) * max(1, |b|).
pub fn Outline.of_pair(p: Polynomial<I>, q: Polynomial<I>) -> Outline<I> {
  degree = p.degree() * q.degree()
  leading = power(p.leading(), u64(q.degree())).mul(power(q.leading(), u64(p.degree())))
  bits = 2 * degree + q.degree() * p.norm().bit_length() + p.degree() * q.norm().bit_length()
  Outline { degree, leading, denominator: leading, bits }
}

// Each factor x - root^exponent has a norm of at most 2 * max(1, |root|)^exponent.
pub fn Outline.of_power(p: Polynomial<I>, exponent: u64) -> Outline<I> {
  Outline.of_factors(p, exponent, factor_bits: 1)
}

// Each factor x - q(root) has a norm of at most (1 + q's norm) * max(1, |root|)^(q's degree).
// That's for q as it was written, since its remainder can have far longer coefficients.
pub fn Outline.of_value(p: Polynomial<I>, q: Reduced<I>) -> Outline<I> {
  Outline.of_factors(p, u64(max(q.written.degree(), 0)), factor_bits: q.written.norm().bit_length())
}

// There's a factor for each root of p, whose norm is at most
// 2^factor_bits * max(1, |root|)^exponent.
fn Outline.of_factors(p: Polynomial<I>, exponent: u64, factor_bits: Size) -> Outline<I> {
  Outline {
    degree: p.degree(),
    leading: power(p.leading(), exponent),
    denominator: p.leading(),
    bits: p.degree() * factor_bits + power(p.norm(), exponent).bit_length(),
  }
}

// This is for the product of `related` equations, where the roots of `top_values` are the top
// term's values. Each equation's norm is at most the sum of the terms' norms, times
// max(1, |root|)^highest for each number, where `highest` is its highest power in any term.
pub fn Outline.of_equation(
  minimals: [Polynomial<I>],
  terms: [Term<I>],
  top_values: Polynomial<I>,
  related: Int,
) -> Outline<I> {
  norm = Polynomial.new(terms.map(term => term.value.written.norm())).norm()
  var bits = related * norm.bit_length(), scale = I.from_int(1), divisor = top_values.coefficient(0)
  for number, minimal in minimals {
    var highest = 0
    for term in terms {
      if term.number == number { highest = max(highest, term.value.written.degree()) }
    }

    exponent = u64(highest * (related / minimal.degree()))
    bits += power(minimal.norm(), exponent).bit_length()
    scale = scale.mul(power(minimal.leading(), exponent))
    divisor = divisor.mul(minimal.leading())
  }

  // Up to its sign, the product of a polynomial's roots is its constant over its leading
  // coefficient.
  repeats = u64(related / top_values.degree())
  leading = scale.mul(power(top_values.coefficient(0), repeats))
    .floor_div(power(top_values.leading(), repeats))
  Outline { degree: related * (terms.size - 1), leading, denominator: divisor, bits }
}
