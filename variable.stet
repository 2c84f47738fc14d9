// Changes of variable, on a polynomial's coefficients from the constant term up. Zeros at the top
// are kept, and count toward the degree.

import big
import ./integral { Integral, exact_values }
import ./proofs/substitution { divided, shrunk, stretched, translated }

// Replaces x with x + offset.
pub fn translate<I: Integral>(edit terms: [I], offset: I) {
  spec shift = offset.exact_value()
  spec expected = translated(exact_values(old terms), shift)
  claim if I.is_proved { exact_values(terms) == expected }

  for done in 1..terms.size {
    invariant if I.is_proved {
      exact_values(terms)[..done - 1] + translated(exact_values(terms)[done - 1..], shift)
        == expected
    }

    spec start = exact_values(terms)
    for i in reverse done..terms.size {
      invariant if I.is_proved {
        exact_values(terms) == start[..i - 1] + divided(start[i - 1..], shift)
      }

      terms[i - 1] = terms[i - 1].add(terms[i].mul(offset))
    }
  }
}

// Replaces x with x * factor.
pub fn stretch<I: Integral>(edit terms: [I], factor: I) {
  spec expected = stretched(exact_values(old terms), factor.exact_value())
  claim if I.is_proved { exact_values(terms) == expected }

  var scale = I.from_int(1)
  for i in 0..terms.size {
    invariant if I.is_proved { scale.exact_value() == big.power(factor.exact_value(), i) }
    invariant if I.is_proved {
      every j in 0..i { terms[j].exact_value() == expected[j] }
    }

    terms[i] = terms[i].mul(scale)
    scale = scale.mul(factor)
  }
}

// Multiplies every root by the factor. That takes replacing x with x / factor, and multiplying by
// factor^degree to keep the terms whole. So each term gains a factor for each step that it's below
// the top, which is a stretch from the other end.
pub fn roots_scaled<I: Integral>(terms: [I], factor: I) -> List<I> {
  var scaled = terms.reversed()
  stretch(edit scaled, factor)
  scaled.reverse()
  scaled
}

// Does the same for the factor 2^bits, by shifts, which are quicker than products.
pub fn roots_scaled_by_bits<I: Integral>(terms: [I], bits: Size) -> List<I> {
  spec expected = shrunk(exact_values(terms), big.power(2, bits))
  claim if I.is_proved { exact_values(result) == expected }

  var scaled = List<I>()
  scaled.reserve(terms.size)
  for i, term in terms {
    invariant scaled.size == i
    invariant if I.is_proved {
      every j in 0..i { scaled[j].exact_value() == expected[j] }
    }

    proof substitution.exponents_multiply(2, bits, terms.size - 1 - i)
    scaled.push(term.shl(bits * (terms.size - 1 - i)))
  }

  scaled
}
