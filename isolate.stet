// Finds intervals that each hold one root of a polynomial, by Descartes' rule of signs.

import ./integral { Integral, exact_values, negated, power_of_two }
import ./interval { Interval }
import ./polynomial { Polynomial, stretch }
import ./proofs/substitution { divided, translated }

// Returns true only if the polynomial has exactly one root in the interval, and changes its sign
// there. It's true of every small enough interval around a root that isn't repeated.
pub fn isolates<I: Integral>(polynomial: Polynomial<I>, interval: Interval<I>) -> Bool {
  at_low = polynomial.scaled_value(interval.low, interval.denominator())
  at_high = polynomial.scaled_value(interval.high, interval.denominator())
  polynomial.degree() >= 1
    and interval.low.compare(interval.high) < 0
    and at_low.sign() != 0
    and at_high.sign() != 0
    and most_roots(polynomial, interval) == 1
}

// Returns an upper bound on the number of roots strictly inside the interval. It's too high by an
// even number, so a bound of 0 or 1 is exact.
pub fn most_roots<I: Integral>(polynomial: Polynomial<I>, interval: Interval<I>) -> Size {
  // Change the variable so that the interval runs from 0 to 1.
  var terms = copy polynomial.coefficients
  for i, term in polynomial.coefficients {
    terms[i] = term.shl(interval.bits * (polynomial.degree() - i))
  }

  translate(edit terms, interval.low)
  stretch(edit terms, interval.high.sub(interval.low))

  // Change it again so that the interval is all the positive numbers, where the rule applies.
  terms.reverse()
  translate(edit terms, I.from_int(1))
  sign_changes(terms)
}

// Replaces x with x + offset.
fn translate<I: Integral>(edit terms: [I], offset: I) {
  spec shift = offset.exact_value()
  spec expected = translated(exact_values(old terms), shift)
  claim if I.is_proved { exact_values(terms) == expected }

  for done in 1..terms.size {
    invariant if I.is_proved {
      exact_values(terms)[..done - 1] + translated(exact_values(terms)[done - 1..], shift)
        == expected
    }

    spec start = exact_values(terms)
    for i in reverse done..terms.size {
      invariant if I.is_proved {
        exact_values(terms) == start[..i - 1] + divided(start[i - 1..], shift)
      }

      terms[i - 1] = terms[i - 1].add(terms[i].mul(offset))
    }
  }
}

fn sign_changes<I: Integral>(terms: [I]) -> Size {
  signs = terms.map(term => term.sign()).filter(sign => sign != 0)
  var changes = 0
  for i in 1..signs.size {
    if signs[i] != signs[i - 1] { changes += 1 }
  }

  changes
}

// Returns an interval around each real root, from the lowest up. The polynomial mustn't have a
// repeated root, or a rational one, which could fall on a cut.
pub fn isolate_roots<I: Integral>(polynomial: Polynomial<I>) -> List<Interval<I>> {
  bound = root_bound(polynomial)
  var found = List<Interval<I>>()
  var waiting: List<Interval<I>> = [Interval { low: negated(bound), high: bound, bits: 0 }]
  while waiting.pop() is some(interval) {
    match most_roots(polynomial, interval) {
      0 => {}
      1 => found.push(interval)
      else => {
        (lower, upper) = interval.halves()
        waiting.push(upper)
        waiting.push(lower)
      }
    }
  }

  found
}

// Returns a number above every root's magnitude. Fujiwara showed that twice the largest of
// |coefficient / leading|^(1 / k) will do, where k is how far that term's power is below the degree.
fn root_bound<I: Integral>(polynomial: Polynomial<I>) -> I {
  leading_bits = polynomial.leading().bit_length()
  var bits = 0
  for i in 0..polynomial.degree() {
    ratio_bits = polynomial.coefficients[i].bit_length() - leading_bits + 1
    bits = max(bits, ratio_bits.ceil_div(polynomial.degree() - i))
  }

  power_of_two(bits + 1)
}
