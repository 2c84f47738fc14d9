// Reads a number back from the text that it prints as.

part of algebraic

// Reads "-3", "22/7" or "1.414213... (a root of x^2 - 2)", spaced just as they print. A fraction
// needn't be in lowest terms. The last form names the one root that has that sign and those digits,
// cut off at any place, and its polynomial's degree as written counts against the limit.
pub fn Algebraic.parse(text: Str, max_degree: DegreeLimit) -> Algebraic<I>
    fails Unreadable | DegreeTooHigh | Undefined {
  claim if read_number(text) returns form {
    (fails Unreadable.malformed) == (form is none)
      and (fails DegreeTooHigh)
        == (form is some(:root(root)) and root.terms[0].power.exact() > max_degree)
      and (fails Undefined)
        == (form is some(:fraction(fraction)) and fraction.denominator.exact() == 0)
  }

  claim if succeeds { result.degree() <= max_degree }
  claim if I.is_proved and succeeds and read_number(text) returns some(:root(root)) {
    result.begins_as(root)
  }

  written = read_number(text) else fail Unreadable.malformed
  match written {
    :fraction(fraction) => named_fraction(fraction)
    :root(root) => {
      check_degree(root.degree(), max_degree)
      named_root(root)
    }
  }
}

// Says that the number has the sign and the digits that were written.
spec fn Algebraic.begins_as(self, written: WrittenRoot) -> Bool {
  is_negative = written.whole.is_negative
  scale = big.power(10, written.places.digits.size)
  units = written.whole.magnitude.exact() * scale + written.places.exact()
  (@versus(0, 1) < 0) == is_negative
    and @exact().rounds_to(if is_negative { -units } else { units }, scale, :down)
}

fn named_fraction<I: Integral>(written: WrittenFraction) -> Algebraic<I> fails Undefined {
  if written.denominator.is_zero() { fail Undefined.division_by_zero }
  quotient(written.numerator.value<I>(), written.denominator.value())
}

fn named_root<I: Integral>(written: WrittenRoot) -> Algebraic<I> fails Unreadable {
  claim never (fails Unreadable.malformed)
  claim if succeeds { result.degree() <= written.degree() }
  claim if I.is_proved and succeeds { result.begins_as(written) }

  cell = Cell<I>.from_digits(written.whole, written.places)
  var found: Algebraic<I>? = none
  for root in roots_near(written.polynomial<I>(), cell) {
    invariant if I.is_proved and found is some(x) { x.begins_as(written) }

    if not root.is_in(cell) { continue }
    if found is not none { fail Unreadable.several_roots }
    found = root
  }

  found else fail Unreadable.no_such_root
}

// Returns each root once, leaving out the irrational ones that aren't in or beside the cell.
fn roots_near<I: Integral>(polynomial: Polynomial<I>, cell: Cell<I>) -> List<Algebraic<I>> {
  claim every root in result { root.degree() <= polynomial.degree() }

  irreducible_factors(polynomial)
    .flat_map(factor => roots_of_factor(factor, p => cell.isolate_roots_near(p)))
}
