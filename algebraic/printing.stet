// Writes a number as a text that names just that number.

part of algebraic

// Prints as "-3", "22/7" or "1.414213... (a root of x^2 - 2)". It has more than six places if it
// needs them to be told from another root, so `parse` always reads it back.
pub Algebraic<I: Integral> is Shown {
  fn text(self) -> Text {
    if @to_fraction() is some((numerator, denominator)) {
      below = if denominator.to_int() == 1 { "" } else { "/{denominator.decimal()}" }
      return "{numerator.decimal()}{below}"
    }

    "{@printed_digits()}... (a root of {@polynomial})"
  }
}

const fewest_places = 6

// Returns an irrational number's sign and digits, up to the first place at which no other root of
// its polynomial has the same.
fn Algebraic.printed_digits(self) -> Text {
  cell = @cell(fewest_places)
  var digits = cut_off(cell.low, fewest_places)
  if cell.is_inside(@interval) or cell.most_roots(@polynomial) == 1 { return digits }

  for other in roots_of_factor(@polynomial, p => cell.isolate_roots_near(p)) {
    if other == self { continue }
    needed = @digits_unlike(other)
    if needed.size > digits.size { digits = needed }
  }

  digits
}

// Returns the sign and digits up to the first that differs from another irrational number's.
fn Algebraic.digits_unlike(self, other: Algebraic<I>) -> Text {
  var places = fewest_places
  loop {
    own = cut_off(@cell(places).low, places)
    shared = own.common_prefix(cut_off(other.cell(places).low, places))
    if shared.size < own.size { return own[..shared.size + 1] }
    places *= 2
  }
}

fn Algebraic.cell(self, places: Size) -> Cell<I> {
  scale = power(I.from_int(10), u64(places))
  Cell { low: @floor_times(scale), scale }
}
