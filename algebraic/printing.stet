// Writes a number as a text that names just that number.

part of algebraic

// Prints as "-3", "22/7" or "1.414213... (a root of x^2 - 2)". It has more than six places if it
// needs them to be told from another root, so `parse` always reads it back.
pub Algebraic<I: Integral> is Shown {
  fn text(self) -> Text {
    if @to_fraction() is some((numerator, denominator)) {
      below = if denominator.to_int() == 1 { "" } else { "/{denominator.decimal()}" }
      return "{numerator.decimal()}{below}"
    }

    "{@printed_cell()}... (a root of {@polynomial})"
  }
}

const fewest_places = 6

// Returns an irrational number's sign and digits, up to the first place at which no other root of
// its polynomial has the same.
fn Algebraic.printed_cell(self) -> Cell<I> {
  var cell = @cell(fewest_places)
  if cell.is_inside(@interval) or cell.most_roots(@polynomial) == 1 { return cell }

  neighbors = roots_of_factor(@polynomial, p => cell.isolate_roots_near(p))
  for other in neighbors {
    if other != self and other.is_in(cell) { cell = @cell_without(other) }
  }

  cell
}

// Returns the sign and digits up to the first that differs from another irrational number's. The
// two have to agree to `fewest_places`.
fn Algebraic.cell_without(self, other: Algebraic<I>) -> Cell<I> {
  var places = fewest_places
  loop {
    places *= 2
    if @cell(places).apart_from(other.cell(places)) is some(cell) { return cell }
  }
}

// Returns the cell that an irrational number is in.
fn Algebraic.cell(self, places: Size) -> Cell<I> { Cell.new(places, scale => @floor_times(scale)) }
