// Takes apart the text that a number prints as. Integers are left as their digits, so text can be
// refused before any arithmetic, however large they are and whatever the caller's integer type.

import scan { Scanner }
import ./integral { Integral, negated }
import ./numeral { Numeral }
import ./polynomial { Polynomial }

pub type Written = fraction(WrittenFraction) | root(WrittenRoot)

pub data Signed { is_negative: Bool, magnitude: Numeral }

pub fn Signed.value<I: Integral>(self) -> I {
  if @is_negative { negated(@magnitude.value<I>()) } else { @magnitude.value() }
}

// An integer has the denominator 1.
pub data WrittenFraction { numerator: Signed, denominator: Numeral }

// The digits before and after the point, and the polynomial's terms from the highest power down.
pub data WrittenRoot { whole: Signed, places: Numeral, terms: List<WrittenTerm> }
  where not terms.is_empty()

pub data WrittenTerm { coefficient: Signed, power: Numeral }

// Returns the largest i128 if the degree is above that.
pub fn WrittenRoot.degree(self) -> i128 {
  claim never panics

  @terms[0].power.capped_value()
}

// This takes memory for every power, so check the degree first.
pub fn WrittenRoot.polynomial<I: Integral>(self) -> Polynomial<I> {
  claim result.degree() <= @degree()

  var coefficients = List.filled(Int(@degree()) + 1, I.from_int(0))
  for term in @terms {
    coefficients[Int(term.power.capped_value())] = term.coefficient.value()
  }

  Polynomial.new(coefficients)
}

// Returns none if the text is malformed.
pub fn read_number(text: Str) -> Written? {
  claim never panics
  claim terminates

  var scanner = scan.new(text)
  is_negative = scanner.eat("-")
  whole = Signed { is_negative, magnitude: try read_numeral(edit scanner) }
  written: Written = if scanner.eat(".") {
    :root(try read_root(edit scanner, whole))
  } else {
    :fraction(try read_fraction(edit scanner, whole))
  }

  if scanner.is_at_end() { written } else { none }
}

// Reads what follows the numerator.
fn read_fraction(edit scanner: Scanner, numerator: Signed) -> WrittenFraction? {
  if numerator.is_negative and numerator.magnitude.is_zero() { return none }

  denominator = if scanner.eat("/") { try read_numeral(edit scanner) } else { one() }
  WrittenFraction { numerator, denominator }
}

// Reads what follows the point.
fn read_root(edit scanner: Scanner, whole: Signed) -> WrittenRoot? {
  places = try read_digits(edit scanner)
  if not scanner.eat("... (a root of ") { return none }
  terms = try read_terms(edit scanner)
  if scanner.eat(")") { WrittenRoot { whole, places, terms } } else { none }
}

fn read_terms(edit scanner: Scanner) -> List<WrittenTerm>? {
  var terms = List<WrittenTerm>(), is_negative = scanner.eat("-")
  loop {
    term = try read_term(edit scanner, is_negative)
    if terms.last() is some(previous) and not is_below(term.power, previous.power) { return none }
    terms.push(term)

    is_negative = scanner.eat(" - ")
    if not is_negative and not scanner.eat(" + ") { return terms }
  }
}

// Compares numerals that have no extra zeros in front. Their capped values could be the same.
fn is_below(a: Numeral, b: Numeral) -> Bool {
  (a.digits.size, a.digits) < (b.digits.size, b.digits)
}

// Reads a term such as "5", "x" or "3x^2". Nothing prints as "0x", "1x", "x^0" or "x^1".
fn read_term(edit scanner: Scanner, is_negative: Bool) -> WrittenTerm? {
  if scanner.rest.starts_with("1x") { return none }
  magnitude = if scanner.rest.starts_with("x") { one() } else { try read_numeral(edit scanner) }
  if magnitude.is_zero() { return none }

  WrittenTerm {
    coefficient: Signed { is_negative, magnitude },
    power: try read_power(edit scanner),
  }
}

fn read_power(edit scanner: Scanner) -> Numeral? {
  if not scanner.eat("x") { return zero() }
  if not scanner.eat("^") { return one() }
  power = try read_numeral(edit scanner)
  if power.capped_value() >= 2 { power } else { none }
}

// Reads digits as an integer prints them, with no extra zeros in front.
fn read_numeral(edit scanner: Scanner) -> Numeral? {
  numeral = try read_digits(edit scanner)
  if numeral.digits is ['0', _, ..] { none } else { numeral }
}

const decimal_digits = ascii_set("0123456789")

fn read_digits(edit scanner: Scanner) -> Numeral? {
  digits = scanner.eat_while(decimal_digits).bytes
  if digits.is_empty() { none } else { Numeral { digits } }
}

fn zero() -> Numeral { Numeral { digits: "0".bytes } }

fn one() -> Numeral { Numeral { digits: "1".bytes } }
