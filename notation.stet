// Takes apart the text that a number prints as. Integers are left as their digits, so text can be
// refused before any arithmetic, however large they are and whatever the caller's integer type.

import scan { Scanner }
import ./integral { Integral, negated }
import ./numeral { Numeral }

pub data Signed { is_negative: Bool, magnitude: Numeral }

pub fn Signed.value<I: Integral>(self) -> I {
  if @is_negative { negated(@magnitude.value<I>()) } else { @magnitude.value() }
}

// An integer has the denominator 1.
pub data WrittenFraction { numerator: Signed, denominator: Numeral }

// Returns none if the text is malformed.
pub fn read_number(text: Str) -> WrittenFraction? {
  var scanner = scan.new(text)
  is_negative = scanner.eat("-")
  whole = Signed { is_negative, magnitude: try read_numeral(edit scanner) }
  written = try read_fraction(edit scanner, whole)
  if scanner.is_at_end() { written } else { none }
}

// Reads what follows the numerator.
fn read_fraction(edit scanner: Scanner, numerator: Signed) -> WrittenFraction? {
  if numerator.is_negative and numerator.magnitude.is_zero() { return none }

  denominator = if scanner.eat("/") { try read_numeral(edit scanner) } else { one() }
  WrittenFraction { numerator, denominator }
}

// Reads digits as an integer prints them, with no extra zeros in front.
fn read_numeral(edit scanner: Scanner) -> Numeral? {
  numeral = try read_digits(edit scanner)
  if numeral.digits is ['0', _, ..] { none } else { numeral }
}

const decimal_digits = ascii_set("0123456789")

fn read_digits(edit scanner: Scanner) -> Numeral? {
  digits = scanner.eat_while(decimal_digits).bytes
  if digits.is_empty() { none } else { Numeral { digits } }
}

fn one() -> Numeral { Numeral { digits: "1".bytes } }
