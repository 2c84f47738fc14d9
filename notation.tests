import big { Integer }
import ./helpers { Terms, poly }

test "a polynomial is read back from what it prints" (small: Terms, large: List<Integer>) {
  polynomial = Polynomial.new(poly(small).coefficients + large)
  text = "-12.0345... (a root of {polynomial})"
  if polynomial.is_zero() {
    expect read_number(text) is none
    return
  }

  some(:root(root)) = read_number(text) else panic("it wasn't read as a root")
  expect root.whole.value<Integer>().to_int() == -12 and root.places.digits == "0345".bytes
  expect root.degree() == polynomial.degree() and root.polynomial<Integer>().equals(polynomial)
}
