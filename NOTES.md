# Notes

## Open questions about the spec
None.

## Rules that must always hold
1. A number's interval contains exactly one root of its polynomial.
2. How a number was reached makes no difference. Whether I got it in one call, step by step or from a text, it's equal to itself, and has the same degree, coefficients and printing. Only its `bounds` may differ.
3. Different numbers are never equal and never print the same, however close they are.
4. Arithmetic, a power, and a polynomial's value, ratio or sign at a number give the true result, and never another root of the same polynomial. A result is 0 only when it truly is.
5. Comparisons, floors and decimal digits are never off, even in the last place.
6. I get every real root of my equation, with the right multiplicity, and never a root of a related one, such as the equation with -√2 in place of √2.
7. An operation, equation or curve that would pass my degree limit is refused before the work begins, and no other is refused for its degree.
8. Text that's malformed or above my limit fails at once, and never crashes my program.
9. Whatever a number prints reads back as that same number, under any limit that allows its degree.

## Other rules
- There's no default degree limit, and a limit is at least 1.
- A call that's both above the limit and undefined fails with `DegreeTooHigh`.
- If an equation's or a text's degree is too large to report, the refusal reports the largest i128.
- A curve's highest power of y is the last whose polynomial is written with a nonzero coefficient. Top polynomials that are 0 at the given x then just leave a lower equation.
- An equation, a curve or a text's polynomial that comes down to a nonzero constant has no roots.
- An odd root of a negative number is the negative real root, and 0^0 is 1.
- `digits` gives no minus sign if every digit is 0.
- The root 0 has no minus sign, so `0.0...` can name it and `-0.0...` can't.
- Numbers needn't work with `<`, or as keys of a Map or a Set. Callers use `compare`, and `sort_with` to sort.
