# Notes

## Open questions about the spec
None.

## Rules that must always hold
1. A number's interval contains exactly one root of its polynomial.
2. Two numbers are equal only when they're the same number, however close they are, and the same number is always equal to itself, however it was reached.
3. Arithmetic gives the true result, and never another root of the same polynomial.
4. Comparisons, floors and decimal digits are never off, even in the last place.
5. An operation, equation or curve that would pass my degree limit is refused before the work begins, and no other is refused for its degree.
6. I get every real root of my equation, with the right multiplicity, and never a root of a related one, such as the equation with -√2 in place of √2.
7. A power, or a polynomial's value, ratio or sign at a number, is exact. It's 0 only when it truly is, and has the same degree, coefficients and printing as that number reached step by step.
8. A number that I read is an ordinary one, with the same degree, coefficients and printing as that number reached any other way.
9. Text that's malformed or above my limit fails at once, and never crashes my program.
10. Whatever a number prints reads back as that same number, under any limit that allows its degree.
11. Equal numbers print the same, however they were reached, and different numbers never do.

## Other rules
- The limit is on the polynomial that an operation has to build, and not on its answer. √2 × √2 is refused under a limit of 3.
- An integer type that has a bound must panic when it overflows.
- A number's size has no limit, so `pow` and `digits` take none.
- Numbers needn't work with `<`, or as keys of a Map or a Set. Callers use `compare`, and `sort_with` to sort.
- Today's running times are acceptable, such as about 10 s for the 1000th root of 2 or a sum of eight square roots.
- An odd root of a negative number is the negative real root, and 0^0 is 1.
- A call that's both above the limit and undefined fails with `DegreeTooHigh`.
- There's no default degree limit, and a limit is at least 1.
- `digits` gives no minus sign if every digit is 0.
- Equal numbers have the same coefficients, but their `bounds` may differ.
- A polynomial's value, sign or ratio at a number takes no limit, however long the polynomial. An empty list, or one of zeros, has the value 0.
- A ratio fails as a division by zero when its lower polynomial is 0 at the number, even if the upper one is too.
- An equation first loses the zeros at its top, however they were reached. Its degree times every coefficient's degree then counts against the limit, equal coefficients included. If that's too large to report, the refusal reports the largest i128.
- For a curve, what counts is the degree of x times the highest power of y whose polynomial has a nonzero coefficient as written. Top polynomials that are 0 at that x then just leave a lower equation.
- An equation or a curve that comes down to a nonzero constant has no roots. If nothing is left, it fails as the zero polynomial.
- `parse` checks the whole text's form first, then its degree, and only then looks for the number.
- A text's degree is its highest power as written, whatever factors its polynomial has. If that's too large to report, the refusal reports the largest i128.
- A text names a number only if just one root has its sign and digits. A repeated root counts once.
- Spellings that never print, such as `007`, `-0`, `+3`, `1x`, `x^1` and `3x^0`, are malformed, though they have just one meaning.
- The root 0 has no minus sign, so `0.0...` can name it and `-0.0...` can't.
- In a text, a nonzero constant is a polynomial with no root. The polynomial `0` is a zero term, and so is malformed.
