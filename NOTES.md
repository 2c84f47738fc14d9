# Notes

## Open questions about the spec
- **Which degree does the limit apply to?** A result's own degree isn't known until the work is done, and the spec wants a refusal before it begins. So the limit applies to the polynomial that the operation has to build. √2 × √2 is refused under a limit of 3, since it builds one of degree 4, though the answer is 2.
- **May the integer type have a fixed width?** The spec only says that users bring one. Even √2 + √3 overflows an i128 along the way, so the type should have no bound. One that has a bound must panic when it overflows. The alternative is to work in big.Integer, and use the caller's type only for what goes in and out.
- **Should the size of a number be limited too?** The spec only limits degrees, so `pow` and `digits` take no limit, and 2 to the power of the largest Int runs until memory is gone. The alternative is a second limit, on bits.
- **Do "ordinary numbers" have to work with `<`, and as keys of a Map or a Set?** Neither compiles today. Callers use `compare`, and `sort_with` to sort.

## Rules that must always hold
1. A number's interval contains exactly one root of its polynomial.
2. Two numbers are equal only when they're the same number, however close they are, and the same number is always equal to itself, however it was reached.
3. Arithmetic gives the true result, and never another root of the same polynomial.
4. Comparisons, floors and decimal digits are never off, even in the last place.
5. An operation that would pass my degree limit is refused before the work begins, and no other is refused for its degree.

## Other rules
- An odd root of a negative number is the negative real root, and 0^0 is 1.
- An operation that's both above the limit and undefined fails with `DegreeTooHigh`.
- There's no default degree limit, and a limit is at least 1.
- `digits` gives no minus sign if every digit is 0.
- Equal numbers have the same coefficients and print the same, but their `bounds` may differ.
