# Reviews

## 2027-01-08, at b912f2e
I found no wrong answer, and three bugs of speed. Times are from `stet build`, and varied by up to 70% with the machine's load.

### What I tried
I called the package from a separate program, with `Real` and with an integer type that has only the required members, and compared with SymPy, mpmath and Python's decimal.
- 4,400 nested calculations, 5,500 curves and 2,700 equations, with known and repeated factors, cancelling terms and coefficients at the ends of Int. I checked digits, polynomials, bounds, order and multiplicities.
- 519,000 texts at and beside each root's digits, with both signs, and 100,000 damaged, doubled or nested ones.
- Every rounding mode on 2,500 cases, with many ties.
- For speed: Chebyshev, Legendre, Wilkinson and Mignotte polynomials, x^n - 1, roots repeated 256 times, huge and tiny numbers, and one number reached in two ways.

### Bugs, worst first
1. **A daily rate compounded for 30 years takes a minute and a half or more.**
   - Input: `daily = Real.from_fraction(10437, 10000).root(365, 365)`, which takes 0.04 s, and then `daily.pow(10950)`.
   - Right: the fraction 1.0437^30 = 3.6080330245..., in seconds, since `daily.pow(365).pow(30)` gives it in 1.1 s.
   - Seen: that answer after 94 s, and after 158 s on a busy machine. There, ten years (`pow(3650)`) took 39 s.
2. **At a high degree, `ratio_of` is far slower than step by step.**
   - Input: `x = Real.from_int(2).root(1000, 1000)`, and then `x.ratio_of([1], [-1, 1])`, which is 1 / (x - 1).
   - Right: 1442.1950986512..., no slower than `x.sub(Real.from_int(1), 1000).reciprocal()`, since README.md calls `ratio_of` "much quicker" than step by step. That takes 12 to 15 s, of which about 10 s is for making x.
   - Seen: that answer after 127 s in all. With `daily` as x, it took 8 s against 0.2 s.
3. **`parse` takes over a minute on a text of under 1 KB, with a limit of 64.**
   - Input: `0.001000... (a root of x^64 - Ax^2 + Bx - 2)`, where A is a 2 and 600 zeros, and B is a 4 and 300 zeros. It has two very close roots near 10^-300, as is usual in tests of root finders. Ordinary text is unlikely to, but text from outside could.
   - Right: `no_such_root` at once. README.md says that reading takes about as long as factoring the polynomial, and its largest root, `4811435601.283440...`, is read in under 0.01 s. `0.500000...` is refused as quickly.
   - Seen: `no_such_root` after 69 s.

### Known gaps, for the owner to decide
- **Should printing add places when they're needed?** NOTES.md asks this for very close roots, but it hits ordinary small numbers too. (√2 + √3) / 10^7 prints as `0.000000... (a root of 10000000000000000000000000000x^4 - 1000000000000000x^2 + 1)`, which `parse` refuses with `several_roots`. Nothing warns when it's saved, and the text no longer says which number it was. README.md's 30 places save that one, but not (√2 + √3) / 10^40, and no call says how many are enough.
- **Should a huge limit be able to end the program?** With `Int.max_value()` as "no limit", `1.000000... (a root of x^9223372036854775807 - 2)` panics with an overflow, and `x^1152921504606846976` in its place runs out of memory. `root` with an index of `Int.max_value()` panics too. README.md doesn't warn against such a limit.
- **Is a minute acceptable for one sum within a limit of 64?** The limit doesn't bound coefficients, and 2^(1/8) + 3^(1/8) / 10^1000 takes 63 s. With 10^100 it takes 1.4 s.
- **Should a bounded integer type be allowed at all?** One over i128 panics on √2 + √3, on reading `3.146264... (a root of x^4 - 10x^2 + 1)`, and on 20 digits of √2. README.md does advise against a bound. Malformed and over-limit text was refused without a panic.
