# Reviews

## 2027-01-08, at b912f2e
I found no wrong answer, and three bugs of speed. Times are from `stet build`, and varied by up to 70% with the machine's load.

### What I tried
I called the package from a separate program, with `Real` and with an integer type that has only the required members, and compared with SymPy, mpmath and Python's decimal.
- 4,400 nested calculations, 5,500 curves and 2,700 equations, with known and repeated factors, cancelling terms and coefficients at the ends of Int. I checked digits, polynomials, bounds, order and multiplicities.
- 519,000 texts at and beside each root's digits, with both signs, and 100,000 damaged, doubled or nested ones.
- Every rounding mode on 2,500 cases, with many ties.
- For speed: Chebyshev, Legendre, Wilkinson and Mignotte polynomials, x^n - 1, roots repeated 256 times, huge and tiny numbers, and one number reached in two ways.

### Bugs, worst first
1. **A daily rate compounded for 30 years takes a minute and a half or more.**
   - Input: `daily = Real.from_fraction(10437, 10000).root(365, 365)`, which takes 0.04 s, and then `daily.pow(10950)`.
   - Right: the fraction 1.0437^30 = 3.6080330245..., in seconds, since `daily.pow(365).pow(30)` gives it in 1.1 s.
   - Seen: that answer after 94 s, and after 158 s on a busy machine. There, ten years (`pow(3650)`) took 39 s.
2. **At a high degree, `ratio_of` is far slower than step by step.**
   - Input: `x = Real.from_int(2).root(1000, 1000)`, and then `x.ratio_of([1], [-1, 1])`, which is 1 / (x - 1).
   - Right: 1442.1950986512..., no slower than `x.sub(Real.from_int(1), 1000).reciprocal()`, since README.md calls `ratio_of` "much quicker" than step by step. That takes 12 to 15 s, of which about 10 s is for making x.
   - Seen: that answer after 127 s in all. With `daily` as x, it took 8 s against 0.2 s.
3. **`parse` takes over a minute on a text of under 1 KB, with a limit of 64.**
   - Input: `0.001000... (a root of x^64 - Ax^2 + Bx - 2)`, where A is a 2 and 600 zeros, and B is a 4 and 300 zeros. It has two very close roots near 10^-300, as is usual in tests of root finders. Ordinary text is unlikely to, but text from outside could.
   - Right: `no_such_root` at once. README.md says that reading takes about as long as factoring the polynomial, and its largest root, `4811435601.283440...`, is read in under 0.01 s. `0.500000...` is refused as quickly.
   - Seen: `no_such_root` after 69 s.

### Known gaps, for the owner to decide
- **Should printing add places when they're needed?** NOTES.md asks this for very close roots, but it hits ordinary small numbers too. (√2 + √3) / 10^7 prints as `0.000000... (a root of 10000000000000000000000000000x^4 - 1000000000000000x^2 + 1)`, which `parse` refuses with `several_roots`. Nothing warns when it's saved, and the text no longer says which number it was. README.md's 30 places save that one, but not (√2 + √3) / 10^40, and no call says how many are enough.
- **Should a huge limit be able to end the program?** With `Int.max_value()` as "no limit", `1.000000... (a root of x^9223372036854775807 - 2)` panics with an overflow, and `x^1152921504606846976` in its place runs out of memory. `root` with an index of `Int.max_value()` panics too. README.md doesn't warn against such a limit.
- **Is a minute acceptable for one sum within a limit of 64?** The limit doesn't bound coefficients, and 2^(1/8) + 3^(1/8) / 10^1000 takes 63 s. With 10^100 it takes 1.4 s.
- **Should a bounded integer type be allowed at all?** One over i128 panics on √2 + √3, on reading `3.146264... (a root of x^4 - 10x^2 + 1)`, and on 20 digits of √2. README.md does advise against a bound. Malformed and over-limit text was refused without a panic.

## 2027-01-08, second review, at 5336eee
The code is the same as above, so I looked where that review didn't. I found no wrong answer, and one more bug of speed. Times are from `stet build`.

### What I tried
I used separate programs again. The first three lines ran with both `Real` and an integer type that has only the required members.
- `roots_big` on 1,900 products of cyclotomic, Chebyshev, composed, repeated and nearly equal factors, with coefficients that are multiples of the primes that the package works modulo. I compared order, digits and polynomials with SymPy and mpmath.
- `sign_of_big`, `value_of_big` and `ratio_of_big`, 6,100 times each at those roots, including polynomials that come down to 0 or a constant there. Two ratios of over 1,000 digits differed from my model, and agreed once it had more places.
- 1,500 rounds of five identities and near ties in cos(2πk/n), which reach one number by products, sums, values, powers and roots.
- As an importer: README.md's three examples, `stet release`, `stet prove deps`, a number as a `const`, one shared by tasks, and `==` inside records, lists, tuples and optionals. JavaScript and WebAssembly builds matched the native one on 144 pairs of texts, good and bad.
- For speed: loans and annuities, distances between floats, continued fractions, Taylor series, `solve` with up to 200 real roots, high roots of perfect powers, and exponents at the ends of Int.

### Bugs
1. **`value_of` takes 16 minutes to add up two years of daily deposits.**
   - Input: `daily = Real.from_fraction(10437, 10000).root(365, 365)`, and then `daily.value_of(List.filled(730, 1))`, which is 1 + x + … + x^729.
   - Right: 762.0886774758..., in seconds. With `one = Real.from_int(1)`, `daily.pow(730).sub(one, 365).div(daily.sub(one, 365), 365)` gives the same number in 12 s, and README.md recommends `value_of` as the quick way.
   - Seen: that answer after 953 s, on an idle machine. One year (365 terms) took 29 s, against 4 s.

### Known gaps, for the owner to decide
- **Should README.md say that its time for a long polynomial depends on the number?** It gives "about a second" for 100,000 terms at a number of degree 9. With a as the real root of x^9 - x - 1, `value_of(List.filled(100_000, 1))` takes 0.7 s at a, 40 s at a / 2 and 444 s at a / 10. The answers' coefficients are far longer there, and I know of no quicker way to get them.
- **Is it acceptable for one tiny coefficient to slow `solve` this much?** y^4 + √7 y^3 + √5 y^2 - √3 y + √2 / 10^300 has a degree of 64 against the limit, and takes 105 s, though its two real roots are far apart. With 10^100 it takes 12 s, with 10^15 it takes 1.2 s, and with plain √2, where there's no real root, 0.05 s. This is the gap about one sum above, at a size that a float can have.
- **Should README.md urge users to supply `bit_length`?** It's one of five members that are optional, "for speed". With a wrapper around `big.Integer` that leaves them out, the golden ratio's `pow(1_000_000)` takes 155 s. Supplying just `bit_length` makes that 8 s, and `Real` takes 0.5 s.
