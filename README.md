# algebraic
Exact real algebraic numbers for Stet: fractions, cube roots, nested roots, and the solutions of equations that have no formula. Each number is a polynomial with integer coefficients, together with an interval that holds just one of its roots. Equality is decided exactly, and so are comparisons, floors and decimal digits.

Add it to a program with `stet add PATH/TO/THIS/FOLDER local/algebraic`.

```stet
import local/algebraic { Real }

const limit = 64  // No operation may build a polynomial of a higher degree.

fn main() {
  root_2 = Real.from_int(2).sqrt(limit)
  root_3 = Real.from_int(3).sqrt(limit)
  sum = root_2.add(root_3, limit)
  Console.print("{sum}")  // 3.146264... (a root of x^4 - 10x^2 + 1)

  nested = Real.from_int(24).sqrt(limit).add(Real.from_int(5), limit).sqrt(limit)
  Console.print("{nested == sum}")  // true

  // x^5 - x - 1 = 0 has no solution in radicals. The constant term comes first.
  for x in Real.roots([-1, -1, 0, 0, 0, 1], limit) {
    Console.print(x.digits(20))  // 1.16730397826141868425
  }
}
```

Numbers can go back into polynomials and equations. This finds where the line x = ∛4 meets the curve x^3 - 3xy + y^3 = 0:

```stet
import local/algebraic { Real }

const limit = 64

fn main() {
  x = Real.from_int(4).root(3, limit)
  Console.print("{x.value_of([0, 1, 1])}")  // 4.107243... (a root of x^3 - 12x - 20)

  // A curve has a polynomial in x for each power of y. Here they're x^3, -3x, 0 and 1.
  for point in x.solve_curve([[0, 0, 0, 1], [0, -3], [], [1]], limit) {
    verb = if point.multiplicity % 2 == 0 { "touches" } else { "crosses" }
    Console.print("{verb} at {point.root.digits(6)}")  // crosses at -2.519842, touches at 1.259921
  }
}
```

What a number prints can be read back, so one program can pass its results to the next:

```stet
import local/algebraic { Real, Unreadable }

const limit = 64

fn main() {
  root_2 = Real.from_int(2).sqrt(limit)
  saved = "{root_2}"  // 1.414213... (a root of x^2 - 2)
  Console.print("{Real.parse(saved, limit) == root_2}")  // true

  typed = Real.parse("-0.2... (a root of 5x^3 + 9x^2 + 15x + 3)", limit)
  Console.print(typed.digits(20))  // -0.22702358087138125808

  // These digits were rounded, and they have to be cut off.
  _ = Real.parse("1.414214... (a root of x^2 - 2)", limit) catch Unreadable(reason) {
    Console.print("{reason}")  // the polynomial has no root with that sign and those digits
  }
}
```

demo/main.stet is a longer tour, with crossed ladders and Gauss's 17-gon.

## Calls
| To | Call |
|-|-|
| Make a number | `from_int(n)`, `from_fraction(numerator, denominator)` |
| Read one from text | `parse(text, limit)` |
| Solve an equation | `roots(coefficients, limit)` gives each real root once, from the lowest up |
| Solve one whose coefficients are numbers | `solve(coefficients, limit)` gives a `Solution { root, multiplicity }` for each real root, from the lowest up |
| Solve a curve for y | `x.solve_curve(curve, limit)` gives the same |
| Put a number into a polynomial | `x.value_of(coefficients)`, `x.sign_of(coefficients)`, `x.ratio_of(upper, lower)` |
| Do those with big integers, or your own | `from_big`, `from_fraction_big`, `roots_big`, `solve_curve_big`, `value_of_big`, `sign_of_big`, `ratio_of_big` |
| Calculate | `add`, `sub`, `mul` and `div`, which take `(other, limit)`, and `neg()`, `abs()`, `reciprocal()`, `pow(exponent)` |
| Take a root | `sqrt(limit)`, `root(index, limit)` |
| Compare | `==`, and `compare(other)` or `sign()`, which give -1, 0 or 1 |
| Round | `floor()`, `ceil()`, `round(rounding)` |
| Get digits | `digits(places)` cuts the rest off, and `digits(places, :half_even)` rounds |
| Look inside | `degree()`, `coefficients()`, `bounds()`, `to_fraction()` |

Every list of coefficients starts with the constant term, and an empty one is 0.

A call fails with `Undefined` if it divides by zero, takes an even root of a negative number, or asks for the roots of the zero polynomial. That includes a ratio of 0 to 0, and a curve whose polynomials are all 0 at your x.

## Reading a number
`parse` reads three forms, spaced just as they print, with nothing before or after. Their integers can be of any size, and have no plus sign or extra zeros in front.

| Form | Rules |
|-|-|
| `-3` | 0 has no minus sign |
| `22/7` | It needn't be in lowest terms, and only the numerator may have a minus sign |
| `1.414213... (a root of x^2 - 2)` | It's the root with that sign and those digits, which are cut off at one place or more, and never rounded |

Write the polynomial as one prints: highest power first, each power at most once, no zero terms, and no `1x`, `x^1` or `x^0`. It needn't be the number's own. It may start with a minus sign, and have a common factor, other factors or repeated ones, and the root may be a fraction.

A call fails with the first of these that applies:

| Failure | When |
|-|-|
| `Unreadable.malformed` | the text is in any other form |
| `DegreeTooHigh` | the polynomial's degree is above the limit |
| `Undefined.division_by_zero` | the denominator is 0 |
| `Unreadable.no_such_root` | no root has that sign and those digits |
| `Unreadable.several_roots` | different roots have them |

An irrational number prints the fewest places, six or more, at which no other real root of its polynomial has the same sign and digits. So (√2 + √3) / 10^7 begins `0.0000003...`, since (√3 - √2) / 10^7 has the same polynomial and begins `0.0000000...`. Whatever a number prints reads back as that number, under any limit that allows its degree, and two numbers print the same only if they're equal.

## The degree limit
Degrees multiply, and the time grows with them. So each call that could raise a degree takes a limit, and fails with `DegreeTooHigh` before it starts if the polynomial that it has to build would be above that.

| Call | The degree that it builds |
|-|-|
| `add`, `sub`, `mul`, `div` | the product of the two degrees |
| `root`, `sqrt` | the number's degree times the index |
| `roots` | that of the polynomial that it's given |
| `parse` | the highest power in the text, whatever factors its polynomial has |
| `solve` | the equation's degree times every coefficient's, once zeros at the top are dropped. Equal coefficients each count |
| `solve_curve` | the degree of x times the highest power of y, as the curve is written |

Each result is then reduced to its minimal polynomial, so degrees fall again when terms cancel. To square a number, use `pow(2)`, which never raises its degree. Nor do `value_of` and `ratio_of`, so they take no limit.

## Speed
The limit doesn't bound the size of coefficients, so if an exponent, a count of places, a polynomial's length, an integer or a text comes from outside, limit that yourself.

These times are a guide. Here `daily` is a daily interest rate, the 365th root of 1.0437.

| Call | Time |
|-|-|
| Adding two square roots | 50 µs |
| A sum of seven square roots (degree 128), or reading it back | 0.3 s |
| A million digits of √2, or reading them | under 1 s |
| An equation whose coefficients are six different square roots (degree 320) | 0.4 s |
| The 1000th root of 2 | 10 s |
| The value of 30 terms at a number of degree 9 | 0.1 ms, where step by step takes 0.2 s |
| The value of 730 terms at `daily`, equal or not | 3 to 4 s |
| `daily` to the power 10950, which is a fraction | under 1 ms |
| `daily` to the power 10951 | 3 s |
| The ratio of 1 to x - 1 at `daily` | 0.1 s, as step by step does |
| The ratio of 2x to 1 + x^2 at `daily` | 0.3 s |

`value_of` and `ratio_of` take about as long as adding, multiplying and dividing step by step, or less. They gain most if the number appears more than once, since step by step then builds a polynomial of its degree squared.

Printing is usually quicker than making the number was. Reading takes about as long as factoring the text's polynomial, and roots that have other digits don't add to that, however close together they are.

Some calls are still slow:
- **Reading or printing where roots crowd at those very digits,** since they have to be told apart. Complex roots count too, and a tiny number's roots often crowd at `0.000000`. Printing 2^(1/8) + 3^(1/8) / 10^1000 takes 9 s. x^64 - 2(10^300 x - 1)^2 has two roots near 10^-300 that are about 10^-9900 apart. Printing one of those takes a minute or two, and so does refusing a text of under 1 KB that gives them as `0.000000...`.
- **A calculation whose answer has other roots very close to it.** Making 2^(1/8) + 3^(1/8) / 10^1000 takes 16 s. A quartic whose coefficients are four square roots takes over a minute if its constant is scaled by 10^-300.
- **A long polynomial, if the answer's coefficients are long.** At `daily`, ten years of terms take 15 s and thirty take 40 s, and a ratio of two lists of 730 terms takes 9 s. At the root of x^9 - x - 1, 100,000 terms take under a second, but at a tenth of that number they take 20 s. At such a low degree, the time grows with the square of the length, zeros included, so use `pow` for a single high power.
- **Reading a number of high degree with long coefficients.** The value of 730 unequal terms at `daily` prints as 1.3 MB, which takes 13 s to read.
- **A power at a high degree, if the number's polynomial has many terms.** `daily` + 1 to the power 101 takes 40 s, where `value_of` gives it in 5 s.
- **An equation or a curve at a high degree.** Solving (x - 1)y = 1 at `daily` takes 7 s, so use `ratio_of` for a line.
- **Long integers of your own type, if it leaves out `bit_length`.** `daily` to the power 10951 then takes 30 s.

## Your own integer type
`Real` is `Algebraic<big.Integer>`. For another type, give it a line for `Integral`, and use `Algebraic<YourType>`. The line needs `from_int`, `to_int`, `decimal`, `sign`, `add`, `sub`, `mul` and `floor_div`. integral.stet describes them, along with five more that you can supply for speed, and its line for `big.Integer` is an example. Leave out `is_proved` and `exact_value`, which are only for proofs. Import the trait with `import local/algebraic/integral { Integral }`.

The type should have no bound, since even small calculations pass through large integers. If it has one, it must panic when it overflows, and never wrap.

## What's proved, and what isn't
In short, comparing, rounding and the degree limit are proved. That a calculation, an equation or a text gives the right number is mostly only tested.

The proofs are for `Real`, and for calls that end without a panic. Using your own integer type is only tested. In the proofs, a number is the point in its interval where its polynomial changes sign (proofs/root.stet).

**Proved:**
- `compare` and `sign` give the right one of -1, 0 and 1, however close the numbers are.
- Two numbers are `==` only if they're the same number, so closeness never counts. The same number reached in two ways is `==` if both give it the same polynomial. That they always do is only tested.
- `floor`, `ceil`, `round` and `digits` round correctly, in every mode and to the last place. Writing the rounded value out as text is only tested.
- `add`, `sub`, `mul`, `div`, `sqrt`, `root`, `roots`, `solve`, `solve_curve` and their `_big` forms are refused for their degree exactly when the degree that they'd build (see the table above) is over the limit, and never return a number whose degree is above the limit.
- A call that's refused for its degree hasn't begun to build its resultant, or to factor anything, and a refused `solve_curve` hasn't put x into any polynomial. A refused `add`, `sub`, `mul`, `div`, `sqrt` or `root` hasn't added, subtracted, multiplied or divided any big integers.
- `from_fraction`, `from_fraction_big`, `div`, `reciprocal`, `pow`, `sqrt`, `root`, `roots`, `roots_big` and `solve` fail with `Undefined` exactly when they have no answer, unless they're refused for their degree.
- `ratio_of` fails exactly when `sign_of` gives 0 for its lower polynomial. `solve_curve` fails with `Undefined` exactly when `sign_of` gives 0 for all of its polynomials, unless it's refused for its degree. That `sign_of` is right is only tested.
- `pow`, `neg`, `reciprocal`, `value_of` and `ratio_of` never raise a degree.
- If `add`, `mul`, `neg` or `reciprocal` returns a number whose degree is above 1, the true result is somewhere in that number's interval. The same goes for `sub` and `div`, provided that `neg` and `reciprocal` are right. The proof puts no bound on the interval's width, so only tests show that the number equals the true result.
- The first step of `parse`, which checks a text's form, always ends and never panics. That it accepts the right texts, and picks out their signs, digits and terms correctly, is only tested. Provided that it does:
  - `parse` is refused for its degree exactly when the highest power is above the limit, fails with `Undefined` exactly when the denominator is 0, and never returns a number whose degree is above the limit.
  - Text that's malformed or above the limit is refused before any of its digits are made into a big integer, and before its polynomial is built.
  - A number that's read from a text like `1.414213... (a root of x^2 - 2)` has the sign and the digits that were written.

**Checked on every call,** with a proof that no path skips the check:
- A number is only made once Descartes' rule of signs shows that its interval has one root. Passing that check is proved to mean that the polynomial changes sign exactly once there, and that no other fraction there is a root. The proof leaves out an irrational root where the polynomial only touches 0, which a minimal polynomial can't have.

**Only tested:**
- That each number's polynomial is minimal, with no factor left to remove, and that the same number always gets the same one. If equal numbers got different ones, `==` would be false and `compare` would never end. The tests use polynomials whose factors are known, up to degree 262, and try the worst rounding errors that factoring has to allow for.
- That arithmetic has the right polynomial, which takes resultants and the choice among their factors, and that a result which is a fraction is right.
- That `abs`, `pow`, `sqrt` and `root` give the right number.
- That `from_int`, `from_fraction` and their `_big` forms make the number that they're given, and that `roots` finds each root once and in order.
- That `value_of`, `sign_of` and `ratio_of` give the right answer, and 0 only when it truly is. From degree 16 up, values and ratios are built modulo many small primes (chinese.stet), and the tests try both sides of that.
- That `solve` and `solve_curve` find each root once and in order, with the right multiplicity, and none of a related equation. They decide that in exact integers, by Rouché's theorem (disc.stet).
- That `parse` gives the fraction that was written, or a root of the polynomial that was written, and that it fails with `no_such_root` or `several_roots` just when it should.
- How a number prints, that it has the fewest places that it needs, and that its text reads back as the same number.
- `coefficients`, `bounds`, `to_fraction`, and which degree or reason a failure gives.
- That every call ends, and doesn't panic, and how long it takes.

The tests compare with Sturm's theorem, Sylvester's determinant, integer square roots, step-by-step arithmetic, equations whose factors are known, known identities and digits from Python.
