# algebraic
This package lets a Stet program calculate exactly with fractions, cube roots, nested roots and the solutions of equations that have no formula. It's for work such as exact geometry, where you need to know whether two lengths are equal, and not just close. Each number is a polynomial with integer coefficients, together with an interval that holds just one of its roots. Equality is decided exactly, and so are comparisons, floors and decimal digits.

## A first program
Make a program, and add the package to it:

```sh
stet new exact tool empty
cd exact
stet add PATH/TO/THIS/FOLDER local/algebraic
```

Replace src/main.stet with the code below, and run it with `stet run`. The comments show what it prints. For heavy work, use `stet build`, which writes an optimized program to tmp/main.

```stet
import local/algebraic { Real }

const limit = 64  // No operation may build a polynomial of a higher degree.

fn main() {
  root_2 = Real.from_int(2).sqrt(limit)
  root_3 = Real.from_int(3).sqrt(limit)
  sum = root_2.add(root_3, limit)
  Console.print("{sum}")  // 3.146264... (a root of x^4 - 10x^2 + 1)

  nested = Real.from_int(24).sqrt(limit).add(Real.from_int(5), limit).sqrt(limit)
  Console.print("{nested == sum}")  // true

  // x^5 - x - 1 = 0 has no solution in radicals. The constant term comes first.
  for x in Real.roots([-1, -1, 0, 0, 0, 1], limit) {
    Console.print(x.digits(20))  // 1.16730397826141868425
  }
}
```

The next two programs run in the same way. Numbers can go back into polynomials and equations, and this one finds where the line x = ∛4 meets the curve x^3 - 3xy + y^3 = 0:

```stet
import local/algebraic { Real }

const limit = 64

fn main() {
  x = Real.from_int(4).root(3, limit)
  Console.print("{x.value_of([0, 1, 1])}")  // 4.107243... (a root of x^3 - 12x - 20)

  // A curve has a polynomial in x for each power of y. Here they're x^3, -3x, 0 and 1.
  for point in x.solve_curve([[0, 0, 0, 1], [0, -3], [], [1]], limit) {
    verb = if point.multiplicity % 2 == 0 { "touches" } else { "crosses" }
    Console.print("{verb} at {point.root.digits(6)}")  // crosses at -2.519842, touches at 1.259921
  }
}
```

What a number prints can be read back, so one program can pass its results to the next:

```stet
import local/algebraic { Real, Unreadable }

const limit = 64

fn main() {
  root_2 = Real.from_int(2).sqrt(limit)
  saved = "{root_2}"  // 1.414213... (a root of x^2 - 2)
  Console.print("{Real.parse(saved, limit) == root_2}")  // true

  typed = Real.parse("-0.2... (a root of 5x^3 + 9x^2 + 15x + 3)", limit)
  Console.print(typed.digits(20))  // -0.22702358087138125808

  // These digits were rounded, and they have to be cut off.
  _ = Real.parse("1.414214... (a root of x^2 - 2)", limit) catch Unreadable(reason) {
    Console.print("{reason}")  // the polynomial has no root with that sign and those digits
  }
}
```

demo/main.stet is a longer tour, with crossed ladders and Gauss's 17-gon.

## Calls
| To | Call |
|-|-|
| Make a number | `from_int(n)`, `from_fraction(numerator, denominator)` |
| Read one from text | `parse(text, limit)` |
| Solve an equation | `roots(coefficients, limit)` gives each real root once, from the lowest up |
| Solve one whose coefficients are numbers | `solve(coefficients, limit)` gives a `Solution { root, multiplicity }` for each real root, from the lowest up |
| Solve a curve for y | `x.solve_curve(curve, limit)` gives the same |
| Put a number into a polynomial | `x.value_of(coefficients)`, `x.sign_of(coefficients)`, `x.ratio_of(upper, lower)` |
| Do those with big integers, or your own | `from_big`, `from_fraction_big`, `roots_big`, `solve_curve_big`, `value_of_big`, `sign_of_big`, `ratio_of_big` |
| Calculate | `add`, `sub`, `mul` and `div`, which take `(other, limit)`, and `neg()`, `abs()`, `reciprocal()`, `pow(exponent)` |
| Take a root | `sqrt(limit)`, `root(index, limit)` |
| Compare | `==`, and `compare(other)` or `sign()`, which give -1, 0 or 1 |
| Round | `floor()`, `ceil()`, `round(rounding)` |
| Get digits | `digits(places)` cuts the rest off, and `digits(places, :half_even)` rounds |
| Look inside | `degree()`, `coefficients()`, `bounds()`, `to_fraction()` |

Every list of coefficients starts with the constant term, and an empty one is 0.

A call fails with `Undefined` if it divides by zero, takes an even root of a negative number, or asks for the roots of the zero polynomial. That includes a ratio of 0 to 0, and a curve whose polynomials are all 0 at your x.

## Reading a number
`parse` reads three forms, spaced just as they print, with nothing before or after. Their integers can be of any size, and have no plus sign or extra zeros in front.

| Form | Rules |
|-|-|
| `-3` | 0 has no minus sign |
| `22/7` | It needn't be in lowest terms, and only the numerator may have a minus sign |
| `1.414213... (a root of x^2 - 2)` | It's the root with that sign and those digits, which are cut off at one place or more, and never rounded |

Write the polynomial as one prints: highest power first, each power at most once, no zero terms, and no `1x`, `x^1` or `x^0`. It needn't be the number's own. It may start with a minus sign, and have a common factor, other factors or repeated ones, and the root may be a fraction.

A call fails with the first of these that applies:

| Failure | When |
|-|-|
| `Unreadable.malformed` | the text is in any other form |
| `DegreeTooHigh` | the polynomial's degree is above the limit |
| `Undefined.division_by_zero` | the denominator is 0 |
| `Unreadable.no_such_root` | no root has that sign and those digits |
| `Unreadable.several_roots` | different roots have them |

An irrational number prints the fewest places, six or more, at which no other real root of its polynomial has the same sign and digits. So (√2 + √3) / 10^7 begins `0.0000003...`, since (√3 - √2) / 10^7 has the same polynomial and begins `0.0000000...`. Whatever a number prints reads back as that number, under any limit that allows its degree, and two numbers print the same only if they're equal.

## The degree limit
Degrees multiply, and the time grows with them. So each call that could raise a degree takes a limit, and fails with `DegreeTooHigh` before it starts if the polynomial that it has to build would be above that.

| Call | The degree that it builds |
|-|-|
| `add`, `sub`, `mul`, `div` | the product of the two degrees |
| `root`, `sqrt` | the number's degree times the index |
| `roots` | that of the polynomial that it's given |
| `parse` | the highest power in the text, whatever factors its polynomial has |
| `solve` | the equation's degree times every coefficient's, once zeros at the top are dropped. Equal coefficients each count |
| `solve_curve` | the degree of x times the highest power of y, as the curve is written |

Each result is then reduced to its minimal polynomial, so degrees fall again when terms cancel. That comes too late for the limit, so √2 × √2 is refused under a limit of 3. To square a number, use `pow(2)`, which never raises its degree. Nor do `value_of` and `ratio_of`, so they take no limit.

**Don't use a huge limit, such as the largest Int, to mean "no limit".** It lets a short text or a root's index panic or use up the memory.

Nothing limits the size of a number or its coefficients. So if an exponent, a count of places, a polynomial's length, an integer or a text comes from outside, limit that yourself.

## Speed
In an optimized build, adding two square roots takes about 50 µs, a sum of seven (degree 128) takes 0.3 s, and a million digits of √2 take under a second. `value_of` and `ratio_of` take about as long as working step by step, and far less if the number appears more than once. Reading a number usually takes about as long as factoring its polynomial.

These kinds of call are slow. In the examples, `daily` is a daily interest rate, the 365th root of 1.0437.

| A call is slow if | For example |
|-|-|
| It works at a degree in the hundreds or more. | The 1000th root of 2 takes up to 10 s, and the value of 730 terms at `daily` takes 3 to 4 s. |
| It raises a number of high degree to a power, and that number's polynomial has many terms. | `daily` + 1 to the power 101 takes 40 s, where `value_of` takes 5 s. |
| It solves an equation or a curve at a high degree. | (x - 1)y = 1 at `daily` takes 7 s, where `ratio_of` takes 0.1 s. |
| It's given a long polynomial, and the answer has long coefficients. | Thirty years of terms at `daily` take 40 s. Zeros count too, so at a low degree, use `pow` for a single high power. |
| It reads a number of high degree with long coefficients. | A text of 1.3 MB at degree 365 takes 13 s. |
| Its answer has other roots very close to it. | 2^(1/8) + 3^(1/8) / 10^1000 takes 16 s, and a quartic with one tiny irrational coefficient can take over a minute. |
| It reads or prints digits at which several roots crowd, real or complex. A tiny number's often do. | x^64 - 2(10^300 x - 1)^2 has two roots near 10^-300. Printing one takes a minute or two, and so does refusing a text of under 1 KB that gives them as `0.000000...`. |
| It uses long integers of your own type, which leaves out `bit_length`. | `daily` to the power 10951 then takes 30 s, where `Real` takes 3 s. |

## Your own integer type
`Real` is `Algebraic<big.Integer>`. For another type, give it a line for `Integral`, and use `Algebraic<YourType>`. The line needs `from_int`, `to_int`, `decimal`, `sign`, `add`, `sub`, `mul` and `floor_div`. integral.stet describes them, along with five more that you can supply for speed, and its line for `big.Integer` is an example. Leave out `is_proved` and `exact_value`, which are only for proofs. Import the trait with `import local/algebraic/integral { Integral }`.

The type should have no bound, since even small calculations pass through large integers. **Even i128 is too small,** since it overflows on √2 + √3. A type that does have a bound must panic when it overflows, and never wrap.

## What's proved, and what's only tested
Comparing, rounding and the degree limit are proved. That a calculation, an equation or a text gives the right number is mostly only tested.

The proofs are for `Real`, and for calls that end without a panic. In them, a number is the point in its interval where its polynomial changes sign. `stet prove --list-claims` lists every claim, and these are the main ones:
- **Order is exact.** `compare` and `sign` are right however close the numbers are, and two numbers are `==` only if they're the same number.
- **Rounding is exact.** `floor`, `ceil`, `round` and `digits` round correctly in every mode, though writing the result as text is only tested.
- **The degree limit holds.** A calculation, equation or curve is refused exactly when the degree that it would build is above the limit, and before it builds a resultant or factors anything. No result is above the limit, and `pow`, `neg`, `reciprocal`, `value_of` and `ratio_of` never raise a degree.
- **What's undefined fails.** Within the limit, a calculation, equation or curve fails with `Undefined` exactly in the three cases under "Calls". For a ratio or a curve, that relies on `sign_of`, which is only tested.
- **Checking a text's form always ends, and never panics.** That it takes the text apart correctly is only tested. Provided that it does, `parse` keeps to the limit, refuses malformed or over-limit text before making its digits into big integers, and only gives a root that has the sign and digits that were written.

That a number's interval holds just one root is checked on every call that makes one, by Descartes' rule of signs. It's proved that no call skips the check, and that passing it means that the polynomial changes sign exactly once there.

The rest is only tested:
- Making a number, arithmetic, powers, roots, values, signs and ratios give the right answer.
- `roots`, `solve` and `solve_curve` find each root once and in order, with the right multiplicity, and none of a related equation.
- Each number has its minimal polynomial, so the same number reached in two ways is `==`. If it had two different ones, `==` would be false and `compare` would never end.
- A number prints the fewest places that it needs, and reads back as itself. `parse` gives the number that a text names, and fails if there's none or several.
- `coefficients`, `bounds` and `to_fraction` are right, and so is the degree or reason that a failure gives.
- Calls end, don't panic, and work with your own integer type.

The tests compare with Sturm's theorem, Sylvester's determinant, step-by-step arithmetic, known factors and identities, and digits from Python.

## Working on the package
The public calls are in algebraic.stet and its parts in algebraic/. A calculation builds a polynomial (resultant.stet), factors it (factoring/), and narrows an interval until one root is left (narrow.stet and isolate.stet). To check a change, run `stet prove --thorough`, and then `stet test --thorough --scripts`.
