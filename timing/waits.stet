// Runs calls that once took minutes, under a limit on their CPU time. Each limit is several times
// what the call should take, so a busy machine doesn't fail it.

import algebraic { Real }
import big { Integer }
import random
import tasks
import ../test/answer

fn check<E: Copy>(name: Str, most: Duration, is_right: concurrent fn() -> Bool fails E) {
  Console.print("{name}, within {most}")
  answer.check(name, tasks.isolated(limits: tasks.Limits { cpu: :total(most) }, () => is_right()))
}

// A daily interest rate.
fn daily() -> Real { Real.from_fraction(10_437, 10_000).root(365, 365) }

fn check_deposits() {
  check("two years of daily deposits", 30s, () => {
    daily().value_of(List.filled(730, 1)).digits(10) == "762.0886774758"
  })

  check("a year of daily deposits", 15s, () => {
    daily().value_of(List.filled(365, 1)).digits(10) == "372.8965491392"
  })

  check("a year of unequal deposits", 15s, () => {
    daily().value_of(List.filled_by(365, day => day % 7 + 1)).digits(10) == "1488.6297640444"
  })
}

// Expects a ratio to equal the number that's reached step by step, and to take about as long.
fn check_ratio<E: Copy>(
  name: Str,
  x: Real,
  upper: [Int],
  lower: [Int],
  steps: fn() -> Real fails E,
) {
  start = Clock.monotonic()
  expected = steps()
  check(name, (Clock.monotonic() - start) * 4 + 300ms, () => x.ratio_of(upper, lower) == expected)
}

fn check_ratios() {
  for x in [daily(), Real.from_int(2).root(1000, 1000)] {
    check_ratio("1 / (x - 1) at degree {x.degree()}", x, [1], [-1, 1], () => {
      x.sub(Real.from_int(1), 1000).reciprocal()
    })
  }

  check("the digits of 1 / (daily - 1)", 3s, () => {
    daily().ratio_of([1], [-1, 1]).digits(10) == "8533.1018109669"
  })
}

// Draws a rate for one of a few hundred periods in a year.
fn draw_rate(edit rng: random.Rng) -> Real {
  periods = 200 + rng.below(166)
  Real.from_fraction(10_001 + rng.below(2_000), 10_000).root(periods, periods)
}

// Draws one to two years of deposits and withdrawals.
fn draw_amounts(edit rng: random.Rng, rate: Real) -> List<Int> {
  List.filled_by(rate.degree() + rng.below(rate.degree()), _ => rng.below(2_000) - 500)
}

// Returns a fraction with the same first 40 places, at which any call is quick and takes no
// resultant.
fn nearly(x: Real) -> Real {
  units = Integer.parse_decimal(x.digits(40).replace(".", "")) else panic("these are digits")
  Real.from_fraction_big(units, Integer.from_int(10).pow(40))
}

fn check_drawn_values(edit rng: random.Rng) {
  for _ in 0..3 {
    rate = draw_rate(edit rng)
    amounts = draw_amounts(edit rng, rate)
    check("{amounts.size} amounts at degree {rate.degree()}", 30s, () => {
      rate.value_of(amounts).digits(20) == nearly(rate).value_of(amounts).digits(20)
    })
  }

  // Every coefficient of this number's polynomial is in use, where a rate's has just two.
  dense = Real.from_int(2).root(200, 200).sub(Real.from_int(1), 200)
  amounts = List.filled_by(100, _ => rng.below(2_000) - 500)
  check("100 amounts at a dense polynomial's root", 30s, () => {
    dense.value_of(amounts).digits(20) == nearly(dense).value_of(amounts).digits(20)
  })
}

// Within a number's own degree, step by step can only reach a ratio that uses it once. Those have
// the form (ax^k + b) / (cx^k + d), which is a / c + (bc - ad) / c / (cx^k + d).
fn check_drawn_ratio(edit rng: random.Rng, x: Real) {
  (a, b, c, d) = (rng.below(3), rng.below(9) - 4, 1 + rng.below(3), rng.below(9) - 4)
  (k, limit) = (1 + rng.below(3), x.degree())
  upper = [b].list() + List.filled(k - 1, 0) + [a]
  lower = [d].list() + List.filled(k - 1, 0) + [c]
  check_ratio("{upper} / {lower} at degree {limit}", x, upper, lower, () => {
    below = x.pow(k).mul(Real.from_int(c), limit).add(Real.from_int(d), limit)
    Real.from_fraction(b * c - a * d, c).div(below, limit).add(Real.from_fraction(a, c), limit)
  })
}

fn check_drawn_ratios(edit rng: random.Rng) {
  long = Real.from_int(2).root(15, 15).add(Real.from_fraction(10, 7).pow(600), 15)
  for _ in 0..3 {
    x = draw_rate(edit rng)
    check_drawn_ratio(edit rng, x)
    check_drawn_ratio(edit rng, x.sub(Real.from_int(1), 365))
    check_drawn_ratio(edit rng, long)
  }

  // Any other ratio should take about as long as its two values.
  rate = draw_rate(edit rng)
  (upper, lower) = (draw_amounts(edit rng, rate), draw_amounts(edit rng, rate))
  check("{upper.size} amounts over {lower.size} at degree {rate.degree()}", 45s, () => {
    rate.ratio_of(upper, lower).digits(20) == nearly(rate).ratio_of(upper, lower).digits(20)
  })
}

fn main() {
  var rng = random.new(1)
  check_drawn_values(edit rng)
  check_drawn_ratios(edit rng)
  check_deposits()
  check_ratios()
}
